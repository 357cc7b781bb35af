// Reads a scan, which holds the Huffman-coded frequencies of one or more components.
part of jpeg

// A component that's in a scan, with the blocks that it has in each of the scan's tiles.
data Member { index: Int, across: Int, down: Int, dc: Decoder, ac: Decoder }

// What a scan holds of each block: the frequencies from `first` to `last`, without their lowest
// `shift` bits. A refining scan adds just one bit to what the earlier scans gave.
data Band { first: Int = 0, last: Int = 63, shift: Int = 0, is_refining: Bool = false }
  where 0 <= first <= last < 64, 0 <= shift < 16

fn read_band(edit fields: cursor.Cursor) -> Band {
  (first, last, shifts) = (fields.u8(), fields.u8(), fields.u8())
  if not first <= last < 64 or (first == 0 and last > 0) { fail Unreadable.damaged("scan header") }
  Band { first, last, shift: shifts & 0xf, is_refining: shifts >= 0x10 }
}

fn read_scan(edit frame: Frame, tables: Tables, header: [u8], edit input: cursor.Cursor) {
  var fields = cursor.new(header)
  members = read_members(edit frame, tables, edit fields)
  band = if frame.is_progressive { read_band(edit fields) } else { Band {} }
  for member in members { frame.components[member.index].mark_read(band) }
  (columns, rows) = if members is [only] {
    (width, height) = frame.samples(frame.components[only.index])
    (width.ceil_div(8), height.ceil_div(8))
  } else {
    frame.tiles()
  }

  tile_count = columns * rows
  interval = if tables.restart_interval == 0 { tile_count } else { tables.restart_interval }
  for number in 0..tile_count.ceil_div(interval) {
    if number > 0 and read_marker(edit input) != 0xd0 + (number - 1) % 8 {
      fail Unreadable.damaged("restart marker")
    }

    coded = read_until_marker(edit input)
    var reader = BlockReader { input: bits.reader(coded), band }
    for tile in number * interval..min((number + 1) * interval, tile_count) {
      (column, row) = (tile % columns, tile / columns)
      for member in members {
        edit blocks = frame.components[member.index].blocks
        for y in row * member.down..(row + 1) * member.down {
          for x in column * member.across..(column + 1) * member.across {
            reader.read_block(edit blocks[y][x], member)
          }
        }
      }
    }
  }
}

// A few bytes of scan can cost a pass over the whole picture, so no bit may be sent twice.
fn Component.mark_read(edit self, band: Band) {
  held = u16.wrap(if band.is_refining { 1 << band.shift } else { 0xffff << band.shift })
  for at in band.first..=band.last {
    if (@bits_read[at] & held) != 0 { fail Unreadable.damaged("sequence of scans") }
    @bits_read[at] = @bits_read[at] | held
  }
}

fn read_members(edit frame: Frame, tables: Tables, edit fields: cursor.Cursor) -> List<Member> {
  count = fields.u8()
  if not 1 <= count <= frame.components.size { fail Unreadable.damaged("scan header") }
  List.filled_by(count, _ => {
    (id, codes) = (fields.u8(), fields.u8())
    index =
      frame.components.find_where(each => each.id == id) else fail Unreadable.damaged("scan header")
    edit component = frame.components[index]
    if component.steps is none { component.steps = tables.steps.get(component.steps_id) }

    // A component that has a scan to itself is stored a block at a time.
    (across, down) = if count == 1 { (1, 1) } else { (component.across, component.down) }
    dc = tables.decoder(codes >> 4)
    ac = tables.decoder(0x10 | (codes & 0xf))
    Member { index, across, down, dc, ac }
  })
}

// A scan may name a table that it never uses, so a missing one only fails when it's used.
fn Tables.decoder(self, id: u8) -> Decoder { @codes.get(id) else Decoder([]) }

// In coded data, a byte of 0xff is followed by a 0, to tell it from a marker.
fn read_until_marker(edit input: cursor.Cursor) -> List<u8> {
  var coded = List<u8>()
  loop {
    coded.extend(input.bytes(input.rest.find_or_end(0xff)))
    if input.rest.be16(0) != 0xff00 { return coded }
    coded.push(0xff)
    _ = input.be16()
  }
}

// What's carried from block to block, until a restart. A block's first frequency, its DC, is
// stored as a change from the component's last one. The others are its ACs.
data BlockReader {
  input: bits.Reader,
  band: Band,
  last_dc: [Int; 3] = [0; 3],
  ended_blocks: Int = 0,  // How many blocks, from this one on, have no more new ACs.
}

fn BlockReader.read_block(edit self, edit block: Block, member: Member) {
  if @band.first == 0 { block[0] = @read_dc(block[0], member) }
  if @band.last == 0 { return }

  var at = max(@band.first, 1)
  while at <= @band.last and @ended_blocks == 0 {
    symbol = @symbol(member.ac)
    (zeros, size) = (symbol >> 4, symbol & 0xf)
    if size == 0 and zeros < 15 {
      @ended_blocks = (1 << zeros) + @input.unsigned(zeros)
      break
    }

    value = @amplitude(size) << @band.shift
    at = if @band.is_refining { @refine(edit block, at, zeros) } else { at + zeros }
    if at > @band.last { fail Unreadable.damaged("pixel data") }
    block[at] = coefficient(value)
    at += 1
  }

  if @ended_blocks > 0 {
    if @band.is_refining { _ = @refine(edit block, at, zeros: 64) }
    @ended_blocks -= 1
  }
}

fn BlockReader.read_dc(edit self, so_far: i16, member: Member) -> i16 {
  if @band.is_refining {
    return coefficient(Int(so_far) | (@input.unsigned(1) << @band.shift))
  }

  size = @symbol(member.dc)
  if size > 11 { fail Unreadable.damaged("pixel data") }
  @last_dc[member.index] += @amplitude(size)
  coefficient(@last_dc[member.index] << @band.shift)
}

// Passes over this many ACs that are still 0, and returns where the next one is, or else the end of
// the band. Each other AC on the way gets its next bit.
fn BlockReader.refine(edit self, edit block: Block, start: Int, zeros: Int) -> Int {
  var passed = 0
  for at in start..=@band.last {
    so_far = Int(block[at])
    if so_far != 0 {
      block[at] = coefficient(so_far + so_far.sign() * (@input.unsigned(1) << @band.shift))
    } else if passed == zeros {
      return at
    } else {
      passed += 1
    }
  }

  @band.last + 1
}

inline fn BlockReader.symbol(edit self, decoder: Decoder) -> Int {
  entry = decoder.find(u16(@input.peek() >> 48))
  @input.skip(entry.length)
  entry.symbol
}

// Reads a number of `size` bits, in which the lower half of the range stands for negative ones.
inline fn BlockReader.amplitude(edit self, size: Int) -> Int {
  raw = @input.unsigned(size)
  if 2 * raw < 1 << size { raw + 1 - (1 << size) } else { raw }
}

inline fn coefficient(value: Int) -> i16 {
  i16.of(value) else fail Unreadable.damaged("pixel data")
}
