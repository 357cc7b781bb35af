// Reads any opaque PNG with up to 8 bits for each channel, and writes 8-bit RGB.
import crc
import cursor
import /src/color { Rgb, black, gray, rgb_at }
import /src/grid { Grid, Length, Picture }
import ./exif
import ./unreadable { Unreadable }
import ./zlib

pub const signature: [u8; 8] = [0x89, 'P', 'N', 'G', '\r', '\n', 0x1a, '\n']

table ColorType | code: u8 | channels: Int {
  gray          | 0        | 1
  rgb           | 2        | 3
  indexed       | 3        | 1
  gray_alpha    | 4        | 2
  rgb_alpha     | 6        | 4
}

// How a row's bytes are predicted from their neighbors. The cases are in the order of their codes.
type Filter = unfiltered | left | above | average | paeth

inline fn Filter.predict(self, left: u8, above: u8, corner: u8) -> u8 {
  match self {
    :unfiltered => 0
    :left => left
    :above => above
    :average => u8((Int(left) + above) / 2)
    :paeth => {
      guess = Int(left) + above - corner
      side = if (guess - left).abs() <= (guess - above).abs() { left } else { above }
      if (guess - side).abs() <= (guess - corner).abs() { side } else { corner }
    }
  }
}

pub fn encode(picture: Picture) -> List<u8> {
  stride = 1 + 3 * picture.width
  var filtered = List.filled(stride * picture.height, u8(0))
  blank = List.filled(picture.width, black)
  filtered.parallel_chunks(stride, (start, edit line) => {
    y = start / stride
    filter_row(picture.rows[y], if y == 0 { blank } else { picture.rows[y - 1] }, edit line)
  })

  var header = List<u8>()
  header.put_be32(u32(picture.width))
  header.put_be32(u32(picture.height))
  header.extend([8, ColorType.rgb.code, 0, 0, 0])

  var file = signature.list()
  put_chunk(edit file, "IHDR", header)
  for piece in zlib.compress(filtered).chunks(1 << 20) { put_chunk(edit file, "IDAT", piece) }
  put_chunk(edit file, "IEND", [])
  file
}

fn filter_row(row: [Rgb], previous: [Rgb], edit line: [u8]) {
  filter = Filter.paeth
  line[0] = u8(Int(filter))
  var left = black, corner = black
  for x, pixel in row {
    above = previous[x]
    line[3 * x + 1] = pixel.red -% filter.predict(left.red, above.red, corner.red)
    line[3 * x + 2] = pixel.green -% filter.predict(left.green, above.green, corner.green)
    line[3 * x + 3] = pixel.blue -% filter.predict(left.blue, above.blue, corner.blue)
    (left, corner) = (pixel, above)
  }
}

fn put_chunk(edit file: List<u8>, name: [u8], body: [u8]) {
  file.put_be32(u32(body.size))
  file.extend(name)
  file.extend(body)
  file.put_be32(checksum(name, body))
}

fn checksum(name: [u8], body: [u8]) -> u32 { crc.crc32(crc.crc32(0, name), body) }

pub fn decode(file: [u8]) -> Picture fails Unreadable {
  rest = file.strip_prefix(signature) else fail :unknown_format
  chunks = read_chunks(rest) catch cursor.Error(_) { fail :truncated }
  header = Header(chunks)
  passes = header.passes()
  size = Size.of(passes.sum(pass => i128(header.stride(pass)) * pass.height))
    else fail :damaged("header")
  var bytes = zlib.decompress(chunks.get("IDAT") else [], size)

  var picture = Grid.filled_by(header.width, header.height, (_, _) => black), at = 0
  for pass in passes {
    stride = header.stride(pass)
    var previous = List.filled(stride - 1, u8(0))
    for row in 0..pass.height {
      filter = Filter.all.get(bytes[at]) else fail :damaged("row filter")
      edit line = bytes[at + 1..at + stride]
      unfilter(edit line, previous, filter, header.color_type.channels)
      for column in 0..pass.width {
        picture.set(
          pass.x + column * pass.across,
          pass.y + row * pass.down,
          header.pixel(line, column),
        )
      }

      previous.copy_from(line)
      at += stride
    }
  }

  exif.upright(picture, chunks.get("eXIf") else [])
}

// The chunks' bodies by name. Those with the same name are joined.
type Chunks = Map<Text, List<u8>>

fn read_chunks(bytes: [u8]) -> Chunks {
  var chunks: Chunks = Map(), input = cursor.new(bytes)
  while not chunks.has("IEND") {
    size = input.be32()
    name = input.bytes(4)
    body = input.bytes(size)
    if input.be32() != checksum(name, body) { fail Unreadable.damaged("checksum") }
    chunks.get_or_insert(name.utf8_lossy(), []).extend(body)
  }

  chunks
}

data Header {
  width: Length,
  height: Length,
  depth: u8,
  color_type: ColorType,
  is_interlaced: Bool,
  palette: List<u8>,
  transparency: List<u8>,  // Each palette entry's opacity, or else the one color that's clear.
}

fn Header.new(chunks: Chunks) -> Header fails Unreadable {
  fields = chunks.get("IHDR") else fail :damaged("header")
  [depth, code, 0, 0, interlace] = fields.slice(8, fields.size) else fail :damaged("header")
  width = Length.of(fields.load_be32(0)) else fail :damaged("header")
  height = Length.of(fields.load_be32(4)) else fail :damaged("header")
  color_type = ColorType.all.first_where(each => each.code == code) else fail :damaged("header")

  // Dropping the low bits would change protected areas.
  if depth == 16 { fail :unsupported("16 bits for each channel") }
  is_depth_valid = depth == 8 or (depth is 1 | 2 | 4 and color_type.channels == 1)
  if width == 0 or height == 0 or interlace > 1 or not is_depth_valid { fail :damaged("header") }

  palette = chunks.get("PLTE") else []
  transparency = chunks.get("tRNS") else []
  Header { width, height, depth, color_type, is_interlaced: interlace == 1, palette, transparency }
}

// A lattice of pixels that's stored as a picture of its own. An interlaced PNG has up to seven.
data Pass { x: Int, y: Int, across: Int, down: Int, width: Int, height: Int }

const whole = [(0, 0, 1, 1)]

const adam7 = [
  (0, 0, 8, 8),
  (4, 0, 8, 8),
  (0, 4, 4, 8),
  (2, 0, 4, 4),
  (0, 2, 2, 4),
  (1, 0, 2, 2),
  (0, 1, 1, 2),
]

fn Header.passes(self) -> List<Pass> {
  lattices = if @is_interlaced { adam7[..] } else { whole[..] }
  lattices.filter_map(((x, y, across, down)) => {
    if x >= @width or y >= @height { return none }
    (width, height) = ((@width - x).ceil_div(across), (@height - y).ceil_div(down))
    Pass { x, y, across, down, width, height }
  })
}

// Returns the size of one of a pass's rows, including the byte that names its filter.
fn Header.stride(self, pass: Pass) -> Int {
  1 + (pass.width * @color_type.channels * @depth).ceil_div(8)
}

fn unfilter(edit line: [u8], previous: [u8], filter: Filter, pixel_size: Int) {
  for i in 0..pixel_size { line[i] +%= filter.predict(0, previous[i], 0) }
  for i in pixel_size..line.size {
    line[i] +%= filter.predict(line[i - pixel_size], previous[i], previous[i - pixel_size])
  }
}

inline fn Header.pixel(self, line: [u8], column: Int) -> Rgb fails Unreadable {
  at = column * @color_type.channels
  (pixel, is_opaque) = match @color_type {
    :gray => {
      level = @packed_sample(line, column)
      (gray(u8(level * 255 / ((1 << @depth) - 1))), not @is_clear(0, level))
    }
    :rgb => {
      color = rgb_at(line, at)
      (
        color,
        not (@is_clear(0, color.red) and @is_clear(1, color.green) and @is_clear(2, color.blue)),
      )
    }
    :indexed => {
      index = @packed_sample(line, column)
      if index >= @palette.size / 3 { fail :damaged("palette") }
      (rgb_at(@palette, 3 * index), (@transparency.get(index) else 255) == 255)
    }
    :gray_alpha => (gray(line[at]), line[at + 1] == 255)
    :rgb_alpha => (rgb_at(line, at), line[at + 3] == 255)
  }

  // What shows through isn't known, so no contrast with it could be promised.
  if not is_opaque { fail :unsupported("transparent pixels") }
  pixel
}

fn Header.is_clear(self, channel: Int, level: Int) -> Bool {
  @transparency.be16(2 * channel) is some(clear) and clear == level
}

fn Header.packed_sample(self, line: [u8], column: Int) -> Int {
  bit = column * @depth
  (line[bit / 8] <<% (bit % 8)) >> (8 - @depth)
}
