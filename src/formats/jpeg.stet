// Reads JPEG photos (ITU T.81) that have 8-bit samples and Huffman codes, in gray or in color.
// This part reads the segments, which describe the picture and hold the tables for its scans.
part jpeg_pixels, jpeg_scan

import cursor
import math { pi }
import parallel
import cursor/bits
import /src/color { Rgb, gray }
import /src/grid { Grid, Picture }
import ./exif
import ./huffman { Decoder, Entry }
import ./unreadable { Unreadable }

pub const signature: [u8; 2] = [0xff, 0xd8]

// The frequencies in 8 by 8 samples, and the step that each is counted in, both in zigzag order.
type Block = [i16; 64]
type Steps = [u16; 64]

type Sampling = Int where 1 <= it <= 4

// One channel. The picture is cut into tiles (MCUs), in which it has `across` by `down` blocks.
data Component {
  id: u8,
  across: Sampling,
  down: Sampling,
  steps_id: u8,
  steps: Steps? = none,            // This is set by its first scan.
  bits_read: [u16; 64] = [0; 64],  // Which bits of each frequency its scans have held.
  blocks: List<List<Block>> = [],
}

data Frame {
  width: Int,
  height: Int,
  is_progressive: Bool,
  most_across: Sampling,
  most_down: Sampling,
  components: List<Component>,
}

data Tables {
  steps: Map<u8, Steps> = Map(),
  codes: Map<u8, Decoder> = Map(),  // The keys of AC tables begin at 0x10.
  restart_interval: Int = 0,
}

// What a file's segments say about its colors.
data ColorHints { is_jfif: Bool = false, adobe_transform: u8? = none }

// Whether the components are red, green and blue, and not luma and chroma. The standard leaves this
// open, so the hints are tried in libjpeg's order.
fn ColorHints.is_rgb(self, components: [Component]) -> Bool {
  if @is_jfif { return false }
  if @adobe_transform is some(transform) { return transform == 0 }
  components.map(component => component.id) == "RGB".bytes
}

pub fn decode(file: [u8]) -> Picture fails Unreadable {
  rest = file.strip_prefix(signature) else fail :unknown_format
  read_segments(rest) catch cursor.Error(_) { fail :truncated }
}

fn read_segments(bytes: [u8]) -> Picture {
  var input = cursor.new(bytes), tables = Tables {}, frame: Frame? = none
  var hints = ColorHints {}, metadata: [u8] = [], has_scan = false
  loop {
    marker = read_marker(edit input)
    if marker == 0xd9 { break }            // This ends the picture.
    if marker is 0xd0..=0xd7 { continue }  // Some cameras put a restart after the last tile too.
    if marker is 0 | 1 { continue }        // These have no length either.
    size = input.be16()
    if size < 2 { fail Unreadable.damaged("segment") }
    body = input.bytes(size - 2)
    match marker {
      0xc0..=0xc2 => {
        if frame is not none { fail Unreadable.damaged("header") }
        frame = Frame(body, is_progressive: marker == 0xc2, file_size: bytes.size)
      }
      0xc4 => tables.read_codes(body)
      0xc3 | 0xc5..=0xcf => fail Unreadable.unsupported("this kind of JPEG coding")
      0xda => {
        edit started = frame else fail Unreadable.damaged("header")
        read_scan(edit started, tables, body, edit input)
        has_scan = true
      }
      0xdb => tables.read_steps(body)
      0xdd => tables.restart_interval = body.be16(0) else fail Unreadable.damaged("segment")
      0xe0..=0xef if has_scan => {}  // Viewers only heed these before the pixels.
      0xe0 if body.starts_with("JFIF\u{0}") => hints.is_jfif = true
      0xe1 if metadata.is_empty() => metadata = body.strip_prefix("Exif\u{0}\u{0}") else []
      0xee if body.starts_with("Adobe") => hints.adobe_transform = body.get(11)
      else => {}
    }
  }

  finished = frame else fail Unreadable.damaged("header")
  exif.upright(finished.picture(hints.is_rgb(finished.components)), metadata)
}

// Skips any padding, which some programs leave between segments.
fn read_marker(edit input: cursor.Cursor) -> u8 {
  _ = input.bytes_until(0xff)
  loop {
    byte = input.u8()
    if byte != 0xff { return byte }
  }
}

fn Tables.read_steps(edit self, body: [u8]) {
  var input = cursor.new(body)
  while not input.is_at_end() {
    kind = input.u8()
    var steps: Steps = [0; 64]
    for edit step in steps {
      step = if kind < 0x10 { input.u8() } else { input.be16() }
    }

    @steps[kind & 0xf] = steps
  }
}

fn Tables.read_codes(edit self, body: [u8]) {
  var input = cursor.new(body)
  while not input.is_at_end() {
    id = input.u8()
    counts = input.bytes(16)
    var entries = List<Entry>()
    for at, count in counts {
      for symbol in input.bytes(count) { entries.push(Entry { symbol, length: u8(at + 1) }) }
    }

    @codes[id] = Decoder(entries)
  }
}

fn Frame.new(body: [u8], is_progressive: Bool, file_size: Int) -> Frame {
  var input = cursor.new(body)
  if input.u8() != 8 {
    fail Unreadable.unsupported("more than 8 bits for each channel")
  }

  height: Int = input.be16()
  width: Int = input.be16()
  count = input.u8()
  if count == 4 { fail Unreadable.unsupported("CMYK colors") }
  if width == 0 or height == 0 or count is not 1 | 3 { fail Unreadable.damaged("header") }

  // Each block takes at least a bit, so a short file can't ask for a great deal of memory.
  if width * height / (64 * 4) > 8 * file_size { fail Unreadable.truncated }

  var frame = Frame { width, height, is_progressive, most_across: 1, most_down: 1, components: [] }
  for _ in 0..count {
    (id, sampling, steps_id) = (input.u8(), input.u8(), input.u8())
    across = Sampling.of(sampling >> 4) else fail Unreadable.damaged("header")
    down = Sampling.of(sampling & 0xf) else fail Unreadable.damaged("header")
    frame.most_across = max(frame.most_across, across)
    frame.most_down = max(frame.most_down, down)
    frame.components.push(Component { id, across, down, steps_id })
  }

  (columns, rows) = frame.tiles()
  for edit component in frame.components {
    row = List.filled(columns * component.across, [i16(0); 64])
    component.blocks = List.filled(rows * component.down, row)
  }

  frame
}

fn Frame.tiles(self) -> (Int, Int) {
  (@width.ceil_div(8 * @most_across), @height.ceil_div(8 * @most_down))
}

// Returns how many samples a component has, across and down.
fn Frame.samples(self, component: Component) -> (Int, Int) {
  (
    (@width * component.across).ceil_div(@most_across),
    (@height * component.down).ceil_div(@most_down),
  )
}
