// The bitmap font. Its glyphs have one bit for each dot, and are large enough to scale smoothly.
//
// For each glyph, font/headline.bin has:
//
//   2 bytes  its Unicode number, big-endian
//   5 bytes  its advance, left + 128, top, width and height, in dots
//   2 bytes  the size of its bands, big-endian
//   bands    from the top down. A band is a series of equal rows. It has a byte for how many rows,
//            a byte for how many runs of ink, and then a byte for each run's start and its end
import cursor
import ./grid { Rect }

// The font's size, and the distance from one line to the next, in dots.
pub const em = 200
pub const line_height = 244

const file: [u8] = embed "../font/headline.bin"
const glyphs: Map<Char, Glyph> = read_glyphs() catch _ { panic("the font is cut short") }

// `left` and `top` place the bitmap, from the pen and from the top of the line.
pub type Glyph {
  pub readonly advance: Int,
  pub readonly left: Int,
  pub readonly top: Int,
  pub readonly width: Int,
  pub readonly height: Int,
  bands_at: Size,
}

fn read_glyphs() -> Map<Char, Glyph> {
  var found = Map<Char, Glyph>(), input = cursor.new(file)
  while not input.is_at_end() {
    character = Char.of(input.be16()) else panic("the font has only real characters")
    advance = input.u8()
    left = Int(input.u8()) - 128
    top = input.u8()
    width = input.u8()
    height = input.u8()
    bands_size = input.be16()
    found[character] = Glyph { advance, left, top, width, height, bands_at: input.position() }
    _ = input.bytes(bands_size)
  }

  found
}

pub fn glyph(character: Char) -> Glyph? { glyphs.get(character) }

pub fn Glyph.is_blank(self) -> Bool { @height == 0 }

// Returns rectangles that together cover each inked dot of a character's bitmap once.
pub fn runs_of(character: Char) -> List<Rect>? {
  shape = try glyph(character)
  var found = List<Rect>(), at = shape.bands_at, y = 0
  while y < shape.height {
    (rows, runs) = (file[at], file[at + 1])
    at += 2
    for _ in 0..runs {
      found.push(Rect { x: file[at], y, width: file[at + 1] - file[at], height: rows })
      at += 2
    }

    y += rows
  }

  found
}
