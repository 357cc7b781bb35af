// Sets lines of text in the bitmap font, and scales them into a mask of any size.
part lettering_mask

import ./font { Glyph, em }
import ./grid { Grid, Mask, Rect }

// The font's size in pixels. Below the least, too few of a letter's pixels would be solid for the
// rule on contrast to keep it readable.
pub const min_size = 12
pub type FontSize = Int where min_size <= it < 1 << 31

// Centered lines, and the tightest box around their ink, in the font's dots.
pub type Block { pub readonly lines: List<Text>, left: Int, top: Int, right: Int, bottom: Int }
  where left <= right, top <= bottom

// The lines have to be one of a Wording's wrappings.
pub fn Block.new(take lines: List<Text>) -> Block {
  claim result.lines == old lines

  var left = Int.max_value(), top = Int.max_value()
  var right = Int.min_value(), bottom = Int.min_value()
  for number, line in lines {
    characters = line.char_list()
    for at, pen in pens(characters) {
      glyph = glyph_of(characters[at])
      if glyph.is_blank() { continue }
      (x, y) = (pen + glyph.left, number * font.line_height + glyph.top)
      (left, top) = (min(left, x), min(top, y))
      (right, bottom) = (max(right, x + glyph.width), max(bottom, y + glyph.height))
    }
  }

  Block { lines, left, top, right, bottom }
}

fn glyph_of(character: Char) -> Glyph {
  font.glyph(character) else panic("a wording is in the font")
}

// Returns where each character starts, in a line that's centered on x = 0.
fn pens(characters: [Char]) -> List<Int> {
  claim result.size == characters.size
  claim every at, pen in result { pen == pen_at(characters, at) }

  var found = List<Int>(), width = 0
  for at, character in characters {
    invariant width == width_of(characters[..at]) and found.size == at
    invariant every done, pen in found { pen == width_of(characters[..done]) }

    found.push(width)
    width += glyph_of(character).advance
  }

  found.map(pen => pen - width / 2)
}

spec fn pen_at(characters: [Char], at: Int) -> Int {
  require 0 <= at <= characters.size

  width_of(characters[..at]) - width_of(characters) / 2
}

spec fn width_of(characters: [Char]) -> Int {
  characters.sum(character => font.glyph(character)?.advance else 0)
}

// The clear space around the letters in a mask, which shading may fill.
pub fn padding(size: FontSize) -> Int { size / 3 }

// The size of the ink, in whole pixels.
pub spec fn Block.ink_width_at(self, size: Int) -> Int { ((@right - @left) * size + em - 1) / em }
pub spec fn Block.ink_height_at(self, size: Int) -> Int { ((@bottom - @top) * size + em - 1) / em }

// The size of the block's own box: the ink, with a third of the size on each side.
pub spec fn Block.width_at(self, size: Int) -> Int { @ink_width_at(size) + size / 3 * 2 }
pub spec fn Block.height_at(self, size: Int) -> Int { @ink_height_at(size) + size / 3 * 2 }

pub proof fn grows_with_size(block: Block, size: FontSize, larger: FontSize) {
  require size <= larger
  claim 0 <= block.ink_width_at(size) <= block.ink_width_at(larger)
  claim 0 <= block.ink_height_at(size) <= block.ink_height_at(larger)
  claim 0 < block.width_at(size) <= block.width_at(larger)
  claim 0 < block.height_at(size) <= block.height_at(larger)
}

// Returns the width and height of `mask(size)`, without drawing it.
pub fn Block.extent(self, size: FontSize) -> (Int, Int) {
  claim result.0 == @width_at(size) and result.1 == @height_at(size)

  (width, height) = @ink_extent(size)
  (width + 2 * padding(size), height + 2 * padding(size))
}

pub fn Block.ink_extent(self, size: FontSize) -> (Int, Int) {
  claim result.0 == @ink_width_at(size) and result.1 == @ink_height_at(size)

  (((@right - @left) * size).ceil_div(em), ((@bottom - @top) * size).ceil_div(em))
}
