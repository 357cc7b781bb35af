// Sets lines of text in the bitmap font, and scales them into a mask of any size.
import ./font { Glyph, em }
import ./grid { Grid, Mask }

// The font's size in pixels. Below the least, some letters would have no solid pixel, and so
// nothing that the rule on contrast covers.
pub const min_size = 12
pub type FontSize = Int where min_size <= it < 1 << 31

// Centered lines, and the tightest box around their ink, in the font's dots.
pub type Block { pub readonly lines: List<Text>, left: Int, top: Int, right: Int, bottom: Int }
  where left <= right, top <= bottom

// The lines have to be one of a Wording's wrappings.
pub fn Block.new(take lines: List<Text>) -> Block {
  var left = Int.max_value(), top = Int.max_value()
  var right = Int.min_value(), bottom = Int.min_value()
  each_glyph(lines, (glyph, x, y) => {
    (left, top) = (min(left, x), min(top, y))
    (right, bottom) = (max(right, x + glyph.width), max(bottom, y + glyph.height))
  })

  Block { lines, left, top, right, bottom }
}

// Visits each glyph that has ink, with its bitmap's top left corner. Lines are centered on x = 0.
fn each_glyph(lines: [Text], visit: fn(Glyph, Int, Int)) {
  for number, line in lines {
    glyphs = line.char_list().map(c => font.glyph(c) else panic("a wording is in the font"))
    var pen = -glyphs.sum(glyph => glyph.advance) / 2
    for glyph in glyphs {
      if not glyph.is_blank() {
        visit(glyph, pen + glyph.left, number * font.line_height + glyph.top)
      }

      pen += glyph.advance
    }
  }
}

// The clear space around the letters in a mask, which shading may fill.
pub fn padding(size: FontSize) -> Int { size / 3 }

// The size of the headline's box: the ink, in whole pixels, with a third of the size on each side.
pub spec fn Block.width_at(self, size: Int) -> Int { box_side(@right - @left, size) }
pub spec fn Block.height_at(self, size: Int) -> Int { box_side(@bottom - @top, size) }

spec fn box_side(dots: Int, size: Int) -> Int { (dots * size + em - 1) / em + size / 3 * 2 }

pub proof fn grows_with_size(block: Block, size: FontSize, larger: FontSize) {
  require size <= larger
  claim 0 < block.width_at(size) <= block.width_at(larger)
  claim 0 < block.height_at(size) <= block.height_at(larger)
}

// Returns the width and height of `mask(size)`, without drawing it.
pub fn Block.extent(self, size: FontSize) -> (Int, Int) {
  claim result.0 == @width_at(size) and result.1 == @height_at(size)

  (padded_pixels(@right - @left, size), padded_pixels(@bottom - @top, size))
}

fn padded_pixels(dots: Int, size: FontSize) -> Int {
  (dots * size).ceil_div(em) + 2 * padding(size)
}

// Scaling is exact, because it measures in a unit of which a dot has `size` and a pixel has `em`.
pub fn Block.mask(self, size: FontSize) -> Mask {
  claim result.width == @width_at(size) and result.height == @height_at(size)

  (width, height) = @extent(size)
  var inked = List.filled(width * height, u32(0))
  each_glyph(@lines, (glyph, glyph_x, glyph_y) => {
    left = (glyph_x - @left) * size + padding(size) * em
    top = (glyph_y - @top) * size + padding(size) * em
    glyph.each_run(run => {
      each_pixel(top + run.y * size, top + run.bottom() * size, (y, tall) => {
        each_pixel(left + run.x * size, left + run.right() * size, (x, wide) => {
          inked[y * width + x] += u32(wide * tall)
        })
      })
    })
  })

  Grid.filled_by(width, height, (x, y) => coverage(inked[y * width + x]))
}

// Visits the pixels that a stretch along one axis touches, with how much of each it covers.
inline fn each_pixel(start: Int, end: Int, visit: fn(Int, Int)) {
  for pixel in start / em..end.ceil_div(em) {
    visit(pixel, min(end, (pixel + 1) * em) - max(start, pixel * em))
  }
}

// A pixel that's three quarters ink is made solid, which keeps small letters crisp.
const solid_area = em * em * 3 / 4

fn coverage(inked_area: Int) -> u8 { u8(min(inked_area, solid_area) * 255 / solid_area) }
