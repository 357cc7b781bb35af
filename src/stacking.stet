// How details go under a title: the sizes of both, the box that holds them, and where
// each is drawn in it.
import ./color { Rgb }
import ./grid { Grid, Mask, Rect }
import ./lettering { Block, FontSize, min_size, padding }
import ./stencil { Stencil, has_no_faint_mark }
import ./wording { Wording }

// What's asked for in one part of the headline, which is the title or its details.
pub data PartRequest { wording: Wording, ink: Rgb, fixed_size: FontSize? = none }

// One wrapping of some details. With no fixed size, they follow the title's.
pub data DetailBlock { block: Block, fixed_size: FontSize? }

// Returns the least size of a title that has details. It can be too large for a font.
pub fn least_title_size(detail_size: FontSize?) -> Int {
  claim result == if detail_size is some(size) { size + (size + 1) / 2 } else { 18 }

  (3 * (detail_size else min_size)).ceil_div(2)
}

// The same, for a title that may have none.
pub fn least_size(details: read PartRequest?) -> Int {
  // The claims on size and on room rest on this, so a slip below mustn't change it.
  claim result == if details is some(wanted) { least_title_size(wanted.fixed_size) } else { 12 }

  if details is some(wanted) { least_title_size(wanted.fixed_size) } else { min_size }
}

pub fn DetailBlock.size_under(self, title_size: FontSize) -> FontSize {
  claim result == (@fixed_size else if title_size < 24 { 12 } else { title_size / 2 })

  @fixed_size else max(title_size / 2, min_size)
}

// The clear space from the end of the title's ink to the start of the details'.
fn gap(title_size: FontSize) -> Int { title_size / 2 }

// The size of the box that holds both parts' ink, with a third of the title's size on each side.
pub spec fn box_width(title: Block, details: DetailBlock?, size: FontSize) -> Int {
  under = details else return title.width_at(size)
  max(title.width_at(size), under.block.ink_width_at(under.size_under(size)) + size / 3 * 2)
}

pub spec fn box_height(title: Block, details: DetailBlock?, size: FontSize) -> Int {
  under = details else return title.height_at(size)
  title.height_at(size) + size / 2 + under.block.ink_height_at(under.size_under(size))
}

// Returns the width and height of that box, for a title of this size.
pub fn extent(title: Block, details: read DetailBlock?, size: FontSize) -> (Int, Int) {
  claim result.0 == box_width(title, details, size) and result.1 == box_height(title, details, size)

  (width, height) = title.extent(size)
  under = details else return (width, height)
  (ink_width, ink_height) = under.block.ink_extent(under.size_under(size))
  (max(width, ink_width + 2 * padding(size)), height + gap(size) + ink_height)
}

// A title or its details, in a band of the box's rows that's all its own, so that each pixel has
// one color of letters and one shade. `ink_top` is the photo's row where its ink starts.
pub data Part { block: Block, size: FontSize, band: Rect, ink_top: Int }

pub spec fn Part.ink_bottom(self) -> Int { @ink_top + @block.ink_height_at(@size) }

// The title's band is as tall as its box would be if it were alone.
pub fn title_part(title: Block, size: FontSize, box: Rect) -> Part {
  (_, height) = title.extent(size)
  Part { block: title, size, band: Rect { ..box, height }, ink_top: box.y + padding(size) }
}

// The details have the rest of the box. That's about a sixth of the title's size above their ink,
// which is enough for their outline.
pub fn DetailBlock.part_under(self, title: Part, box: Rect) -> Part {
  top = title.band.bottom()
  Part {
    block: @block,
    size: @size_under(title.size),
    band: Rect { ..box, y: top, height: box.bottom() - top },
    ink_top: top - padding(title.size) + gap(title.size),
  }
}

// Returns a mask of the band, with the block's own mask centered in it.
pub fn Part.letters(self) -> Mask {
  proved require @fits_band()
  claim @is_whole()
  claim result.width == @band.width and result.height == @band.height
  claim every y in 0..result.height {
    every x in 0..result.width { result.rows[y][x] == @letter_at(x, y) }
  }

  alone = @block.mask(@size)
  left = (@band.width - alone.width) / 2
  top = @ink_top - padding(@size) - @band.y

  // Large details have more padding than the band has rows above their ink.
  if alone.rows[..max(-top, 0)].any(row => row.any(covered => covered > 0)) {
    panic("a mask's padding has no ink")
  }

  Grid.filled_by(@band.width, @band.height, (x, y) => {
    if alone.bounds().contains(x - left, y - top) { alone.at(x - left, y - top) } else { 0 }
  })
}

// Where the block's own mask starts in the band.
spec fn Part.mask_left(self) -> Int { (@band.width - @block.ink_width_at(@size)) / 2 - @size / 3 }
spec fn Part.mask_top(self) -> Int { @ink_top - @size / 3 - @band.y }

// Whether that mask ends within the band, on the left, on the right and at the bottom.
pub spec fn Part.fits_band(self) -> Bool {
  @block.width_at(@size) <= @band.width and @ink_bottom() + @size / 3 <= @band.bottom()
}

// Whether the band cuts off none of the ink.
spec fn Part.is_whole(self) -> Bool {
  @fits_band() and every row in 0..min(-@mask_top(), @block.height_at(@size)) {
    every column in 0..@block.width_at(@size) { @block.letter_at(@size, column, row) == 0 }
  }
}

// Whether a stencil's letters are all of this part's, pixel for pixel.
pub spec fn Part.is_drawn_in(self, stencil: Stencil) -> Bool {
  @is_whole()
    and stencil.width == @band.width
    and stencil.height == @band.height
    and every y in 0..stencil.height {
      every x in 0..stencil.width { stencil.rows[y][x].letter == @letter_at(x, y) }
    }
}

// What a pixel of the band should be.
spec fn Part.letter_at(self, x: Int, y: Int) -> Int {
  (column, row) = (x - @mask_left(), y - @mask_top())
  is_in_mask = 0 <= column < @block.width_at(@size) and 0 <= row < @block.height_at(@size)
  if is_in_mask { @block.letter_at(@size, column, row) } else { 0 }
}

pub proof fn grows_with_size(
  title: Block,
  details: DetailBlock?,
  size: FontSize,
  larger: FontSize,
) {
  require size <= larger
  claim 0 < box_width(title, details, size) <= box_width(title, details, larger)
  claim 0 < box_height(title, details, size) <= box_height(title, details, larger)

  lettering.grows_with_size(title, size, larger)
  if details is some(under) {
    lettering.grows_with_size(under.block, under.size_under(size), under.size_under(larger))
  }
}

// A pixel that's left partly covered has a better covered neighbor, which is drawn no fainter.
pub proof fn drawn_marks_are_solid(part: Part, stencil: Stencil) {
  require part.is_drawn_in(stencil)
  claim has_no_faint_mark(stencil)
}
