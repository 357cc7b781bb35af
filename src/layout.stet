// Chooses the headline's size, its line breaks and its place.
part proofs/layout

import ./grid { Length, Picture, Rect }
import ./lettering { Block, FontSize, min_size }
import ./placement { Room }
import ./stencil { Stencil, has_no_faint_mark }
import ./summed_area { SummedArea }
import ./wording { Wording }

// Comparing every wrapping would sometimes give a tower of single words.
const wrappings_compared = 3

// `box` is where the block's mask goes, at this size.
pub data Layout { block: Block, size: FontSize, box: Rect }

pub spec fn Layout.fits(self, room: Room) -> Bool { can_go_in(@block, @size, @box, room) }

// Whether a stencil's letters are this layout's, pixel for pixel.
pub spec fn Layout.is_drawn_in(self, stencil: Stencil) -> Bool {
  stencil.width == @block.width_at(@size)
    and stencil.height == @block.height_at(@size)
    and every y in 0..stencil.height {
      every x in 0..stencil.width { stencil.rows[y][x].letter == @block.letter_at(@size, x, y) }
    }
}

spec fn can_go_in(block: Block, size: FontSize, box: Rect, room: Room) -> Bool {
  room.is_free(box) and box.width == block.width_at(size) and box.height == block.height_at(size)
}

spec fn has_room(block: Block, size: FontSize, room: Room) -> Bool {
  any box: Rect { can_go_in(block, size, box, room) }
}

pub spec fn none_has_room(blocks: [Block], size: FontSize, room: Room) -> Bool {
  every block in blocks { not has_room(block, size, room) }
}

// Whether there's no calmer free place for a box of the same shape.
pub spec fn Layout.is_in_calmest_place(self, busy: SummedArea, room: Room) -> Bool {
  every other: Rect {
    if other.width == @box.width and other.height == @box.height and room.is_free(other) {
      busy.sum_in(@box) <= busy.sum_in(other)
    }
  }
}

// Whether none of the first three blocks that have room could go anywhere calmer for its area.
pub spec fn Layout.is_calmest_of(self, blocks: [Block], busy: SummedArea, room: Room) -> Bool {
  every at in 0..blocks.size {
    if blocks[..at].count(block => has_room(block, @size, room)) < 3 {
      @is_as_calm_as(blocks[at], busy, room)
    }
  }
}

spec fn Layout.is_as_calm_as(self, block: Block, busy: SummedArea, room: Room) -> Bool {
  every other: Rect {
    if can_go_in(block, @size, other, room) {
      busy.sum_in(@box) * (other.width * other.height)
        <= busy.sum_in(other) * (@box.width * @box.height)
    }
  }
}

// Whether the size is a tenth of the photo's shorter side, or else within a tenth of the largest
// below that to have room.
pub spec fn Layout.is_nearly_largest(self, blocks: [Block], shorter_side: Int, room: Room) -> Bool {
  @size <= max(shorter_side / 10, 12) and every larger: FontSize {
    if larger <= shorter_side / 10 and larger * 9 / 10 > @size {
      none_has_room(blocks, larger, room)
    }
  }
}

// Returns the wording's wrappings, widest first, apart from those that are too tall at any size.
pub fn blocks_for(wording: Wording, photo_height: Length) -> List<Block> {
  claim every block in result { wording.is_spelled_by(block.lines) }

  // Lines are over `min_size` apart, but the first and the last may have very little ink.
  wording.wrappings(photo_height / min_size + 1).map(lines => Block(lines))
}

// Returns none if there's no room for the wording. With no fixed size, it starts at a tenth of the
// photo's shorter side, and shrinks only until there's room.
pub fn choose(photo: Picture, room: Room, wording: Wording, fixed_size: FontSize?) -> Layout? {
  claim if result is some(layout) {
    layout.fits(room) and wording.is_spelled_by(layout.block.lines)
  }

  claim if result is some(layout) and fixed_size is some(size) { layout.size == size }
  claim if placement.busyness(photo) returns busy
      and blocks_for(wording, photo.height) returns blocks {
    match result {
      some(layout) => blocks.has(layout.block)
        and layout.is_in_calmest_place(busy, room)
        and layout.is_calmest_of(blocks, busy, room)
      none => every size: FontSize {
        if size >= (fixed_size else min_size) { none_has_room(blocks, size, room) }
      }
    }
  }

  claim if result is some(layout)
      and fixed_size is none
      and blocks_for(wording, photo.height) returns blocks {
    layout.is_nearly_largest(blocks, min(photo.width, photo.height), room)
  }

  busy = placement.busyness(photo)
  blocks = blocks_for(wording, photo.height)
  var size = fixed_size else max(min(photo.width, photo.height) / 10, min_size)
  loop {
    invariant if fixed_size is none { size <= max(min(photo.width, photo.height) / 10, 12) }
    invariant if fixed_size is none {
      every larger: FontSize {
        if larger <= min(photo.width, photo.height) / 10 and larger * 9 / 10 > size {
          none_has_room(blocks, larger, room)
        }
      }
    }

    found = calmest_wrapping(busy, room, blocks, size)
    prove if found is none {
      every larger: FontSize {
        if larger >= size { none_has_room(blocks, larger, room) }
      }
    } by {
      no_room_when_larger(blocks, size, room)
    }

    if found is not none or fixed_size is not none or size == min_size { return found }
    size = max(size * 9 / 10, min_size)
  }
}

fn calmest_wrapping(busy: SummedArea, room: Room, blocks: [Block], size: FontSize) -> Layout? {
  claim if result is some(layout) {
    layout.fits(room) and layout.size == size and blocks.has(layout.block)
  }

  claim if result is some(layout) { layout.is_in_calmest_place(busy, room) }
  claim if result is some(layout) { layout.is_calmest_of(blocks, busy, room) }
  claim if result is none { none_has_room(blocks, size, room) }

  var best: Layout? = none, compared = 0
  for at, block in blocks {
    invariant compared == blocks[..at].count(each => has_room(each, size, room)) and compared < 3
    invariant if best is some(layout) {
      layout.fits(room) and layout.size == size and blocks.has(layout.block)
    }

    invariant if best is some(layout) {
      every i in 0..at { layout.is_as_calm_as(blocks[i], busy, room) }
    }

    invariant if best is none { none_has_room(blocks[..at], size, room) }

    layout = placed(busy, room, block, size) else continue
    if best is some(rival) and not is_calmer(layout.box, rival.box, busy) {
      proof calmer_still(rival, layout, block, busy, room)
    } else {
      proof if best is some(rival) {
        prove every i in 0..at { layout.is_as_calm_as(blocks[i], busy, room) } by {
          calmer_still(layout, rival, blocks[i], busy, room)
        }
      }

      best = layout
    }

    compared += 1
    if compared == wrappings_compared {
      prove every i in at + 1..blocks.size {
        blocks[..i].count(each => has_room(each, size, room)) >= 3
      }

      break
    }
  }

  best
}

// Returns the block in the calmest place that it has at this size.
fn placed(busy: SummedArea, room: Room, block: Block, size: FontSize) -> Layout? {
  claim (result is not none) == has_room(block, size, room)
  claim if result is some(layout) {
    layout.fits(room) and layout.size == size and layout.block == block
  }

  claim if result is some(layout) {
    layout.is_in_calmest_place(busy, room) and layout.is_as_calm_as(block, busy, room)
  }

  (width, height) = block.extent(size)
  if width > room.frame.width or height > room.frame.height { return none }
  Layout { block, size, box: try room.calmest(busy, width, height) }
}

// Compares two boxes' busyness for their areas, with no rounding.
fn is_calmer(box: Rect, rival: Rect, busy: SummedArea) -> Bool {
  claim result
    == (busy.sum_in(box) * (rival.width * rival.height)
      < busy.sum_in(rival) * (box.width * box.height))

  i128(busy.total(box)) * (rival.width * rival.height)
    < i128(busy.total(rival)) * (box.width * box.height)
}
