// Chooses the headline's size, its line breaks and its place.
part proofs/layout

import ./grid { Length, Picture, Rect }
import ./lettering { Block, FontSize, min_size }
import ./placement { Room }
import ./stacking { DetailBlock, PartRequest, box_height, box_width, least_size }
import ./summed_area { SummedArea }
import ./wording { Wording }

// Comparing every wrapping would sometimes give a tower of single words.
const wrappings_compared = 3

// The box holds the whole headline.
pub data Layout { title: Block, title_size: FontSize, details: DetailBlock?, box: Rect }

pub spec fn Layout.fits(self, room: Room) -> Bool {
  can_go_in(@title, @details, @title_size, @box, room)
}

spec fn can_go_in(
  block: Block,
  details: DetailBlock?,
  size: FontSize,
  box: Rect,
  room: Room,
) -> Bool {
  room.is_free(box)
    and box.width == box_width(block, details, size)
    and box.height == box_height(block, details, size)
}

spec fn has_room(block: Block, details: DetailBlock?, size: FontSize, room: Room) -> Bool {
  any box: Rect { can_go_in(block, details, size, box, room) }
}

spec fn none_has_room(blocks: [Block], details: DetailBlock?, size: FontSize, room: Room) -> Bool {
  every block in blocks { not has_room(block, details, size, room) }
}

// The wrappings to choose from, widest first. With no details, `details` has just a none.
pub data Wrappings { titles: List<Block>, details: List<DetailBlock?> }

pub spec fn Wrappings.have_no_room(self, size: FontSize, room: Room) -> Bool {
  every details in @details { none_has_room(@titles, details, size, room) }
}

// Whether the details are the first of their wrappings with which any of the title's has room.
spec fn Layout.has_widest_details(self, wrappings: Wrappings, room: Room) -> Bool {
  any at in 0..wrappings.details.size {
    wrappings.details[at] == @details and every wider in 0..at {
      none_has_room(wrappings.titles, wrappings.details[wider], @title_size, room)
    }
  }
}

// Whether it has all of the title's words and all of the details', each in order.
pub spec fn Layout.spells(self, title: Wording, details: PartRequest?) -> Bool {
  title.is_spelled_by(@title.lines) and is_wrapping_of(@details, details)
}

spec fn is_wrapping_of(wrapped: DetailBlock?, details: PartRequest?) -> Bool {
  wanted = details else return wrapped is none
  wrapped is some(under)
    and wanted.wording.is_spelled_by(under.block.lines)
    and under.fixed_size == wanted.fixed_size
}

// Whether its line breaks and its place are the ones that the rules give at its size.
pub spec fn Layout.is_best_of(self, wrappings: Wrappings, busy: SummedArea, room: Room) -> Bool {
  wrappings.titles.has(@title)
    and @has_widest_details(wrappings, room)
    and @is_calmest_of(wrappings.titles, busy, room)
    and @is_in_calmest_place(busy, room)
}

// Whether there's no calmer free place for a box of the same shape.
spec fn Layout.is_in_calmest_place(self, busy: SummedArea, room: Room) -> Bool {
  every other: Rect {
    if other.width == @box.width and other.height == @box.height and room.is_free(other) {
      busy.sum_in(@box) <= busy.sum_in(other)
    }
  }
}

// Whether none of the first three blocks that have room could go anywhere calmer for its area.
spec fn Layout.is_calmest_of(self, blocks: [Block], busy: SummedArea, room: Room) -> Bool {
  every at in 0..blocks.size {
    if blocks[..at].count(block => has_room(block, @details, @title_size, room)) < 3 {
      @is_as_calm_as(blocks[at], busy, room)
    }
  }
}

spec fn Layout.is_as_calm_as(self, block: Block, busy: SummedArea, room: Room) -> Bool {
  every other: Rect {
    if can_go_in(block, @details, @title_size, other, room) {
      busy.sum_in(@box) * (other.width * other.height)
        <= busy.sum_in(other) * (@box.width * @box.height)
    }
  }
}

// Whether the size is a tenth of the photo's shorter side or `least`, whichever is larger, or else
// within a tenth of the largest below that to have room.
pub spec fn Layout.is_nearly_largest(
  self,
  wrappings: Wrappings,
  least: Int,
  shorter_side: Int,
  room: Room,
) -> Bool {
  least <= @title_size <= max(shorter_side / 10, least) and every larger: FontSize {
    if larger <= shorter_side / 10 and larger * 9 / 10 > @title_size {
      wrappings.have_no_room(larger, room)
    }
  }
}

pub fn Wrappings.new(
  title: Wording,
  details: read PartRequest?,
  photo_height: Length,
) -> Wrappings {
  claim every block in result.titles { title.is_spelled_by(block.lines) }
  claim every wrapped in result.details { is_wrapping_of(wrapped, details) }

  titles = blocks_for(title, photo_height)
  wanted = details else return Wrappings { titles, details: [none] }
  blocks = blocks_for(wanted.wording, photo_height)
  Wrappings {
    titles,
    details: blocks.map(block => some(DetailBlock { block, fixed_size: wanted.fixed_size })),
  }
}

// Returns the wording's wrappings, widest first, apart from those that are too tall at any size.
fn blocks_for(wording: Wording, photo_height: Length) -> List<Block> {
  claim every block in result { wording.is_spelled_by(block.lines) }

  // Lines are over `min_size` apart, but the first and the last may have very little ink.
  wording.wrappings(photo_height / min_size + 1).map(lines => Block(lines))
}

// Returns none if there's no room for the wording. With no fixed size, the title starts at a tenth
// of the photo's shorter side, and shrinks only until there's room.
pub fn choose(
  photo: Picture,
  room: Room,
  title: PartRequest,
  details: read PartRequest? = none,
) -> Layout? {
  proved require if title.fixed_size is some(size) { size >= least_size(details) }
  claim if result is some(layout) { layout.fits(room) and layout.spells(title.wording, details) }
  claim if result is some(layout) and title.fixed_size is some(size) { layout.title_size == size }
  claim if placement.busyness(photo) returns busy
      and Wrappings(title.wording, details, photo.height) returns wrappings {
    match result {
      some(layout) => layout.is_best_of(wrappings, busy, room)
      none => every size: FontSize {
        if size >= (title.fixed_size else least_size(details)) {
          wrappings.have_no_room(size, room)
        }
      }
    }
  }

  claim if result is some(layout)
      and title.fixed_size is none
      and Wrappings(title.wording, details, photo.height) returns wrappings {
    layout.is_nearly_largest(wrappings, least_size(details), min(photo.width, photo.height), room)
  }

  busy = placement.busyness(photo)
  wrappings = Wrappings(title.wording, details, photo.height)
  least = try FontSize.of(least_size(details))
  var size = title.fixed_size else max(min(photo.width, photo.height) / 10, least)
  loop {
    // No size that's over a step larger has room.
    invariant if title.fixed_size is none {
      every larger: FontSize {
        if larger <= min(photo.width, photo.height) / 10 and larger * 9 / 10 > size {
          wrappings.have_no_room(larger, room)
        }
      }
    }

    found = best_at_size(busy, room, wrappings, size)
    prove if found is none {
      every larger: FontSize {
        if larger >= size { wrappings.have_no_room(larger, room) }
      }
    } by {
      no_room_when_larger(wrappings, size, room)
    }

    if found is not none or title.fixed_size is not none or size == least { return found }
    size = max(size * 9 / 10, least)
  }
}

// The details are only wrapped to make room, so that a date isn't split just to reach a calmer
// place.
fn best_at_size(busy: SummedArea, room: Room, wrappings: Wrappings, size: FontSize) -> Layout? {
  claim if result is some(layout) {
    layout.fits(room) and layout.title_size == size and layout.is_best_of(wrappings, busy, room)
  }

  claim if result is none { wrappings.have_no_room(size, room) }

  for at, details in wrappings.details {
    invariant every wider in 0..at {
      none_has_room(wrappings.titles, wrappings.details[wider], size, room)
    }

    found = calmest_wrapping(busy, room, wrappings.titles, details, size)
    if found is not none { return found }
  }

  none
}

fn calmest_wrapping(
  busy: SummedArea,
  room: Room,
  blocks: [Block],
  details: DetailBlock?,
  size: FontSize,
) -> Layout? {
  claim if result is some(layout) {
    layout.fits(room)
      and layout.title_size == size
      and layout.details == details
      and blocks.has(layout.title)
  }

  claim if result is some(layout) { layout.is_in_calmest_place(busy, room) }
  claim if result is some(layout) { layout.is_calmest_of(blocks, busy, room) }
  claim if result is none { none_has_room(blocks, details, size, room) }

  var best: Layout? = none, compared = 0
  for at, block in blocks {
    invariant compared == blocks[..at].count(each => has_room(each, details, size, room))
      and compared < 3
    invariant if best is some(layout) {
      layout.fits(room)
        and layout.title_size == size
        and layout.details == details
        and blocks.has(layout.title)
    }

    invariant if best is some(layout) {
      every i in 0..at { layout.is_as_calm_as(blocks[i], busy, room) }
    }

    invariant if best is none { none_has_room(blocks[..at], details, size, room) }

    layout = placed(busy, room, block, details, size) else continue
    if best is some(rival) and not is_calmer(layout.box, rival.box, busy) {
      proof calmer_still(rival, layout, block, busy, room)
    } else {
      proof if best is some(rival) {
        prove every i in 0..at { layout.is_as_calm_as(blocks[i], busy, room) } by {
          calmer_still(layout, rival, blocks[i], busy, room)
        }
      }

      best = layout
    }

    compared += 1
    if compared == wrappings_compared {
      prove every i in at + 1..blocks.size {
        blocks[..i].count(each => has_room(each, details, size, room)) >= 3
      }

      break
    }
  }

  best
}

// Returns the block and its details in the calmest place that they have at this size.
fn placed(
  busy: SummedArea,
  room: Room,
  block: Block,
  details: DetailBlock?,
  size: FontSize,
) -> Layout? {
  claim (result is not none) == has_room(block, details, size, room)
  claim if result is some(layout) {
    layout.fits(room)
      and layout.title_size == size
      and layout.details == details
      and layout.title == block
  }

  claim if result is some(layout) {
    layout.is_in_calmest_place(busy, room) and layout.is_as_calm_as(block, busy, room)
  }

  (width, height) = stacking.extent(block, details, size)
  if width > room.frame.width or height > room.frame.height { return none }
  Layout { title: block, title_size: size, details, box: try room.calmest(busy, width, height) }
}

// Compares two boxes' busyness for their areas, with no rounding.
fn is_calmer(box: Rect, rival: Rect, busy: SummedArea) -> Bool {
  claim result
    == (busy.sum_in(box) * (rival.width * rival.height)
      < busy.sum_in(rival) * (box.width * box.height))

  i128(busy.total(box)) * (rival.width * rival.height)
    < i128(busy.total(rival)) * (box.width * box.height)
}
