// Chooses the headline's size, its line breaks and its place.
import ./grid { Length, Picture, Rect }
import ./lettering { Block, FontSize, min_size }
import ./placement { Room }
import ./summed_area { SummedArea }
import ./wording { Wording }

// Comparing every wrapping would sometimes give a tower of single words.
const wrappings_compared = 3

// `box` is where the block's mask goes, at this size.
pub data Layout { block: Block, size: FontSize, box: Rect }

pub spec fn Layout.fits(self, room: Room) -> Bool {
  room.is_free(@box) and @block.extent(@size) == (@box.width, @box.height)
}

// Returns none if there's no room for the wording. With no fixed size, it starts at a tenth of the
// photo's shorter side, and shrinks only until there's room.
pub fn choose(photo: Picture, room: Room, wording: Wording, fixed_size: FontSize?) -> Layout? {
  claim if result is some(layout) { layout.fits(room) }

  busy = placement.busyness(photo)
  blocks = wording.wrappings(photo.height / min_size).map(lines => Block(lines))
  var size = fixed_size else max(min(photo.width, photo.height) / 10, min_size)
  loop {
    found = calmest_wrapping(busy, room, blocks, size)
    if found is not none or fixed_size is not none or size == min_size { return found }
    size = max(size * 9 / 10, min_size)
  }
}

fn calmest_wrapping(busy: SummedArea, room: Room, blocks: [Block], size: FontSize) -> Layout? {
  claim if result is some(layout) { layout.fits(room) }

  var candidates = List<Layout>()
  for block in blocks {
    invariant every layout in candidates { layout.fits(room) }

    (width, height) = block.extent(size)
    if width > room.frame.width or height > room.frame.height { continue }
    box = room.calmest(busy, width, height) else continue
    candidates.push(Layout { block, size, box })
    if candidates.size == wrappings_compared { break }
  }

  candidates.min_by(
    layout => F64(busy.total(layout.box)) / F64(layout.box.width * layout.box.height)
  )
}
