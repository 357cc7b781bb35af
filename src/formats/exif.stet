// A camera stores pixels as its sensor saw them, with an Exif tag that says which way is up.
import cursor
import /src/grid { Grid, Picture }

const orientation_tag = 0x112

// The cases are in the order of the tag's values, from 1. The flips are along the stored axes.
table Orientation | swaps_axes: Bool | flips_x: Bool | flips_y: Bool {
  as_stored       | false            | false         | false
  mirror          | false            | true          | false
  turn_half       | false            | true          | true
  flip            | false            | false         | true
  transpose       | true             | false         | false
  turn_right      | true             | false         | true
  transverse      | true             | true          | true
  turn_left       | true             | true          | false
}

// Returns the picture as a viewer shows it. Like viewers, this ignores Exif data that's damaged.
pub fn upright(take stored: Picture, exif: [u8]) -> Picture {
  turn = (read_orientation(exif) catch cursor.Error(_) { none }) else :as_stored
  if turn is :as_stored { return stored }
  (width, height) = (stored.width, stored.height)
  (new_width, new_height) = if turn.swaps_axes { (height, width) } else { (width, height) }
  Grid.filled_by(new_width, new_height, (new_x, new_y) => {
    (x, y) = if turn.swaps_axes { (new_y, new_x) } else { (new_x, new_y) }
    stored.at(
      if turn.flips_x { width - 1 - x } else { x },
      if turn.flips_y { height - 1 - y } else { y },
    )
  })
}

fn read_orientation(exif: [u8]) -> Orientation? {
  order: cursor.ByteOrder = if exif.starts_with("II") { :little } else { :big }
  var input = cursor.new(exif)
  _ = input.bytes(4)
  directory_at = input.u32(order)
  input = cursor.new(try exif.slice(directory_at, exif.size))
  for _ in 0..input.u16(order) {
    var entry = cursor.new(input.bytes(12))
    if entry.u16(order) == orientation_tag {
      _ = entry.bytes(6)  // These are the value's type and count.
      return Orientation.all.get(Int(entry.u16(order)) - 1)
    }
  }

  none
}
