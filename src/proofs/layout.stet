// The lemmas behind the claims in layout.stet.
part of layout

// A layout that's as calm for its area as a second one beats all that the second does.
proof fn calmer_still(first: Layout, second: Layout, block: Block, busy: SummedArea, room: Room) {
  require first.title_size == second.title_size, first.details == second.details
  require second.box.width > 0, second.box.height > 0
  require second.is_as_calm_as(block, busy, room)
  require busy.sum_in(first.box) * (second.box.width * second.box.height)
    <= busy.sum_in(second.box) * (first.box.width * first.box.height)
  claim first.is_as_calm_as(block, busy, room)

  prove every other: Rect {
    if can_go_in(block, first.details, first.title_size, other, room) {
      busy.sum_in(first.box) * (other.width * other.height)
        <= busy.sum_in(other) * (first.box.width * first.box.height)
    }
  } by {
    ratios_chain(
      busy.sum_in(first.box),
      first.box.width * first.box.height,
      busy.sum_in(second.box),
      second.box.width * second.box.height,
      busy.sum_in(other),
      other.width * other.height,
    )
  }
}

// If a/b <= c/d and c/d <= e/f, then a/b <= e/f.
proof fn ratios_chain(a: Int, b: Int, c: Int, d: Int, e: Int, f: Int) {
  require b >= 0, d > 0, f >= 0, a * d <= c * b, c * f <= e * d
  claim a * f <= e * b
}

proof fn no_room_when_larger(wrappings: Wrappings, size: FontSize, room: Room) {
  require wrappings.have_no_room(size, room)
  claim every larger: FontSize {
    if larger >= size { wrappings.have_no_room(larger, room) }
  }

  prove every larger: FontSize {
    if larger >= size { wrappings.have_no_room(larger, room) }
  } by {
    prove every details in wrappings.details {
      none_has_room(wrappings.titles, details, larger, room)
    } by {
      prove every block in wrappings.titles { not has_room(block, details, larger, room) } by {
        prove every box: Rect { not can_go_in(block, details, larger, box, room) } by {
          if can_go_in(block, details, larger, box, room) {
            shrinks_in_place(block, details, size, larger, box, room)
          }
        }
      }
    }
  }
}

// A smaller headline can go at the top left of a larger one's box.
proof fn shrinks_in_place(
  block: Block,
  details: DetailBlock?,
  size: FontSize,
  larger: FontSize,
  box: Rect,
  room: Room,
) {
  require size <= larger, can_go_in(block, details, larger, box, room)
  claim has_room(block, details, size, room)

  stacking.grows_with_size(block, details, size, larger)
  prove can_go_in(
    block,
    details,
    size,
    Rect {
      ..box,
      width: box_width(block, details, size),
      height: box_height(block, details, size),
    },
    room,
  )
}
