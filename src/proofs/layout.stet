// The lemmas behind the claims in layout.stet.
part of layout

// A layout that's as calm for its area as a second one beats all that the second does.
proof fn calmer_still(first: Layout, second: Layout, block: Block, busy: SummedArea, room: Room) {
  require first.size == second.size, second.box.width > 0, second.box.height > 0
  require second.is_as_calm_as(block, busy, room)
  require busy.sum_in(first.box) * (second.box.width * second.box.height)
    <= busy.sum_in(second.box) * (first.box.width * first.box.height)
  claim first.is_as_calm_as(block, busy, room)

  prove every other: Rect {
    if can_go_in(block, first.size, other, room) {
      busy.sum_in(first.box) * (other.width * other.height)
        <= busy.sum_in(other) * (first.box.width * first.box.height)
    }
  } by {
    ratios_chain(
      busy.sum_in(first.box),
      first.box.width * first.box.height,
      busy.sum_in(second.box),
      second.box.width * second.box.height,
      busy.sum_in(other),
      other.width * other.height,
    )
  }
}

// If a/b <= c/d and c/d <= e/f, then a/b <= e/f.
proof fn ratios_chain(a: Int, b: Int, c: Int, d: Int, e: Int, f: Int) {
  require b >= 0, d > 0, f >= 0, a * d <= c * b, c * f <= e * d
  claim a * f <= e * b
}

proof fn no_room_when_larger(blocks: [Block], size: FontSize, room: Room) {
  require none_has_room(blocks, size, room)
  claim every larger: FontSize {
    if larger >= size { none_has_room(blocks, larger, room) }
  }

  prove every larger: FontSize {
    if larger >= size { none_has_room(blocks, larger, room) }
  } by {
    prove every block in blocks { not has_room(block, larger, room) } by {
      prove every box: Rect { not can_go_in(block, larger, box, room) } by {
        if can_go_in(block, larger, box, room) { shrinks_in_place(block, size, larger, box, room) }
      }
    }
  }
}

// A smaller block can go at the top left of a larger one's box.
proof fn shrinks_in_place(block: Block, size: FontSize, larger: FontSize, box: Rect, room: Room) {
  require size <= larger, can_go_in(block, larger, box, room)
  claim has_room(block, size, room)

  lettering.grows_with_size(block, size, larger)
  prove can_go_in(
    block,
    size,
    Rect { ..box, width: block.width_at(size), height: block.height_at(size) },
    room,
  )
}

// A pixel that's left partly covered has a better covered neighbor, which is drawn no fainter.
pub proof fn drawn_marks_are_solid(layout: Layout, stencil: Stencil) {
  require layout.is_drawn_in(stencil)
  claim has_no_faint_mark(stencil)
}
