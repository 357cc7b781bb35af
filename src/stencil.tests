fn sketch_around_dot(backing: Backing) -> List<Text> {
  dot = Grid.filled_by(9, 7, (x, y) => if x == 4 and y == 3 { u8(255) } else { 0 })
  backing.around(dot, 12).rows
    .map(row => row.map(cover => mark(cover.letter, cover.backing)).join(""))
}

table mark(letter: u8, backing: u8) -> Text {
  0 | 0   => " "
  0 | 255 => "o"
  0 | _   => "."
  _ | _   => "#"
}

test "an outline is round, with a soft edge" {
  expect sketch_around_dot(:outline) == [
    "         ",
    "  ..o..  ",
    "  .ooo.  ",
    "  oo#oo  ",
    "  .ooo.  ",
    "  ..o..  ",
    "         ",
  ]
}

test "a panel has rounded corners" {
  expect sketch_around_dot(:panel) == [
    "..ooooo..",
    ".ooooooo.",
    "ooooooooo",
    "oooo#oooo",
    "ooooooooo",
    ".ooooooo.",
    "..ooooo..",
  ]
}

// Returns the backing along a row that starts at an inked pixel.
fn outline_beside_dot(size: FontSize) -> List<u8> {
  dot = Grid.filled_by(40, 1, (x, _) => if x == 0 { u8(255) } else { 0 })
  Backing.outline.around(dot, size).rows[0].map(cover => cover.backing)
}

test "an outline is a twelfth of the font's size thick, and at least 2 pixels" {
  (size, thickness) = each((12, 2), (35, 2), (36, 3), (47, 3), (120, 10), (300, 25))
  expect outline_beside_dot(size)
    == List.filled_by(40, x => if x <= thickness { u8(255) } else { 0 })
}

test "a panel's corners grow with the font" {
  (size, radius) = each((12, 2), (45, 10), (90, 20))
  blank = Grid.filled_by(60, 60, (_, _) => u8(0))
  expect Backing.panel.around(blank, size).rows[0].find_where(cover => cover.backing == 255)
    == radius
}

test "a panel's bands join up into one panel" {
  cut = each(0..=30)
  whole = Backing.panel.around(Grid.filled_by(40, 30, (_, _) => u8(0)), 45)
  upper = Backing.panel.around(Grid.filled_by(40, cut, (_, _) => u8(0)), 45, below: 30 - cut)
  lower = Backing.panel.around(Grid.filled_by(40, 30 - cut, (_, _) => u8(0)), 45, above: cut)
  expect upper.rows + lower.rows == whole.rows
}

type ModestSize = FontSize where it <= 100

test "the backing is solid on and beside each letter, and the box doesn't cut an outline off" (
  size: ModestSize,
  backing: Backing,
) {
  stencil = backing.around(lettering.Block(["_Éj"]).mask(size), size)
  for y, row in stencil.rows {
    for x, cover in row {
      if cover.letter > 0 {
        expect [(x - 1, y), (x + 1, y), (x, y - 1), (x, y + 1)].all(
          ((a, b)) => stencil.at(a, b).backing == 255
        )
      }

      is_on_edge = x == 0 or y == 0 or x == stencil.width - 1 or y == stencil.height - 1
      if is_on_edge and backing is :outline { expect cover.backing == 0 }
    }
  }
}
