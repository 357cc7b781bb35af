fn sketch_around_dot(backing: Backing) -> List<Text> {
  dot = Grid.filled_by(9, 7, (x, y) => if x == 4 and y == 3 { u8(255) } else { 0 })
  backing.around(dot, 12).rows
    .map(row => row.map(cover => mark(cover.letter, cover.backing)).join(""))
}

table mark(letter: u8, backing: u8) -> Text {
  0 | 0   => " "
  0 | 255 => "o"
  0 | _   => "."
  _ | _   => "#"
}

test "an outline is round, with a soft edge" {
  expect sketch_around_dot(:outline) == [
    "         ",
    "  ..o..  ",
    "  .ooo.  ",
    "  oo#oo  ",
    "  .ooo.  ",
    "  ..o..  ",
    "         ",
  ]
}

test "a panel has rounded corners" {
  expect sketch_around_dot(:panel) == [
    "..ooooo..",
    ".ooooooo.",
    "ooooooooo",
    "oooo#oooo",
    "ooooooooo",
    ".ooooooo.",
    "..ooooo..",
  ]
}
