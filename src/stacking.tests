fn bar(fixed_size: FontSize?) -> DetailBlock { DetailBlock { block: Block(["I"]), fixed_size } }

test "details are half the title's size, but at least 12, unless theirs is fixed" {
  (title_size, size) = each((18, 12), (25, 12), (26, 13), (31, 15), (300, 150))
  expect bar(none).size_under(title_size) == size
  expect bar(12).size_under(title_size) == 12
}

expect least_size(none) == 12
expect least_title_size(none) == 18
expect least_title_size(12) == 18
expect least_title_size(17) == 26
expect least_title_size((1 << 31) - 1) == (3 << 30) - 1

// A capital I has 38 by 146 dots of ink, and at size 200 a dot is a pixel.
test "the box has half the title's size between the parts, and a third around them" {
  expect extent(Block(["I"]), none, 200) == (38 + 2 * 66, 146 + 2 * 66)
  expect extent(Block(["I"]), bar(none), 200) == (38 + 2 * 66, 146 + 100 + 73 + 2 * 66)
}

test "details that are wider than the title widen the box, by whole pixels" {
  // Four of them have 260 by 146 dots, which take 44.2 by 24.8 pixels.
  details = DetailBlock { block: Block(["IIII"]), fixed_size: 34 }
  expect extent(Block(["I"]), details, 200) == (45 + 2 * 66, 146 + 100 + 25 + 2 * 66)
}
