import ./stencil { Backing }

fn bar(fixed_size: FontSize?) -> DetailBlock { DetailBlock { block: Block(["I"]), fixed_size } }

test "details are half the title's size, but at least 12, unless theirs is fixed" {
  (title_size, size) = each((18, 12), (25, 12), (26, 13), (31, 15), (300, 150))
  expect bar(none).size_under(title_size) == size
  expect bar(12).size_under(title_size) == 12
}

expect least_size(none) == 12
expect least_title_size(none) == 18
expect least_title_size(12) == 18
expect least_title_size(17) == 26
expect least_title_size((1 << 31) - 1) == (3 << 30) - 1

// A capital I has 38 by 146 dots of ink, and at size 200 a dot is a pixel.
test "the box has half the title's size between the parts, and a third around them" {
  expect extent(Block(["I"]), none, 200) == (38 + 2 * 66, 146 + 2 * 66)
  expect extent(Block(["I"]), bar(none), 200) == (38 + 2 * 66, 146 + 100 + 73 + 2 * 66)
}

test "details that are wider than the title widen the box, by whole pixels" {
  // Four of them have 260 by 146 dots, which take 44.2 by 24.8 pixels.
  details = DetailBlock { block: Block(["IIII"]), fixed_size: 34 }
  expect extent(Block(["I"]), details, 200) == (45 + 2 * 66, 146 + 100 + 25 + 2 * 66)
}

// Returns both parts, in a box at 7,9.
fn parts(title: Block, details: DetailBlock, size: FontSize) -> (Part, Part) {
  (width, height) = extent(title, details, size)
  box = Rect { x: 7, y: 9, width, height }
  upper = title_part(title, size, box)
  (upper, details.part_under(upper, box))
}

// Returns the tightest rectangle around a part's ink, in the photo.
fn inked(part: Part) -> Rect {
  rows = part.letters().rows
  top = rows.find_where(row => row.has(255)) else panic("it has ink")
  left = rows[top].find(255) else panic("it has ink")
  Rect {
    x: part.band.x + left,
    y: part.band.y + top,
    width: rows[top].count(covered => covered > 0),
    height: rows.count(row => row.has(255)),
  }
}

test "the narrower part is centered, with the odd pixel on its right" {
  (title, details) = parts(Block(["I"]), bar(none), 200)
  expect inked(title) == Rect { x: 7 + 66, y: 9 + 66, width: 38, height: 146 }
  expect inked(details) == Rect { x: 7 + 66 + 9, y: 9 + 66 + 146 + 100, width: 19, height: 73 }
}

type TitleSize = FontSize where 18 <= it <= 90

fn total(levels: List<u8>) -> Int { levels.sum(level => Int(level)) }

// The ink, and then the outline, added up over a mask.
fn amounts(letters: Mask, size: FontSize) -> (Int, Int) {
  covers = Backing.outline.around(letters, size).rows.flatten()
  (total(covers.map(cover => cover.letter)), total(covers.map(cover => cover.backing)))
}

test "a band cuts off none of a part's ink or its outline" (size: TitleSize, is_largest: Bool) {
  (wide, narrow) = (Block(["_Éj_Éj"]), Block(["|É_"]))
  (block, other) = each((wide, narrow), (narrow, wide))
  fixed_size: FontSize? = if is_largest { size * 2 / 3 } else { none }
  (title, details) = parts(block, DetailBlock { block: other, fixed_size }, size)
  for part in [title, details] {
    expect amounts(part.letters(), part.size) == amounts(part.block.mask(part.size), part.size)
  }
}
