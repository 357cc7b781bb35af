import unicode

fn sketch(mask: Mask) -> List<Text> { mask.rows.map(row => row.map(shade_of).join("")) }

table shade_of(coverage: u8) -> Text {
  0    => " "
  255  => "#"
  else => "."
}

test "small letters keep their shapes" {
  expect sketch(Block(["Hi!"]).mask(12))[4..14] == [
    "    ...  ... .##. ...    ",
    "    ##.  .## .... .##    ",
    "    ##.  .## .... .##    ",
    "    ##....## .##. .##    ",
    "    ######## .##. .##    ",
    "    ##....## .##. .#.    ",
    "    ##.  .## .##.  ..    ",
    "    ##.  .## .##. .##    ",
    "    ##.  .## .##. .##    ",
    "    ...  ... .... ...    ",
  ]
}

test "a stroke that straddles two rows is solid along the better covered one" {
  block = Block(["St_"])
  expect sketch(block.scaled(14))[16..18].map(row => row.trim()) == ["........", "........"]
  expect sketch(block.mask(14))[16..18].map(row => row.trim()) == ["........", ".######."]
}

test "at the font's own size, the mask is the bitmap" {
  mask = Block(["I"]).mask(em)
  expect mask == Grid.filled_by(38 + 2 * 66, 146 + 2 * 66, (x, y) => {
    if 66 <= x < 66 + 38 and 66 <= y < 66 + 146 { u8(255) } else { 0 }
  })
}

test "a short line is centered below a long one" {
  mask = Block(["III", "I"]).mask(em)
  last_row = mask.rows[mask.height - padding(em) - 1]
  expect last_row.has(255) and last_row == last_row.reversed()
}

// The block's left edge is moved so that the letter falls at each position within a pixel.
test "scaling alone gives every letter and digit a solid pixel at the least size" {
  for code in 0..0x21c {
    character = Char.of(u32(code)) else panic("it's below the surrogates")
    if 0x180 <= code < 0x218 { continue }  // The font has none of these.
    if not unicode.is_letter(character) and not character.is_digit() { continue }
    block = Block(["{character}"])
    for shift in 0..=em / min_size {
      mask = Block { ..block, left: block.left - shift }.scaled(min_size)
      expect (character, mask.rows.flatten().has(255)) == (character, true)
    }
  }
}

test "spaces around the ink don't widen the box" {
  expect Block(["\u{a0}I\u{a0}"]).mask(em) == Block(["I"]).mask(em)
}

// Below this size, the thinnest marks, such as _ and a lone accent, may cover no pixel well enough.
type SturdySize = FontSize where 17 <= it <= 60
type Dots = Int where 0 <= it <= 20

test "from size 17, scaling alone gives a mark a solid pixel" (
  size: SturdySize,
  across: Dots,
  down: Dots,
) {
  for character in "_¯¸´¨`'|¦.,-–—…·".chars {
    block = Block(["{character}"])
    mask = Block { ..block, left: block.left - across, top: block.top - down }.scaled(size)
    expect (character, mask.rows.flatten().has(255)) == (character, true)
  }
}

// Erases the ink at x and y, and all the ink that's joined to it.
fn erase_mark(edit mask: Mask, x: Int, y: Int) {
  if mask.at(x, y) == 0 { return }
  mask.set(x, y, 0)
  for near in 0..9 { erase_mark(edit mask, x + near % 3 - 1, y + near / 3 - 1) }
}

type SmallSize = FontSize where it <= 20

test "every separate dot, stroke and accent in the font has a solid pixel" (
  size: SmallSize,
  across: Dots,
  down: Dots,
) {
  for code in 0..=0x20ac {
    character = Char.of(u32(code)) else panic("it's below the surrogates")
    if font.glyph(character) is none or character.is_space() or code == 0xa0 { continue }
    block = Block(["{character}"])
    var mask = Block { ..block, left: block.left - across, top: block.top - down }.mask(size)
    for y in 0..mask.height {
      for x in 0..mask.width {
        if mask.at(x, y) == 255 { erase_mark(edit mask, x, y) }
      }
    }

    expect (character, mask.rows.flatten().max()) == (character, 0)
  }
}

type ModestSize = FontSize where it <= 60

test "no ink falls in the padding" (size: ModestSize) {
  mask = Block(["jÅf", "", "_gď"]).mask(size)
  clear = padding(size)
  for y, row in mask.rows {
    for x, covered in row {
      if covered > 0 {
        expect clear <= x < mask.width - clear and clear <= y < mask.height - clear
      }
    }
  }
}
