test "it has what a notice is likely to need" {
  for code in 32..127 { expect glyph(Char(u8(code))) is not none }
  for character in "£€–—‘’“”…•†éñßŵŁș".chars { expect glyph(character) is not none }
  expect glyph('祝') is none
}

test "every run is inside its glyph, and only spaces are blank" {
  for character, shape in glyphs {
    var ink = 0
    for run in runs_of(character) else panic("it's in the font") {
      expect run.right() <= shape.width and run.bottom() <= shape.height
      ink += run.width * run.height
    }

    expect (ink == 0) == shape.is_blank()
    expect shape.is_blank() == (character is ' ' | '\u{a0}')
  }
}

test "a capital I is one bar" {
  expect runs_of('I') == [Rect { x: 0, y: 0, width: 38, height: 146 }]
}

// A bitmap's size is rounded outward from the outline's, so its outermost dots may be empty.
test "each glyph's ink reaches all four sides of its bitmap" {
  for character, shape in glyphs {
    if shape.is_blank() { continue }
    runs = runs_of(character) else panic("it's in the font")
    expect runs.any(run => run.x <= 1) and runs.any(run => run.right() >= shape.width - 1)
    expect runs.any(run => run.y <= 1) and runs.any(run => run.bottom() >= shape.height - 1)
  }
}

test "a symmetrical letter is in the middle of its advance" {
  shape = glyph(each('H', 'I', 'O', 'o')) else panic("the font has ASCII")
  expect (2 * shape.left + shape.width - shape.advance).abs() <= 1
}

test "no line's ink can reach the next line's" {
  inked = glyphs.values().filter(shape => not shape.is_blank())
  highest = inked.map(shape => shape.top).min() else panic("the font has ink")
  expect inked.all(shape => shape.top + shape.height <= highest + line_height)
}
