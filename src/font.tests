test "it has what a notice is likely to need" {
  for code in 32..127 { expect glyph(Char(u8(code))) is not none }
  for character in "£€–—‘’“”…•†éñßŵŁș".chars { expect glyph(character) is not none }
  expect glyph('祝') is none
}

test "every run is inside its glyph, and only spaces are blank" {
  for character, shape in glyphs {
    var ink = 0
    for run in runs_of(character) else panic("it's in the font") {
      expect run.right() <= shape.width and run.bottom() <= shape.height
      ink += run.width * run.height
    }

    expect (ink == 0) == shape.is_blank()
    expect shape.is_blank() == (character is ' ' | '\u{a0}')
  }
}

test "a capital I is one bar" {
  expect runs_of('I') == [Rect { x: 0, y: 0, width: 38, height: 146 }]
}
