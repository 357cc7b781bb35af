test "it has what a notice is likely to need" {
  for code in 32..127 { expect glyph(Char(u8(code))) is not none }
  for character in "£€–—‘’“”…•†éñßŵŁș".chars { expect glyph(character) is not none }
  expect glyph('祝') is none
}

test "every run is inside its glyph, and only spaces are blank" {
  for character, shape in glyphs {
    var ink = 0
    shape.each_run(run => {
      expect run.right() <= shape.width and run.bottom() <= shape.height
      ink += run.width * run.height
    })

    expect (ink == 0) == shape.is_blank()
    expect shape.is_blank() == (character is ' ' | '\u{a0}')
  }
}

test "a capital I is one bar" {
  shape = glyph('I') else panic("the font has ASCII")
  var runs = List<Rect>()
  shape.each_run(run => runs.push(run))
  expect runs == [Rect { x: 0, y: 0, width: 38, height: 146 }]
}
