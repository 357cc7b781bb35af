test "each wrapping is as even as its number of lines allows" {
  expect Wording("Tea in the church hall").wrappings(9) == [
    ["Tea in the church hall"],
    ["Tea in the", "church hall"],
    ["Tea in the", "church", "hall"],
    ["Tea in", "the", "church", "hall"],
  ]
}

test "line breaks and empty lines are kept, and spare blanks are dropped" {
  expect Wording("\n Harvest \r\n\nat \t 7\n").wrappings(9) == [["Harvest", "", "at 7"]]
}

expect Wording("a b c").wrappings(1) == [["a b c"]]
expect Wording("a\nb").wrappings(1).is_empty()
expect Wording("7\u{a0}pm").wrappings(9) == [["7\u{a0}pm"]]
expect Wording("Fe\u{302}te").wrappings(9) == [["F\u{ea}te"]]
expect Wording(each("", " \n", "\u{a0}")) fails :blank
expect Wording("Party 🎉") fails :not_in_font('🎉')

type Sample = a | tea | supper | thanksgiving

test "every wrapping has all of the words, in order" (first: Sample, rest: List<Sample>) {
  text = ([first] + rest).map(word => word.name).join(" ")
  wrappings = Wording(text).wrappings(99)
  expect wrappings[0] == [text]
  for lines in wrappings { expect lines.join(" ") == text }
}
