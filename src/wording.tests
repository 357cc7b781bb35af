test "each wrapping is as even as its number of lines allows" {
  expect Wording("Tea in the church hall").wrappings(9) == [
    ["Tea in the church hall"],
    ["Tea in the", "church hall"],
    ["Tea in the", "church", "hall"],
    ["Tea in", "the", "church", "hall"],
  ]
}

test "line breaks and empty lines are kept, and spare blanks are dropped" {
  expect Wording("\n Harvest \r\n\nat \t 7\n").wrappings(9) == [["Harvest", "", "at 7"]]
}

expect Wording("a b c").wrappings(1) == [["a b c"]]
expect Wording("a\nb").wrappings(1).is_empty()
expect Wording("7\u{a0}pm").wrappings(9) == [["7\u{a0}pm"]]
expect Wording("Fe\u{302}te").wrappings(9) == [["F\u{ea}te"]]
expect Wording(each("", " \n", "\u{a0}")) fails :blank(:title)
expect Wording("Party time🎉 at 7") fails :not_in_font('🎉', "time🎉")

test "only the four unseen characters are changed" {
  var changed = List<Int>()
  for code in 0..=0xffff {
    character = Char.of(u32(code)) else continue
    if as_typed("{character}") != "{character}" { changed.push(code) }
  }

  expect changed == [0xad, 0x200b, 0x202f, 0xfeff]
}

expect Wording("a\nb c\nd").wrappings(9) == [["a", "b c", "d"], ["a", "b", "c", "d"]]

// A capital I has 38 dots of ink, and advances by 74.
expect width_of("II") == 2 * 74

type Sample = a | tea | supper | thanksgiving

test "every wrapping has all of the words, in order" (first: Sample, rest: List<Sample>) {
  text = ([first] + rest).map(word => word.name).join(" ")
  wrappings = Wording(text).wrappings(99)
  expect wrappings[0] == [text]
  for lines in wrappings { expect lines.join(" ") == text }
}

fn widest(lines: [Text]) -> Int { lines.map(width_of).max() else 0 }

// The bits of `breaks` say which of the spaces become line breaks.
fn broken(words: [Text], breaks: Int) -> List<Text> {
  var lines: List<Text> = [words[0]]
  for at, word in words[1..] {
    if (breaks >> at) & 1 == 1 { lines.push(word) } else { lines[lines.size - 1] += " {word}" }
  }

  lines
}

test "no other line breaks are narrower, unless they take more lines" (samples: [Sample; 6]) {
  words: List<Text> = samples.map(word => word.name)
  wrappings = Wording(words.join(" ")).wrappings(6)
  for breaks in 0..1 << 5 {
    other = broken(words, breaks)
    expect wrappings.any(lines => lines.size <= other.size and widest(lines) <= widest(other))
  }

  for at in 1..wrappings.size {
    expect wrappings[at].size > wrappings[at - 1].size
      and widest(wrappings[at]) < widest(wrappings[at - 1])
  }
}
