// The headline's words, and the ways to break them into lines. Widths are in the font's dots.
import unicode
import ./font

pub type Unprintable = blank | not_in_font(Char)

pub Unprintable is Shown {
  fn text(self) -> Text {
    match self {
      :blank => "the wording is blank"
      :not_in_font(character) => {
        "the font has no '{character}' (U+{Int(character).hex(4).upper_ascii()})"
      }
    }
  }
}

// Each paragraph starts on a new line. The font has every character.
pub type Wording { paragraphs: List<List<Word>> }
type Word { text: Text, width: Int }

const space_width = width_of(" ") catch _ { panic("the font has a space") }

pub fn Wording.new(text: Str) -> Wording fails Unprintable {
  // Some keyboards send an accent as a character of its own, but the font has whole letters.
  composed = unicode.nfc(unicode.trim(text))
  if composed.is_empty() { fail :blank }
  Wording { paragraphs: composed.lines().map(line => line.words().map(word_of)) }
}

fn word_of(text: Str) -> Word { Word { text, width: width_of(text) } }

fn width_of(text: Str) -> Int {
  var width = 0
  for character in text.chars {
    glyph = font.glyph(character) else fail Unprintable.not_in_font(character)
    width += glyph.advance
  }

  width
}

// Returns the narrowest wrapping for each number of lines up to `max_lines`, widest first. One that
// would take more lines without being narrower is left out. Words are never split.
pub fn Wording.wrappings(self, max_lines: Int) -> List<List<Text>> {
  widths = @paragraphs.flat_map(words => words.map(word => word.width))
  widest_word = widths.max() else panic("a wording isn't blank")
  var found = List<List<Text>>(), limit = widths.sum() + widths.size * space_width
  while limit >= widest_word {
    line_count = @line_count(limit)
    if line_count > max_lines { break }
    narrowest = @narrowest_limit(line_count, widest_word, limit)
    var lines = List<Text>()
    @each_line(narrowest, words => lines.push(words.map(word => word.text).join(" ")))
    found.push(lines)
    limit = narrowest - 1
  }

  found
}

// Returns the least width from `least` to `most` at which the words take at most this many lines.
fn Wording.narrowest_limit(self, line_count: Int, least: Int, most: Int) -> Int {
  var low = least, high = most
  while low < high {
    middle = (low + high) / 2
    if @line_count(middle) <= line_count { high = middle } else { low = middle + 1 }
  }

  low
}

fn Wording.line_count(self, limit: Int) -> Int {
  var count = 0
  @each_line(limit, _ => { count += 1 })
  count
}

// Fills each line with as many words as fit in `limit`.
fn Wording.each_line(self, limit: Int, visit: fn([Word])) {
  for words in @paragraphs {
    var start = 0, used = 0
    for at, word in words {
      if at > start and used + word.width > limit {
        visit(words[start..at])
        (start, used) = (at, 0)
      }

      used += word.width + space_width
    }

    visit(words[start..])
  }
}
