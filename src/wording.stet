// The words of a title or its details, and the ways to break them into lines. Widths are in the
// font's dots.
import unicode
import ./font

pub type Role = title | details
pub type Unprintable = blank(Role) | not_in_font(character: Char, word: Text)

pub Unprintable is Shown {
  fn text(self) -> Text {
    match self {
      :blank(:title) => "the title is blank"
      :blank(:details) => "the details are blank"
      :not_in_font(character, word) => {
        code = Int(character).hex(4).upper_ascii()
        "the font has no '{character}' (U+{code}), in the word '{word}'"
      }
    }
  }
}

// Each paragraph starts on a new line. The font has every character.
pub type Wording { paragraphs: List<List<Word>> }
  claim any words in @paragraphs { words.size > 0 }

type Word { text: Text, width: Int }

const space_width = width_of(" ") catch _ { panic("the font has a space") }

pub fn Wording.new(text: Str, role: Role = :title) -> Wording fails Unprintable {
  // The paragraphs are the text's lines, with each of their words.
  claim if succeeds and unicode.nfc(unicode.trim(as_typed(text))) returns composed {
    result.paragraphs.size == composed.lines().size and every at, line in composed.lines() {
      result.paragraphs[at].map(word => word.text) == line.word_list()
    }
  }

  // Some keyboards send an accent as a character of its own, but the font has whole letters.
  composed = unicode.nfc(unicode.trim(as_typed(text)))
  paragraphs = composed.lines().map(words_of)
  if paragraphs.all(words => words.is_empty()) { fail :blank(role) }
  Wording { paragraphs }
}

// Pasted text can hold soft hyphens, byte order marks and zero-width spaces, which are dropped, and
// narrow no-break spaces, which become ordinary no-break spaces.
pub fn as_typed(text: Str) -> Text {
  text
    .replace("\u{ad}", "")
    .replace("\u{feff}", "")
    .replace("\u{200b}", "")
    .replace("\u{202f}", "\u{a0}")
}

fn words_of(line: Str) -> List<Word> {
  claim if succeeds { result.map(word => word.text) == line.word_list() }

  var words = List<Word>()
  for text in line.words() {
    invariant words.map(word => word.text) + _rest.remaining() == line.word_list()

    words.push(Word { text, width: width_of(text) })
  }

  words
}

fn width_of(text: Str) -> Int {
  var width = 0
  for character in text.chars {
    glyph = font.glyph(character) else fail Unprintable.not_in_font(character, text)
    width += glyph.advance
  }

  width
}

// Whether the lines have all of the words, in order, and each paragraph starts a line.
pub spec fn Wording.is_spelled_by(self, lines: [Text]) -> Bool { spells(lines, @paragraphs) }

spec fn spells(lines: [Text], paragraphs: [List<Word>]) -> Bool {
  last = paragraphs.last() else return lines.size == 0
  any start in 0..lines.size {
    lines[start..].join(" ") == spaced(last)
      and spells(lines[..start], paragraphs[..paragraphs.size - 1])
  }
}

spec fn spaced(words: [Word]) -> [u8] { words.map(word => word.text).join(" ") }

// Returns the narrowest wrapping for each number of lines up to `max_lines`, widest first. One that
// would take more lines without being narrower is left out. Words are never split.
pub fn Wording.wrappings(self, max_lines: Int) -> List<List<Text>> {
  claim every lines in result { @is_spelled_by(lines) }

  widths = @paragraphs.flat_map(words => words.map(word => word.width))
  widest_word = widths.max() else panic("a wording isn't blank")
  var found = List<List<Text>>(), limit = widths.sum() + widths.size * space_width
  while limit >= widest_word {
    line_count = @line_count(limit)
    if line_count > max_lines { break }
    narrowest = @narrowest_limit(line_count, widest_word, limit)
    found.push(@wrapped(narrowest))
    limit = narrowest - 1
  }

  found
}

// Returns the least width from `least` to `most` at which the words take at most this many lines.
fn Wording.narrowest_limit(self, line_count: Int, least: Int, most: Int) -> Int {
  var low = least, high = most
  while low < high {
    middle = (low + high) / 2
    if @line_count(middle) <= line_count { high = middle } else { low = middle + 1 }
  }

  low
}

fn Wording.line_count(self, limit: Int) -> Int {
  var count = 0
  for words in @paragraphs {
    var end = line_end(words, 0, limit)
    count += 1
    while end < words.size {
      end = line_end(words, end, limit)
      count += 1
    }
  }

  count
}

fn Wording.wrapped(self, limit: Int) -> List<Text> {
  claim @is_spelled_by(result)

  var lines = List<Text>()
  for words in @paragraphs {
    spec earlier = lines
    lines.append(wrap(words, limit))
    prove lines[..earlier.size] == earlier and lines[earlier.size..].join(" ") == spaced(words)
  }

  lines
}

// A paragraph with no words still takes a line.
fn wrap(words: [Word], limit: Int) -> List<Text> {
  claim result.size > 0 and result.join(" ") == spaced(words)

  var end = line_end(words, 0, limit)
  var lines: List<Text> = [line_of(words[..end])]
  while end < words.size {
    // The lines so far have just the words before `end`.
    invariant lines.size > 0 and lines.join(" ") == spaced(words[..end])

    start = end
    end = line_end(words, start, limit)
    lines.push(line_of(words[start..end]))
    proof spaced_in_two(words, start, end)
  }

  lines
}

fn line_of(words: [Word]) -> Text {
  claim result == spaced(words)

  words.map(word => word.text).join(" ")
}

// Returns where a line ends that takes as many words as fit in `limit`, and always the first.
fn line_end(words: [Word], start: Int, limit: Int) -> Int {
  require 0 <= start <= words.size
  claim min(start + 1, words.size) <= result <= words.size

  var used = 0
  for at in start..words.size {
    if at > start and used + words[at].width > limit { return at }
    used += words[at].width + space_width
  }

  words.size
}

proof fn spaced_in_two(words: [Word], middle: Int, end: Int) {
  require 0 < middle < end <= words.size
  decreases end
  claim spaced(words[..end]) == spaced(words[..middle]) + " " + spaced(words[middle..end])

  if end > middle + 1 { spaced_in_two(words, middle, end - 1) }
}
