// Finds mistakes in a command line that std/cli accepts, but that would garble the wording. They
// depend on the arguments' order and spelling, which the parsed options don't keep.
import unicode
import ./formats/picture_file { Lossless }
import ./wording

// The options that are looked for by name. `Options` takes their spellings from here.
pub data Spelling { short: Str, long: Str }

pub const detail_option = Spelling { short: "-d", long: "--detail" }
pub const out_option = Spelling { short: "-o", long: "--out" }

// A slip that misleads the parser is reported in place of the parser's own error. For instance, if
// the only LINE is taken for a detail, that error would be that there's no LINE.
pub table Slip | message: LogLine | misleads_parser: Bool = false {
  joined_detail
    | "-d can't be joined to its value: write --detail=TEXT, or if that's a LINE, put -- before it"
    | true
  joined_out
    | "a value that's joined to -o must end in .png or .ppm. If that's a LINE, put -- before it"
  bare_area
    | "a LINE looks like an area: each area needs its own --keep, or if it's words, put -- before it"
  split_title  | "a detail is between two LINEs, and each detail needs its own --detail"
}

// Returns just one slip, so any that misleads the parser has to be looked for first.
pub fn find(texts: [Str]) -> Slip? {
  arguments = classify(texts)
  if joined_values(arguments, detail_option).size > 0 { return :joined_detail }

  // Only the last --out is used, so nothing else would notice a LINE such as "-open day".
  if joined_values(arguments, out_option).any(name => Lossless.for_name(name) is none) {
    return :joined_out
  }

  if arguments.any(argument => argument is :line(text) and is_area(text)) { return :bare_area }
  first = try arguments.find_where(argument => argument is :line(_))
  last = try arguments.find_last_where(argument => argument is :line(_))
  if arguments[first..last].any(argument => argument is :option(text) and is_detail(text)) {
    return :split_title
  }

  none
}

type Argument = option(Str) | value | photo | line(Str)

// Says what each argument is, as far as any --. Every option but --help takes one value.
fn classify(texts: [Str]) -> List<Argument> {
  var arguments = List<Argument>(), has_photo = false
  for text in texts {
    if text == "--" { break }
    if arguments.last() is some(:option(name)) and not has_value(name) {
      arguments.push(:value)
    } else if is_option(text) {
      arguments.push(:option(text))
    } else {
      arguments.push(if has_photo { :line(text) } else { :photo })
      has_photo = true
    }
  }

  arguments
}

// Others that start with a dash, such as "-5" and "- tea", are operands.
fn is_option(text: Str) -> Bool {
  text.starts_with("-") and text.get(1) is some(next) and (next == '-' or next.is_letter())
}

fn has_value(option: Str) -> Bool {
  if option.starts_with("--") { option.has('=') } else { option.size > 2 }
}

fn joined_values(arguments: [Argument], spelling: Spelling) -> List<Str> {
  arguments.filter_map(argument => {
    :option(text) = argument else return none
    if has_value(text) { text.strip_prefix(spelling.short) } else { none }
  })
}

fn is_detail(option: Str) -> Bool {
  option == detail_option.short or option.cut('=').0 == detail_option.long
}

// This isn't Rect.read, which also takes spaces after the commas, and limits the numbers.
fn is_area(line: Str) -> Bool {
  visible = wording.as_typed(line)
  numbers = unicode.trim(visible).split(',').list()
  numbers.size == 4
    and numbers.all(number => number.size > 0 and number.bytes.all(c => c.is_digit()))
}
