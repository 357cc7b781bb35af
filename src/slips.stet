// Finds mistakes in a command line that std/cli accepts, but that would garble the wording. They
// depend on the arguments' order and spelling, which the parsed options don't keep.
import unicode
import ./formats/picture_file { Lossless }
import ./wording

pub table Slip | message: LogLine {
  joined_detail
    | "-d can't be joined to its value: write --detail=TEXT, or if that's a LINE, put -- before it"
  joined_out
    | "a value that's joined to -o must end in .png or .ppm. If that's a LINE, put -- before it"
  bare_area
    | "a LINE looks like an area: each area needs its own --keep, or if it's words, put -- before it"
  split_title  | "a detail is between two LINEs, and each detail needs its own --detail"
}

pub fn find(arguments: [Str]) -> Slip? {
  typed = classify(arguments)
  if joined_values(typed, "-d").size > 0 { return :joined_detail }

  // Only the last --out is used, so nothing else would notice a LINE such as "-open day".
  if joined_values(typed, "-o").any(name => Lossless.for_name(name) is none) { return :joined_out }
  if typed.any(argument => argument is :line(text) and is_area(text)) { return :bare_area }
  first = try typed.find_where(argument => argument is :line(_))
  last = try typed.find_last_where(argument => argument is :line(_))
  if typed[first..last].any(argument => argument is :option(text) and is_detail(text)) {
    return :split_title
  }

  none
}

type Argument = option(Str) | value | photo | line(Str)

// Says what each argument is, as far as any --. Every option but --help takes one value.
fn classify(arguments: [Str]) -> List<Argument> {
  var typed = List<Argument>(), has_photo = false
  for text in arguments {
    if text == "--" { break }
    if typed.last() is some(:option(name)) and not has_value(name) {
      typed.push(:value)
    } else if is_option(text) {
      typed.push(:option(text))
    } else {
      typed.push(if has_photo { :line(text) } else { :photo })
      has_photo = true
    }
  }

  typed
}

// Others that start with a dash, such as "-5" and "- tea", are operands.
fn is_option(text: Str) -> Bool {
  text.starts_with("-") and text.get(1) is some(next) and (next == '-' or next.is_letter())
}

fn has_value(option: Str) -> Bool {
  if option.starts_with("--") { option.has('=') } else { option.size > 2 }
}

fn joined_values(typed: [Argument], name: Str) -> List<Str> {
  typed.filter_map(argument => {
    :option(text) = argument else return none
    if has_value(text) { text.strip_prefix(name) } else { none }
  })
}

fn is_detail(option: Str) -> Bool { option == "-d" or option.cut('=').0 == "--detail" }

// This isn't Rect.read, which also takes spaces after the commas, and limits the numbers.
fn is_area(line: Str) -> Bool {
  typed = wording.as_typed(line)
  numbers = unicode.trim(typed).split(',').list()
  numbers.size == 4
    and numbers.all(number => number.size > 0 and number.bytes.all(c => c.is_digit()))
}
