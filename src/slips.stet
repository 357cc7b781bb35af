// Finds mistakes in a command line that std/cli accepts, but that would garble the wording. They
// depend on the arguments' order, which the parsed options don't keep.
import unicode

pub table Slip | message: LogLine {
  bare_area    | "a LINE looks like an area, and each area needs its own --keep. If it's wording, put -- before it"
  split_title  | "a detail is between two LINEs, and each detail needs its own --detail"
}

pub fn find(arguments: [Str]) -> Slip? {
  typed = classify(arguments)
  if typed.any(argument => argument is :line(text) and is_area(text)) { return :bare_area }
  first = try typed.find_where(argument => argument is :line(_))
  last = try typed.find_last_where(argument => argument is :line(_))
  if typed[first..last].any(argument => argument is :option(text) and is_detail(text)) {
    return :split_title
  }

  none
}

type Argument = option(Str) | value | photo | line(Str)

// Says what each argument is, as far as any --. Every option but --help takes one value.
fn classify(arguments: [Str]) -> List<Argument> {
  var typed = List<Argument>(), has_photo = false
  for text in arguments {
    if text == "--" { break }
    if typed.last() is some(:option(name)) and not has_value(name) {
      typed.push(:value)
    } else if is_option(text) {
      typed.push(:option(text))
    } else {
      typed.push(if has_photo { :line(text) } else { :photo })
      has_photo = true
    }
  }

  typed
}

// Others that start with a dash, such as "-5" and "- tea", are operands.
fn is_option(text: Str) -> Bool {
  text.starts_with("-") and text.get(1) is some(next) and (next == '-' or next.is_letter())
}

fn has_value(option: Str) -> Bool {
  if option.starts_with("--") { option.has('=') } else { option.size > 2 }
}

fn is_detail(option: Str) -> Bool { option.starts_with("-d") or option.cut('=').0 == "--detail" }

// This isn't Rect.read, which also takes spaces after the commas, and limits the numbers.
fn is_area(line: Str) -> Bool {
  numbers = unicode.trim(line).split(',').list()
  numbers.size == 4
    and numbers.all(number => number.size > 0 and number.bytes.all(c => c.is_digit()))
}
