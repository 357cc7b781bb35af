// Binary PPM: "P6", the width, the height and the largest level in decimal, and then raw pixels.
import /src/color { rgb_at }
import /src/grid { Grid, Length, Picture }
import ./unreadable { Unreadable }

pub const signature = "P6"

const blanks = ascii_set_where(c => c is ' ' | 9..=13)
const line_ends = ascii_set("\r\n")
const digits = ascii_set("0123456789")

pub fn decode(file: [u8]) -> Picture fails Unreadable {
  if not file.starts_with(signature) { fail :unknown_format }
  var at = signature.size
  width = read_number(file, edit at)
  height = read_number(file, edit at)
  if read_number(file, edit at) != 255 { fail :unsupported("a largest level other than 255") }
  if not blanks.has(file.get(at) else fail :truncated) { fail :damaged("header") }

  bytes = file[at + 1..]
  if bytes.size / 3 < width * height { fail :truncated }

  // Only one blank ends the header, so if its lines end in CR LF, the LF shifts every color. But an
  // LF can also be the first pixel's red, and then no byte is left over.
  if file[at..].starts_with("\r\n") and bytes.size > 3 * width * height {
    fail :damaged("header, which ends in CR LF")
  }

  Grid.filled_by(width, height, (x, y) => rgb_at(bytes, 3 * (y * width + x)))
}

// Reads a positive number, after any blanks and comments.
fn read_number(file: [u8], edit at: Int) -> Length fails Unreadable {
  loop {
    at = file.skip(at, blanks)
    if (file.get(at) else fail :truncated) != '#' { break }
    at += file[at..].find_in_or_end(line_ends)
  }

  start = replace(edit at, file.skip(at, digits))
  number = file[start..at].to_int() else fail :damaged("header")
  if number == 0 { fail :damaged("header") }
  Length.of(number) else fail :damaged("header")
}

pub fn encode(picture: Picture) -> List<u8> {
  var file = "{signature}\n{picture.width} {picture.height}\n255\n".into_bytes()
  for row in picture.rows {
    for pixel in row { file.extend([pixel.red, pixel.green, pixel.blue]) }
  }

  file
}
