import /src/color { Rgb }
import /src/samples { Side, noise }

test "a picture reads back as it was written" (width: Side, height: Side, seed: u8) {
  picture = noise(width, height, seed)
  expect decode(encode(picture)) == picture
}

test "a header may have comments, and pixels may look like blanks" {
  picture = decode("P6 # by hand\n1\t1\n#\n255\n\n #")
  expect picture.rows == [[Rgb { red: '\n', green: ' ', blue: '#' }]]
}

test "a file that's cut short anywhere is refused" {
  file = encode(noise(2, 2, 0))
  expect decode(file[..each(0..file.size)]) fails _
}

expect decode("P6 2000000000 2000000000 255 abc") fails :truncated
expect decode("P6 0 1 255 abc") fails :damaged(_)
expect decode("P6 1 1 65535 abcdef") fails :unsupported(_)
expect decode("P6 1 1 254 abc") fails :unsupported(_)

table LineEnd | text: Str {
  lf          | "\n"
  cr          | "\r"
  cr_lf       | "\r\n"
  space       | " "
  tab         | "\t"
}

table Trailer | text: Str {
  nothing     | ""
  lf          | "\n"
  cr_lf       | "\r\n"
  picture     | "P6 1 1 255 abc"
}

test "whatever ends its lines or follows its pixels, a file gives its own colors or is refused" (
  width: Side,
  height: Side,
  seed: u8,
) {
  (end, trailer) = (each(LineEnd.all), each(Trailer.all))
  var picture = noise(width, height, seed)
  red = each(picture.at(0, 0).red, '\n', '\r')
  picture.set(0, 0, Rgb { ..picture.at(0, 0), red })
  pixels = picture.rows.flatten().flat_map(pixel => [pixel.red, pixel.green, pixel.blue])
  file = concat(["P6{end.text}{width} {height}{end.text}255{end.text}", pixels, trailer.text])

  // A CR and then a red of 10 look like CR LF, unless the file's size shows that they aren't.
  if end is :cr_lf or (end is :cr and red == '\n' and trailer is not :nothing) {
    expect decode(file) fails :damaged(_)
  } else {
    expect decode(file) == picture
  }
}

expect decode("P6\r\n1 1\r\n255\r\nab").rows == [[Rgb { red: '\n', green: 'a', blue: 'b' }]]
expect decode("P6\r\n1 1\r\n255\r\na") fails :truncated
