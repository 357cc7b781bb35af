import /src/color { Rgb }
import /src/samples { Side, noise }

test "a picture reads back as it was written" (width: Side, height: Side, seed: u8) {
  picture = noise(width, height, seed)
  expect decode(encode(picture)) == picture
}

test "a header may have comments, and pixels may look like blanks" {
  picture = decode("P6 # by hand\n1\t1\n#\n255\n\n #")
  expect picture.rows == [[Rgb { red: '\n', green: ' ', blue: '#' }]]
}

test "a file that's cut short anywhere is refused" {
  file = encode(noise(2, 2, 0))
  expect decode(file[..each(0..file.size)]) fails _
}

expect decode("P6 2000000000 2000000000 255 abc") fails :truncated
expect decode("P6 0 1 255 abc") fails :damaged(_)
expect decode("P6 1 1 65535 abcdef") fails :unsupported(_)
expect decode("P6 1 1 254 abc") fails :unsupported(_)
