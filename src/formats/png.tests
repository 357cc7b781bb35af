import /src/samples { Side, noise }

const files = embed "../../test/png/"

fn file_named(wanted: Str) -> List<u8> {
  (files.first_where(((name, _)) => name == "{wanted}.png") else panic("no such sample")).1
}

fn sample(x: Int, y: Int, channel: Int) -> u8 {
  u8.wrap(x * x * 7 + y * 29 + x * y * 13 + channel * 83)
}

test "a picture reads back as it was written" (width: Side, height: Side, seed: u8, high: u8) {
  picture = noise(width, height, seed, high: high)
  expect decode(encode(picture)) == picture
}

test "libpng's color pictures" {
  expect decode(file_named(each("rgb-paeth", "rgb-interlaced-average", "rgb-alpha-left")))
    == Grid.filled_by(11, 9, (x, y) => rgb_at(List.filled_by(3, c => sample(x, y, c)), 0))
}

test "libpng's gray pictures" {
  (name, levels) =
    each(("gray-alpha-above", 256), ("gray-8", 256), ("gray-2", 4), ("gray-1-interlaced", 2))
  expect decode(file_named(name))
    == Grid.filled_by(11, 9, (x, y) => gray(u8(Int(sample(x, y, 0)) % levels * 255 / (levels - 1))))
}

test "libpng's picture with a palette" {
  expect decode(file_named("indexed-4")) == Grid.filled_by(11, 9, (x, y) => {
    index = sample(x, y, 0) % 16
    Rgb { red: index, green: 2 * index, blue: 3 * index }
  })
}

test "pictures that a banner couldn't keep its promises on are refused" {
  expect decode(
    file_named(each("rgb-16", "clear-alpha", "clear-rgb", "clear-gray", "clear-indexed"))
  ) fails :unsupported(_)
}

test "an Exif chunk turns the picture" {
  picture = noise(3, 1, 0)
  var file = encode(picture)
  end = file.split_off(file.size - 12)
  tags: List<u8> = ['M', 'M', 0, 42, 0, 0, 0, 8, 0, 1, 1, 0x12, 0, 3, 0, 0, 0, 1, 0, 3, 0, 0]
  put_chunk(edit file, "eXIf", tags)
  expect decode(file + end).rows == [picture.rows[0].reversed()]
}

test "a file that's cut short anywhere is refused" {
  file = file_named("indexed-4")
  for size in signature.size..file.size { expect decode(file[..size]) fails :truncated }
}

test "a damaged byte is noticed" {
  file = file_named("indexed-4")
  for at in signature.size..file.size {
    var damaged = copy file
    damaged[at] ^= 1
    expect decode(damaged) fails _
  }
}

// Random damage never gets past the checksums, so this builds a file in which they're right.
fn file_of(width: u32, height: u32, fields: [u8], rows: [u8]) -> List<u8> {
  var file = signature.list()
  put_chunk(edit file, "IHDR", concat([width.be_bytes(), height.be_bytes(), fields]))
  put_chunk(edit file, "IDAT", zlib.compress(rows))
  put_chunk(edit file, "IEND", [])
  file
}

test "no header makes the reader panic" {
  for depth in 0..=17 {
    for code in 0..=7 {
      for size in 0..=10 {
        file = file_of(2, 1, [u8(depth), u8(code), 0, 0, u8(size % 2)], List.filled(size, 4))
        expect (decode(file) catch _ { continue }).width == 2
      }
    }
  }
}

// Puts a chunk just before a file's end.
fn with_chunk(take file: List<u8>, name: [u8], body: [u8]) -> List<u8> {
  end = file.split_off(file.size - 12)
  put_chunk(edit file, name, body)
  file + end
}

test "a color is only clear if all three of its channels match" {
  file = file_of(1, 1, [8, 2, 0, 0, 0], [0, 1, 2, 3])
  var clear: List<u8> = [0, 1, 0, 2, 0, 3]
  expect decode(with_chunk(file, "tRNS", clear)) fails :unsupported(_)
  clear[each(1, 3, 5)] = 9
  expect decode(with_chunk(file, "tRNS", clear)) == decode(file)
}

expect decode(file_of(1, 1, [8, 4, 0, 0, 0], [0, 9, 254])) fails :unsupported("transparent pixels")
expect decode(file_of(0x7fff_ffff, each(1, 0x7fff_ffff), [8, 6, 0, 0, 0], [0])) fails :damaged(_)
expect decode(file_of(1, 1, [8, 0, 0, 0, 0], [5, 0])) fails :damaged("row filter")
expect decode(file_of(1, 1, [8, 0, 0, 0, 1], [0, 9])).rows == [[gray(9)]]
