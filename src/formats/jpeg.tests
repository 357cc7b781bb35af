import ./ppm

const files = embed "../../test/jpeg/"

const samples: List<Text> = [
  "410", "411", "420", "422-restarts", "440", "441", "444", "extended", "gray", "rgb", "thirds",
]

fn file_named(wanted: Str) -> List<u8> {
  (files.first_where(((name, _)) => name == wanted) else panic("no such sample")).1
}

fn segment_of(marker: u8, body: [u8]) -> List<u8> {
  concat([[0xff, marker], u16(body.size + 2).be_bytes(), body])
}

const exif_name = "Exif\u{0}\u{0}"

fn orientation_segment(value: u8) -> List<u8> {
  tags: List<u8> = ['M', 'M', 0, 42, 0, 0, 0, 8, 0, 1, 1, 0x12, 0, 3, 0, 0, 0, 1, 0, value, 0, 0]
  segment_of(0xe1, concat([exif_name, tags]))
}

// The standard lets decoders round differently. A level in luma and one in chroma can add up to 3.
test "it agrees with libjpeg, apart from rounding" {
  name = each(samples)
  ours = ppm.encode(decode(file_named("{name}.jpg")))
  theirs = file_named("{name}.ppm")
  expect ours.size == theirs.size
  differences = List.filled_by(ours.size, at => (Int(ours[at]) - theirs[at]).abs())
  expect differences.all(difference => difference <= 3)
  expect differences.sum() < ours.size / 2
}

test "a progressive file has the same pixels as its baseline twin" {
  name = each(samples)
  expect decode(file_named("{name}-progressive.jpg")) == decode(file_named("{name}.jpg"))
}

test "colors follow JFIF's formula" (luma: u8, blue_chroma: u8, red_chroma: u8) {
  (base, blue, red) = (F64(luma), F64(blue_chroma) - 128.0, F64(red_chroma) - 128.0)
  color = from_luma_and_chroma(luma, blue_chroma, red_chroma)
  for (ours, exact) in [
    (color.red, base + 1.402 * red),
    (color.green, base - 0.344136 * blue - 0.714136 * red),
    (color.blue, base + 1.772 * blue),
  ] {
    expect (F64(ours) - exact.clamp(0.0, 255.0)).abs() < 0.502
  }
}

test "a restart after the last tile is ignored" {
  file = file_named("422-restarts.jpg")
  end = file.size - 2
  expect decode(concat([file[..end], [0xff, u8(each(0xd0..0xd8))], file[end..]])) == decode(file)
}

test "a component keeps the steps that it had in its first scan" {
  file = file_named("gray-progressive.jpg")
  last_scan = List
      .filled_by(file.size - 1, at => file.be16(at))
      .find_last_where(two => two == 0xffda)
    else panic("it has scans")
  segment: List<u8> = [0xff, 0xdb, 0, 67, 0]
  expect decode(concat([file[..last_scan], segment, List.filled(64, u8(1)), file[last_scan..]]))
    == decode(file)
}

test "lossless and arithmetic coding are refused" {
  expect decode([0xff, 0xd8, 0xff, each(0xc3, 0xc9, 0xca, 0xcb), 0, 2]) fails :unsupported(_)
}

test "components named R, G and B need no Adobe segment" {
  file = file_named("rgb.jpg")
  expect decode(file.replace("Adobe", "Other")) == decode(file)
}

test "a JFIF file has luma and chroma, even if an Adobe segment says otherwise" {
  segment: List<u8> = [0xff, 0xee, 0, 14, 'A', 'd', 'o', 'b', 'e', 0, 100, 0, 0, 0, 0, 0]
  file = file_named("444.jpg")
  expect decode(concat([signature, segment, file[2..]])) == decode(file)
}

test "with neither segment, numbered components are luma and chroma" {
  file = file_named("444.jpg")
  expect decode(file.replace("JFIF", "None")) == decode(file)
}

test "an Adobe segment outranks the components' names" {
  file = file_named("rgb.jpg")
  transform_at = (file.find_bytes("Adobe") else panic("libjpeg writes one")) + 11
  var transformed = copy file
  transformed[transform_at] = 1
  expect decode(transformed) != decode(file)
}

test "a photo that was taken sideways is turned upright" {
  file = file_named("420.jpg")
  turned = decode(concat([signature, orientation_segment(6), file[2..]]))
  expect turned.rows[0] == decode(file).rows.map(row => row[0]).reversed()
}

test "Exif data that runs on into a second segment still turns the photo" {
  file = file_named("420.jpg")
  rest = segment_of(0xe1, concat([exif_name, "the rest of a thumbnail"]))
  turned = decode(concat([signature, orientation_segment(6), rest, file[2..]]))
  expect (turned.width, turned.height) == (21, 37)
}

type Extra = exif(Orientation) | more_exif([u8; 4]) | xmp | comment | jfif | adobe(Bool)
type Orientation = u8 where 1 <= it <= 8

fn Extra.segment(self) -> List<u8> {
  match self {
    :exif(value) => orientation_segment(value)
    :more_exif(bytes) => segment_of(0xe1, concat([exif_name, bytes]))
    :xmp => segment_of(0xe1, "http://ns.adobe.com/xap/1.0/\u{0}")
    :comment => segment_of(0xfe, exif_name)
    :jfif => segment_of(0xe0, "JFIF\u{0}".pad_end(14, '0'))
    :adobe(is_transformed) => segment_of(0xee, concat(["Adobe", [u8(Int(is_transformed)); 7]]))
  }
}

test "the first Exif segment says which way is up, whatever follows it" (
  first: Orientation,
  extras: List<Extra>,
) {
  (start, rest) = (concat([signature, orientation_segment(first)]), file_named("420.jpg")[2..])
  expect decode(concat([start, extras.flat_map(extra => extra.segment()), rest]))
    == decode(concat([start, rest]))
}

test "as in a viewer, what follows the pixels neither turns nor recolors them" (
  extras: List<Extra>,
) {
  file = file_named(each("420.jpg", "rgb.jpg"))
  end = file.size - 2
  expect decode(concat([file[..end], extras.flat_map(extra => extra.segment()), file[end..]]))
    == decode(file)
}

data Scan { first: u8, last: u8, shift: u8, is_refining: Bool }

// Returns a progressive picture of one gray block, in which every frequency is 0.
fn file_of(scans: [Scan]) -> List<u8> {
  var codes = List.filled(18, u8(0))
  codes[1] = 1
  var file = signature.list()
  file.extend(segment_of(0xdb, List.filled(65, u8(0))))
  file.extend(segment_of(0xc2, [8, 0, 8, 0, 8, 1, 1, 0x11, 0]))
  file.extend(segment_of(0xc4, codes))
  codes[0] = 0x10
  file.extend(segment_of(0xc4, codes))
  for scan in scans {
    shifts = if scan.is_refining { 16 * (scan.shift + 1) + scan.shift } else { scan.shift }
    file.extend(segment_of(0xda, [1, 1, 0, scan.first, scan.last, shifts]))
    file.push(0)
  }

  file.extend([0xff, 0xd9])
  file
}

test "a file can't ask for pass after pass over the picture by repeating a scan" {
  scan = Scan { first: 1, last: 63, shift: 0, is_refining: true }
  expect decode(file_of([scan])).width == 8
  expect decode(file_of(List.filled(1000, scan))) fails :damaged(_)
}

type Few = u8 where it <= 5

// A frequency has 16 bits, so this also limits the passes that any file can ask for.
test "scans are accepted just if no bit of a frequency comes twice" (
  drawn: List<(Few, Few, Few, Bool)>,
) {
  var scans = List<Scan>(), sent = List<(Int, Int)>()
  for (first, more, shift, is_refining) in drawn {
    last = if first == 0 { first } else { first + more }
    scans.push(Scan { first, last, shift, is_refining })
    highest = if is_refining { Int(shift) } else { 15 }
    for frequency in Int(first)..=Int(last) {
      for bit in Int(shift)..=highest { sent.push((frequency, bit)) }
    }

    if Set.of(sent).size < sent.size {
      expect decode(file_of(scans)) fails :damaged(_)
      return
    }

    expect decode(file_of(scans)).width == 8
  }
}

test "a marker that has no length isn't taken for a segment" {
  file = file_named("420.jpg")
  marker: List<u8> = [0xff, each(0, 1)]
  expect decode(concat([signature, marker, file[2..]])) == decode(file)
}

type Filler = stray(NotMarker) | bare_marker(BareCode)
type NotMarker = u8 where it < 0xff
type BareCode = Int where 0 <= it <= 9

test "whatever starts no segment may come between any two" (fillers: List<Filler>) {
  codes: List<u8> = [0, 1, 0xd0, 0xd1, 0xd2, 0xd3, 0xd4, 0xd5, 0xd6, 0xd7]
  var padding = List<u8>()
  for filler in fillers {
    match filler {
      :stray(byte) => padding.push(byte)
      :bare_marker(which) => padding.extend([0xff, codes[which]])
    }
  }

  file = file_named("gray.jpg")
  var at = 2
  while file[at + 1] != 0xda {
    at += 2 + Int(file.be16(at + 2) else panic("a segment has a length"))
    expect decode(concat([file[..at], padding, file[at..]])) == decode(file)
  }
}

test "a file that's cut short anywhere is refused" {
  file = file_named("gray.jpg")
  for size in signature.size..file.size { expect decode(file[..size]) fails :truncated }
}

test "damage never makes the reader panic" (changes: [(u16, u8); 2]) {
  var file = file_named(each("422-restarts.jpg", "420-progressive.jpg"))
  for (at, byte) in changes { file[at % file.size] = byte }
  _ = decode(file) catch _ { return }
}

test "headers that can't be honored" {
  start: List<u8> = [0xff, 0xd8, 0xff, 0xc0, 0, 11]
  expect decode(start + [8, 255, 255, 255, 255, 1, 1, 0x11, 0]) fails :truncated
  expect decode(start + [8, 0, 1, 0, 1, 4, 1, 0x11, 0]) fails :unsupported("CMYK colors")
  expect decode(start + [12, 0, 1, 0, 1, 1, 1, 0x11, 0]) fails :unsupported(_)
  expect decode(start + [8, 0, 1, 0, 1, 1, 1, 0x01, 0]) fails :damaged("header")
  expect decode(start + [8, 0, 1, 0, 1, 1, 1, 0x11, 0, 0xff, 0xd9]) fails :damaged("scan header")
}
