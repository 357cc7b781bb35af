import /src/color { gray }

fn letters() -> Picture {
  Grid.of_rows(3, ["abc", "def"].map(row => row.bytes.map(gray)))
}

fn shown(exif: [u8]) -> Text {
  upright(letters(), exif).rows.map(row => row.map(pixel => pixel.red).utf8_lossy()).join("/")
}

fn big_endian(value: u8) -> List<u8> {
  ['M', 'M', 0, 42, 0, 0, 0, 8, 0, 1, 1, 0x12, 0, 3, 0, 0, 0, 1, 0, value, 0, 0]
}

test "all eight orientations" {
  expect List.filled_by(8, n => shown(big_endian(u8(n + 1))))
    == ["abc/def", "cba/fed", "fed/cba", "def/abc", "ad/be/cf", "da/eb/fc", "fc/eb/da", "cf/be/ad"]
}

test "the tag is found after another, in little-endian data" {
  header: List<u8> = ['I', 'I', 42, 0, 8, 0, 0, 0, 2, 0]
  expect shown(header + List.filled(12, u8(1)) + [0x12, 1, 3, 0, 1, 0, 0, 0, 6, 0, 0, 0])
    == "da/eb/fc"
}

expect shown(big_endian(each(0, 9))) == "abc/def"
expect shown(big_endian(6)[..each(0..22)]) == "abc/def"
