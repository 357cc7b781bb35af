// WCAG 2's formula, in floats, as it's published.
fn plain_luminance(color: Rgb) -> F64 {
  [red, green, blue] = [color.red, color.green, color.blue].map(level => {
    c = F64(level) / 255.0
    if c <= 0.04045 { c / 12.92 } else { ((c + 0.055) / 1.055).pow(2.4) }
  }) else panic("there are three channels")

  0.2126 * red + 0.7152 * green + 0.0722 * blue
}

test "contrast agrees with the published formula" (ink: Rgb, behind: Rgb) {
  (a, b) = (plain_luminance(ink) + 0.05, plain_luminance(behind) + 0.05)
  reached = (100.0 * max(a, b) / min(a, b) + 1e-9).floor().to_int() else panic("it's finite")
  expect Contrast { hundredths: reached }.is_met(ink, behind)
  if reached < 2100 {
    expect not Contrast { hundredths: reached + 1 }.is_met(ink, behind)
  }
}

test "the well-known grays that just pass 4.5" {
  usual = Contrast { hundredths: 450 }
  expect usual.is_met(white, gray(0x76)) and not usual.is_met(white, gray(0x77))
  expect usual.is_met(black, gray(0x75)) and not usual.is_met(black, gray(0x74))
}

expect Contrast { hundredths: 2100 }.is_met(white, black)
expect mix(gray(200), black, 51) == gray(160)

test "colors and contrasts read back as they print" (color: Rgb, contrast: Contrast) {
  expect Rgb.read("{color}") == color
  expect Contrast.read("{contrast}") == contrast
}

expect Rgb.read("white") == gray(255) and Rgb.read("black") == gray(0)
expect Rgb.read("FFe9a8") == Rgb { red: 255, green: 0xe9, blue: 0xa8 }
expect Contrast.read("4.5") == Contrast { hundredths: 450 }

test "other text is refused" {
  expect Rgb.read(each("", "fff", "ffffffff", "pink")) is none
  expect Contrast.read(each("", "0.99", "21.01", "4.", ".5", "4.501", "-3", "1e1", "nan")) is none
}
