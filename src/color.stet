// sRGB colors, how they blend, and the contrast between two of them as WCAG 2 defines it.
import codec

pub data Rgb { red: u8, green: u8, blue: u8 }

pub const black = gray(0)
pub const white = gray(255)

pub fn gray(level: u8) -> Rgb { Rgb { red: level, green: level, blue: level } }

pub fn rgb_at(bytes: [u8], at: Int) -> Rgb {
  Rgb { red: bytes[at], green: bytes[at + 1], blue: bytes[at + 2] }
}

pub Rgb is Shown {
  fn text(self) -> Text { "#{codec.hex([@red, @green, @blue])}" }
}

pub Rgb is FromText {
  misfit = "must be white, black or six hex digits, such as ffe9a8"

  fn read(text: Str) -> Rgb? {
    if text == "white" { return white }
    if text == "black" { return black }
    [red, green, blue] = codec.from_hex(text.trim_prefix("#")) else return none
    Rgb { red, green, blue }
  }
}

// Lays `over` on `under`, with an opacity from 0 (invisible) to 255 (solid).
pub fn mix(under: Rgb, over: Rgb, opacity: u8) -> Rgb {
  claim if opacity == 0 or over == under { result == under }
  claim if opacity == 255 { result == over }
  claim is_nearest_blend(result.red, under.red, over.red, opacity)
  claim is_nearest_blend(result.green, under.green, over.green, opacity)
  claim is_nearest_blend(result.blue, under.blue, over.blue, opacity)

  Rgb {
    red: mix_channel(under.red, over.red, opacity),
    green: mix_channel(under.green, over.green, opacity),
    blue: mix_channel(under.blue, over.blue, opacity),
  }
}

spec fn is_nearest_blend(level: Int, under: Int, over: Int, opacity: Int) -> Bool {
  -255 < 2 * (255 * (level - under) - (over - under) * opacity) < 255
}

fn mix_channel(under: u8, over: u8, opacity: u8) -> u8 {
  u8((Int(under) * (255 - Int(opacity)) + Int(over) * opacity + 127) / 255)
}

// Light is counted in whole units, so that comparing two contrasts involves no rounding.
const full_channel = 100_000_000_000
const full_luminance = 10_000 * full_channel
const flare = full_luminance / 20  // The 0.05 that WCAG adds to both luminances.

type Light = Int where 0 <= it <= full_channel
type Luminance = Int where 0 <= it <= full_luminance

const light_of_level: [Light; 256] = light_table()

fn light_table() -> [Light; 256] {
  var lights: [Light; 256] = [0; 256]
  for level in 0..256 {
    encoded = F64(level) / 255.0
    linear = if encoded <= 0.04045 { encoded / 12.92 } else { ((encoded + 0.055) / 1.055).pow(2.4) }
    lights[level] = (linear * F64(full_channel)).round().to_int() else panic("light is finite")
  }

  lights
}

fn Rgb.luminance(self) -> Luminance {
  2126 * light_of_level[@red] + 7152 * light_of_level[@green] + 722 * light_of_level[@blue]
}

// A contrast ratio, from 1 (a color on itself) to 21 (white on black).
pub data Contrast { hundredths: Hundredths }
pub type Hundredths = Int where 100 <= it <= 2100

pub Contrast is Shown {
  fn text(self) -> Text {
    "{@hundredths / 100}.{(@hundredths % 100).zero_pad(2)}".without_trailing_zeros()
  }
}

pub Contrast is FromText {
  misfit = "must be from 1 to 21, with at most two decimals"

  fn read(text: Str) -> Contrast? {
    (whole, after_point) = text.cut('.')
    decimals = after_point else "0"
    if not 1 <= decimals.size <= 2 { return none }
    number = try "{whole}{decimals.pad_end(2, '0')}".parse_digits(10)
    Contrast { hundredths: try Hundredths.of(number) }
  }
}

// Whether the contrast between two colors is at least this one.
pub fn Contrast.is_met(self, ink: Rgb, behind: Rgb) -> Bool {
  (a, b) = (ink.luminance() + flare, behind.luminance() + flare)
  100 * max(a, b) >= @hundredths * min(a, b)
}

// Whether any color at all has this contrast with the ink.
pub fn Contrast.is_in_reach(self, ink: Rgb) -> Bool {
  claim result == any behind: Rgb { @is_met(ink, behind) }

  @is_met(ink, black) or @is_met(ink, white)
}

pub proof fn extremes_contrast_most(contrast: Contrast, ink: Rgb) {
  claim every behind: Rgb {
    if contrast.is_met(ink, behind) { contrast.is_met(ink, black) or contrast.is_met(ink, white) }
  }
}
