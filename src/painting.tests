import ./color { gray }
import ./grid { Grid }

const solid = Cover { letter: 255, backing: 255 }
const usual = Contrast { hundredths: 450 }

fn column(y: Length, height: Length, ink: Rgb, contrast: Contrast) -> Drawing {
  Drawing { stencil: Grid.filled_by(1, height, (_, _) => solid), x: 0, y, ink, contrast }
}

// Returns the shade for a column of solid letter pixels over these colors.
fn shade_for(behind: [Rgb], ink: Rgb, contrast: Contrast) -> Shade? {
  photo = Grid.filled_by(1, behind.size, (_, y) => behind[y])
  lightest_shade([column(0, behind.size, ink, contrast)], photo)
}

expect shade_for([black, gray(0x76)], white, usual) == Shade { tone: :dark, opacity: 0 }
expect shade_for([black, gray(0x77)], white, usual) == Shade { tone: :dark, opacity: 2 }
expect shade_for([white, black], white, usual) == Shade { tone: :dark, opacity: 255 - 0x76 }
expect shade_for([white, black], black, usual) == Shade { tone: :pale, opacity: 0x75 }
expect shade_for([white], white, Contrast { hundredths: 2100 })?.opacity == 255
expect shade_for([white], gray(128), Contrast { hundredths: 700 }) is none

// The brightest gray that has a contrast of 3 below this ink is 65.
test "shading that rescues one pixel mustn't spoil another" {
  (ink, three) = (gray(140), Contrast { hundredths: 300 })
  expect shade_for([white], ink, three)?.opacity == 0
  expect shade_for([gray(70)], ink, three)?.opacity == 17
  expect shade_for([white, gray(70)], ink, three)?.opacity == 255 - 65
}

pub fn every_shade() -> List<Shade> {
  Tone.all.flat_map(tone => List.filled_by(256, n => Shade { tone, opacity: u8(n) }))
}

test "it agrees with trying every shade" (behind: [Rgb; 4], ink: Rgb, contrast: Contrast) {
  enough =
    every_shade().filter(shade => behind.all(pixel => contrast.is_met(ink, shade.over(pixel))))
  expect shade_for(behind, ink, contrast) == enough.min_by(shade => shade.opacity)
}

// The same for two columns of two pixels, one above the other.
fn shared_shade(behind: [Rgb; 4], inks: [Rgb; 2], contrast: Contrast) -> Shade? {
  photo = Grid.filled_by(1, 4, (_, y) => behind[y])
  lightest_shade([column(0, 2, inks[0], contrast), column(2, 2, inks[1], contrast)], photo)
}

test "a shared shade can be darker than either drawing would need alone" {
  behind = [white, white, gray(70), gray(70)]
  expect shared_shade(behind, [gray(140); 2], Contrast { hundredths: 300 })?.opacity == 255 - 65
}

test "white and black letters can only share a shade at a low contrast" {
  expect shared_shade([white; 4], [white, black], usual)?.opacity == 255 - 0x76
  expect shared_shade([white; 4], [white, black], Contrast { hundredths: 700 }) is none
}

type Modest = Int where 100 <= it <= 600

test "a shared shade agrees with trying every shade" (
  behind: [Rgb; 4],
  inks: [Rgb; 2],
  hundredths: Modest,
) {
  contrast = Contrast { hundredths }
  enough = every_shade().filter(shade => {
    [0, 1, 2, 3].all(y => contrast.is_met(inks[y / 2], shade.over(behind[y])))
  })

  expect shared_shade(behind, inks, contrast) == enough.min_by(shade => shade.opacity)
}

// A letter's edge, from its middle outward, one pixel in from the photo's corner.
fn edge() -> Drawing {
  covers = [(255, 255), (128, 255), (0, 255), (0, 128), (0, 0)].map(((letter, backing)) => {
    Cover { letter: u8(letter), backing: u8(backing) }
  })

  Drawing { stencil: Grid.of_rows(5, [covers]), x: 1, y: 1, ink: white, contrast: usual }
}

test "only solid pixels call for shading" {
  photo = Grid.filled_by(7, 2, (x, y) => if x == 1 and y == 1 { black } else { white })
  expect lightest_shade([edge()], photo)?.opacity == 0
}

test "the shade goes on first, and the letters over it" {
  var photo = Grid.filled_by(7, 2, (_, _) => gray(200))
  edge().paint(edit photo, Shade { tone: :dark, opacity: 102 })
  expect photo.rows[0] == List.filled(7, gray(200))
  expect photo.rows[1].map(pixel => pixel.green) == [200, 255, 188, 120, 160, 200, 200]
}
