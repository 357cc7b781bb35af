// Chooses the lightest shading for a placed headline, and paints it. No other code changes a photo.
import ./color { Contrast, Rgb, black, mix, white }
import ./grid { Length, Picture, Rect }
import ./stencil { Cover, Stencil }

pub type Tone = dark | pale

// Black or white, laid over the photo. With an opacity of 0 there's no shading.
pub data Shade { tone: Tone, opacity: u8 }

// Returns a pixel as it looks under the full shade.
pub fn Shade.over(self, pixel: Rgb) -> Rgb {
  mix(pixel, if @tone is :dark { black } else { white }, @opacity)
}

// A stencil with its top left corner at x and y.
pub data Headline { stencil: Stencil, x: Length, y: Length, ink: Rgb, contrast: Contrast }

pub fn Headline.box(self) -> Rect {
  Rect { x: @x, y: @y, width: @stencil.width, height: @stencil.height }
}

// Returns none if no shade gives the contrast. Each opacity is tried in turn, since bisecting would
// go wrong for a mid-tone ink: darkening a bright pixel lowers the contrast before it raises it.
pub fn Headline.lightest_shade(self, photo: Picture) -> Shade? {
  var hardest_row = 0
  for opacity in 0..256 {
    for tone in Tone.all {
      shade = Shade { tone, opacity: u8(opacity) }
      hardest_row = @unreadable_row(photo, shade, hardest_row) else return shade
    }
  }

  none
}

// The search begins at `first`, where the last shade failed, as most shades fail there too.
fn Headline.unreadable_row(self, photo: Picture, shade: Shade, first: Int) -> Int? {
  for row in first..@stencil.height {
    if not @is_row_readable(photo, shade, row) { return row }
  }

  for row in 0..first {
    if not @is_row_readable(photo, shade, row) { return row }
  }

  none
}

fn Headline.is_row_readable(self, photo: Picture, shade: Shade, row: Int) -> Bool {
  pixels = photo.rows[@y + row]
  for column, cover in @stencil.rows[row] {
    if cover.is_solid() and not @contrast.is_met(@ink, shade.over(pixels[@x + column])) {
      return false
    }
  }

  true
}

pub fn Headline.paint(self, edit photo: Picture, shade: Shade) {
  box = @box()
  for y in box.y..box.bottom() {
    for x in box.x..box.right() {
      photo.set(x, y, painted(photo.at(x, y), @stencil.at(x - @x, y - @y), shade, @ink))
    }
  }
}

fn painted(pixel: Rgb, cover: Cover, shade: Shade, ink: Rgb) -> Rgb {
  behind = mix(pixel, shade.over(pixel), cover.backing)
  mix(behind, ink, cover.letter)
}
