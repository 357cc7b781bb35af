// Chooses the lightest shading for a title or its details, and paints them. Only this and
// border.stet change a photo.
import ./color { Contrast, Rgb, black, mix, white }
import ./grid { Length, Picture, Rect }
import ./stencil { Cover, Stencil }

pub type Tone = dark | pale

// Black or white, laid over the photo. With an opacity of 0 there's no shading.
pub data Shade { tone: Tone, opacity: u8 }

pub const no_shade = Shade { tone: :dark, opacity: 0 }

// Returns a pixel as it looks under the full shade.
pub fn Shade.over(self, pixel: Rgb) -> Rgb {
  mix(pixel, if @tone is :dark { black } else { white }, @opacity)
}

// One part of the headline, as a stencil with its top left corner at x and y.
pub data Drawing { stencil: Stencil, x: Length, y: Length, ink: Rgb, contrast: Contrast }

pub fn Drawing.box(self) -> Rect {
  Rect { x: @x, y: @y, width: @stencil.width, height: @stencil.height }
}

pub spec fn Drawing.is_inside(self, photo: Picture) -> Bool {
  @x + @stencil.width <= photo.width and @y + @stencil.height <= photo.height
}

// Whether every solid letter pixel has the contrast with the shaded photo behind it.
pub spec fn Drawing.reads(self, photo: Picture, shade: Shade) -> Bool {
  every row in 0..@stencil.height { @row_reads(photo, shade, row) }
}

spec fn Drawing.row_reads(self, photo: Picture, shade: Shade, row: Int) -> Bool {
  @is_inside(photo) and 0 <= row < @stencil.height and every column in 0..@stencil.width {
    if @stencil.rows[row][column].letter == 255 {
      @contrast.is_met(@ink, shade.over(photo.rows[@y + row][@x + column]))
    }
  }
}

// Whether `banner` is `photo` with this drawing and shade on it, and no other change.
pub spec fn Drawing.is_painted(self, banner: Picture, photo: Picture, shade: Shade) -> Bool {
  banner.width == photo.width and banner.height == photo.height and every y in 0..photo.height {
    every x in 0..photo.width {
      banner.rows[y][x] == @shown_at(x, y, photo.rows[y][x], shade)
    }
  }
}

pub spec fn Drawing.shown_at(self, x: Int, y: Int, pixel: Rgb, shade: Shade) -> Rgb {
  if @box().contains(x, y) {
    painted(pixel, @stencil.rows[y - @y][x - @x], shade, @ink)
  } else {
    pixel
  }
}

pub spec fn all_read(drawings: [Drawing], photo: Picture, shade: Shade) -> Bool {
  every drawing in drawings { drawing.reads(photo, shade) }
}

// Returns none if no one shade gives them all their contrast. Each opacity is tried in turn, since
// bisecting would go wrong for a mid-tone ink: darkening a bright pixel lowers the contrast before
// it raises it.
pub fn lightest_shade(drawings: [Drawing], photo: Picture) -> Shade? {
  require drawings.size > 0
  require drawings.all(each => each.box().right() <= photo.width)
  require drawings.all(each => each.box().bottom() <= photo.height)
  claim if result is some(shade) { all_read(drawings, photo, shade) }
  claim every other: Shade {
    if all_read(drawings, photo, other) { result is some(shade) and shade.opacity <= other.opacity }
  }

  // Each tone has its own, since dark shades may keep failing one drawing, and pale ones another.
  var hardest_for_dark = Row { drawing: 0, number: 0 }, hardest_for_pale = hardest_for_dark
  for opacity in 0..256 {
    // Every lighter shade has been tried.
    invariant every other: Shade {
      if other.opacity < opacity { not all_read(drawings, photo, other) }
    }

    dark = Shade { tone: :dark, opacity: u8(opacity) }
    pale = Shade { ..dark, tone: :pale }
    hardest_for_dark = unreadable_among(drawings, photo, dark, hardest_for_dark) else return dark
    hardest_for_pale = unreadable_among(drawings, photo, pale, hardest_for_pale) else return pale
  }

  none
}

// At full opacity, the photo makes no difference.
pub proof fn some_shade_serves(drawing: Drawing, photo: Picture) {
  claim every behind: Rgb {
    if drawing.is_inside(photo) and drawing.contrast.is_met(drawing.ink, behind) {
      drawing.reads(photo, Shade { tone: :dark, opacity: 255 })
        or drawing.reads(photo, Shade { tone: :pale, opacity: 255 })
    }
  }

  color.extremes_contrast_most(drawing.contrast, drawing.ink)
}

// A row of one of several drawings.
data Row { drawing: Size, number: Size }

spec fn Row.is_among(self, drawings: [Drawing]) -> Bool {
  @drawing < drawings.size and @number <= drawings[@drawing].stencil.height
}

// The search begins at `first`, where the last shade failed, as most shades fail there too.
fn unreadable_among(drawings: [Drawing], photo: Picture, shade: Shade, first: Row) -> Row? {
  proved require first.is_among(drawings) and every each in drawings { each.is_inside(photo) }
  claim (result is none) == all_read(drawings, photo, shade)
  claim if result is some(row) { row.is_among(drawings) }

  if drawings[first.drawing].unreadable_row(photo, shade, first.number) is some(number) {
    return Row { ..first, number }
  }

  for at, drawing in drawings {
    if at != first.drawing and drawing.unreadable_row(photo, shade, 0) is some(number) {
      return Row { drawing: at, number }
    }
  }

  none
}

fn Drawing.unreadable_row(self, photo: Picture, shade: Shade, first: Int) -> Int? {
  proved require @is_inside(photo) and 0 <= first <= @stencil.height
  claim (result is none) == @reads(photo, shade)
  claim if result is some(row) { 0 <= row < @stencil.height }

  for row in first..@stencil.height {
    if not @is_row_readable(photo, shade, row) { return row }
  }

  for row in 0..first {
    if not @is_row_readable(photo, shade, row) { return row }
  }

  none
}

fn Drawing.is_row_readable(self, photo: Picture, shade: Shade, row: Int) -> Bool {
  proved require @is_inside(photo) and 0 <= row < @stencil.height
  claim result == @row_reads(photo, shade, row)

  pixels = photo.rows[@y + row]
  for column, cover in @stencil.rows[row] {
    if cover.is_solid() and not @contrast.is_met(@ink, shade.over(pixels[@x + column])) {
      return false
    }
  }

  true
}

pub fn Drawing.paint(self, edit photo: Picture, shade: Shade) {
  require @box().right() <= photo.width, @box().bottom() <= photo.height
  claim @is_painted(photo, old photo, shade)

  box = @box()
  for y in box.y..box.bottom() {
    for x in box.x..box.right() {
      invariant @is_painted_before(x, y, photo, old photo, shade)

      photo.set(x, y, painted(photo.at(x, y), @stencil.at(x - @x, y - @y), shade, @ink))
    }
  }
}

spec fn Drawing.is_painted_before(
  self,
  next_x: Int,
  next_y: Int,
  banner: Picture,
  photo: Picture,
  shade: Shade,
) -> Bool {
  banner.width == photo.width and banner.height == photo.height and every y in 0..photo.height {
    every x in 0..photo.width {
      banner.rows[y][x]
        == if y < next_y or (y == next_y and x < next_x) {
          @shown_at(x, y, photo.rows[y][x], shade)
        } else {
          photo.rows[y][x]
        }
    }
  }
}

fn painted(pixel: Rgb, cover: Cover, shade: Shade, ink: Rgb) -> Rgb {
  claim if cover.letter == 255 { result == ink }
  claim if cover.backing == 255 { result == mix(shade.over(pixel), ink, cover.letter) }
  claim if cover.letter == 0 and (cover.backing == 0 or shade.opacity == 0) { result == pixel }

  behind = mix(pixel, shade.over(pixel), cover.backing)
  mix(behind, ink, cover.letter)
}
