// The terms that the claims in banner.stet use. None of this runs.
part of banner

// Whether a box is off every protected area, and a 40th of the shorter side from a photo's edges.
spec fn Request.allows(self, box: Rect, width: Int, height: Int) -> Bool {
  nearest_edge = min(min(box.x, width - box.x - box.width), min(box.y, height - box.y - box.height))
  nearest_edge >= min(width, height) / 40 and every area in @protected { not area.overlaps(box) }
}

// Whether no color at all has the contrast with the title's, or none has it with the details'.
spec fn Request.has_hopeless_color(self) -> Bool {
  is_hopeless(@title.ink, @contrast)
    or (@details is some(details) and is_hopeless(details.ink, @contrast))
}

spec fn is_hopeless(ink: Rgb, contrast: Contrast) -> Bool {
  every behind: Rgb { not contrast.is_met(ink, behind) }
}

// Whether `banner` is `photo` with each part, its shade and any border on it, and no other change.
spec fn Design.is_painted(self, banner: Picture, photo: Picture, protected: [Rect]) -> Bool {
  banner.width == photo.width and banner.height == photo.height and every y in 0..photo.height {
    every x in 0..photo.width {
      banner.rows[y][x]
        == if @border is some(border)
            and border.covers(x, y, photo)
            and not protected.any(area => area.contains(x, y)) {
              border.color
            } else {
              @shown_at(x, y, photo.rows[y][x])
            }
    }
  }
}

spec fn Design.shown_at(self, x: Int, y: Int, pixel: Rgb) -> Rgb {
  if @details is some(details) and y >= details.drawing.y {
    details.drawing.shown_at(x, y, pixel, details.shade)
  } else {
    @title.drawing.shown_at(x, y, pixel, @title.shade)
  }
}

// A part's letters and shading are all in its drawing's box.
spec fn Shaded.is_clear_of(self, border: Border, photo: Picture) -> Bool {
  every y in 0..photo.height {
    every x in 0..photo.width {
      not (@drawing.box().contains(x, y) and border.covers(x, y, photo))
    }
  }
}

spec fn Design.reads(self, photo: Picture) -> Bool {
  @title.drawing.reads(photo, @title.shade)
    and if @details is some(details) { details.drawing.reads(photo, details.shade) }
}

// Whether it has two parts, and no one shade gives them both their contrast.
spec fn Design.has_no_shared_shade(self, photo: Picture) -> Bool {
  @details is some(details) and every shade: Shade {
    not (@title.drawing.reads(photo, shade) and details.drawing.reads(photo, shade))
  }
}

// Whether each outline would fail its own part if it were lighter, or the one panel would fail
// either.
spec fn Design.is_lightest(self, photo: Picture, backing: Backing) -> Bool {
  details = @details else return @title.is_lightest(photo)
  match backing {
    :outline => @title.is_lightest(photo) and details.is_lightest(photo)
    :panel => details.shade == @title.shade and every other: Shade {
      if other.opacity < details.shade.opacity {
        not (@title.drawing.reads(photo, other) and details.drawing.reads(photo, other))
      }
    }
  }
}

spec fn Shaded.is_lightest(self, photo: Picture) -> Bool {
  every other: Shade {
    if other.opacity < @shade.opacity { not @drawing.reads(photo, other) }
  }
}

// Whether the parts are the layout's, and share out its box as README.md and NOTES.md say.
spec fn Design.is_stacked(self) -> Bool {
  (box, size, title) = (@layout.box, @layout.title_size, @title.part)
  last = @details?.part else title
  title.block == @layout.title
    and title.size == size
    and title.band == Rect { ..box, height: title.band.height }
    and title.ink_top == box.y + size / 3
    and title.band.bottom() == title.ink_bottom() + size / 3
    and box.bottom() == last.ink_bottom() + size / 3
    and box.width
      == max(title.block.ink_width_at(size), last.block.ink_width_at(last.size)) + size / 3 * 2
    and (@details is none) == (@layout.details is none)
    and if @layout.details is some(under) {
      last.block == under.block
        and last.size == (under.fixed_size else max(size / 2, 12))
        and last.ink_top == title.ink_bottom() + size / 2
        and last.band.x == box.x
        and last.band.width == box.width
        and last.band.y == title.band.bottom()
        and last.band.bottom() == box.bottom()
    }
}

spec fn Design.is_drawn_for(self, request: Request) -> Bool {
  is_drawn(@title.part, @title.drawing, request.title.ink, request.contrast)
    and if @details is some(details) {
      request.details is some(wanted)
        and is_drawn(details.part, details.drawing, wanted.ink, request.contrast)
    }
}

// Whether the drawing is the part's letters, and no mark is so thin that the rule on contrast
// misses it.
spec fn is_drawn(part: Part, drawing: Drawing, ink: Rgb, contrast: Contrast) -> Bool {
  drawing.ink == ink
    and drawing.contrast == contrast
    and drawing.box() == part.band
    and part.is_drawn_in(drawing.stencil)
    and has_no_faint_mark(drawing.stencil)
    and any row in drawing.stencil.rows {
      any cover in row { cover.letter == 255 }
    }
}
