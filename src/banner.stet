// Turns a photo into a banner.
import ./color { Contrast, Rgb }
import ./grid { Length, Picture, Rect }
import ./layout { Layout, Wrappings }
import ./lettering { FontSize, min_size }
import ./painting { Headline, Shade }
import ./placement { Room, busyness, busyness_in }
import ./stencil { Backing, has_no_faint_mark }
import ./wording { Wording }

pub data Request {
  wording: Wording,
  protected: List<Rect>,
  ink: Rgb,
  contrast: Contrast,
  backing: Backing,
  size: FontSize?,
}

// What was painted.
pub data Design { layout: Layout, headline: Headline, shade: Shade }

pub type Refusal = area_outside(area: Rect, photo: Rect) | no_room | contrast_out_of_reach

pub Refusal is Shown {
  fn text(self) -> Text {
    match self {
      :area_outside(area, photo) => {
        "the protected area {area} covers none of the {photo.width}x{photo.height} photo"
      }
      :no_room => "there's no room: use fewer words, a smaller size or smaller protected areas"
      :contrast_out_of_reach => {
        "no shading gives that contrast: ask for less, or use a color nearer to white or black"
      }
    }
  }
}

pub fn make(edit photo: Picture, request: Request) -> Design fails Refusal {
  // Protected areas are untouched.
  claim photo.width == (old photo).width and photo.height == (old photo).height
  claim every y in 0..photo.height {
    every x in 0..photo.width {
      if request.protected.any(area => area.contains(x, y)) {
        photo.rows[y][x] == (old photo).rows[y][x]
      }
    }
  }

  // The shade that's painted gives every solid letter pixel its contrast, and no lighter one would.
  claim if succeeds {
    result.headline.ink == request.ink and result.headline.contrast == request.contrast
  }

  claim if succeeds { result.headline.is_painted(photo, old photo, result.shade) }
  claim if succeeds { result.headline.reads(old photo, result.shade) }
  claim if succeeds {
    every other: Shade {
      if other.opacity < result.shade.opacity { not result.headline.reads(old photo, other) }
    }
  }

  // The letters that are painted are the whole wording, and the claims above cover some pixels.
  claim if succeeds {
    request.wording.is_spelled_by(result.layout.block.lines)
      and result.layout.is_drawn_in(result.headline.stencil)
  }

  claim if succeeds {
    any row in result.headline.stencil.rows {
      any cover in row { cover.letter == 255 }
    }
  }

  // No mark is so thin that the rule on contrast misses it.
  claim if succeeds { has_no_faint_mark(result.headline.stencil) }

  // The headline is in a free place, and no other is calmer.
  claim if succeeds {
    result.headline.box() == result.layout.box
      and request.allows(result.layout.box, photo.width, photo.height)
  }

  claim if succeeds {
    every other: Rect {
      if other.width == result.layout.box.width
          and other.height == result.layout.box.height
          and request.allows(other, photo.width, photo.height) {
        busyness_in(old photo, result.layout.box) <= busyness_in(old photo, other)
      }
    }
  }

  // Its size and its line breaks are chosen by the rules in NOTES.md.
  claim if succeeds and request.size is some(size) { result.layout.size == size }
  claim if succeeds
      and Wrappings(request.wording, none, photo.height) returns wrappings
      and busyness(old photo) returns busy {
    result.layout.is_best_of(wrappings, busy, request.room(photo.width, photo.height))
      and (request.size is not none
        or result.layout.is_nearly_largest(
          wrappings,
          min_size,
          min(photo.width, photo.height),
          request.room(photo.width, photo.height),
        ))
  }

  // Each refusal is true.
  claim (fails :area_outside(_, _))
    == request.protected.any(area => not area.overlaps((old photo).bounds()))
  claim if fails :no_room and Wrappings(request.wording, none, photo.height) returns wrappings {
    every size: FontSize {
      if size >= (request.size else min_size) {
        wrappings.have_no_room(size, request.room(photo.width, photo.height))
      }
    }
  }

  claim if fails :contrast_out_of_reach {
    every behind: Rgb { not request.contrast.is_met(request.ink, behind) }
  }

  // Such an area is a slip, and whatever it was meant for would be left unprotected.
  if request.protected.first_where(area => not area.overlaps(photo.bounds())) is some(area) {
    fail :area_outside(area, photo.bounds())
  }

  room = request.room(photo.width, photo.height)
  chosen = layout.choose(photo, room, request.wording, request.size) else fail :no_room
  Layout { block, size, box, .. } = chosen
  letters = block.mask(size)

  // With no solid pixel, any contrast would count as met, and white could be painted on white.
  if not letters.rows.any(row => row.has(255)) { panic("a wording has ink") }
  stencil = request.backing.around(letters, size)
  proof layout.drawn_marks_are_solid(chosen, stencil)
  headline = Headline { stencil, x: box.x, y: box.y, ink: request.ink, contrast: request.contrast }
  proof painting.some_shade_serves(headline, photo)
  shade = painting.lightest_shade([headline], photo) else fail :contrast_out_of_reach
  headline.paint(edit photo, shade)
  Design { layout: chosen, headline, shade }
}

// The calmest place is often a corner, where a headline would look cramped without a margin.
fn Request.room(self, width: Length, height: Length) -> Room {
  claim every box: Rect { result.is_free(box) == @allows(box, width, height) }

  margin = min(width, height) / 40
  frame = Rect { x: margin, y: margin, width: width - 2 * margin, height: height - 2 * margin }
  Room { frame, protected: @protected }
}

// Whether a box is off every protected area, and a 40th of the shorter side from a photo's edges.
spec fn Request.allows(self, box: Rect, width: Int, height: Int) -> Bool {
  nearest_edge = min(min(box.x, width - box.x - box.width), min(box.y, height - box.y - box.height))
  nearest_edge >= min(width, height) / 40 and every area in @protected { not area.overlaps(box) }
}
