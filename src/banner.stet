// Turns a photo into a banner.
import ./color { Contrast, Rgb }
import ./grid { Picture, Rect }
import ./layout { Layout }
import ./lettering { FontSize }
import ./painting { Headline, Shade }
import ./placement { Room }
import ./stencil { Backing }
import ./wording { Wording }

pub data Request {
  wording: Wording,
  protected: List<Rect>,
  ink: Rgb,
  contrast: Contrast,
  backing: Backing,
  size: FontSize?,
}

// What was painted.
pub data Design { size: FontSize, headline: Headline, shade: Shade }

pub type Refusal = area_outside(area: Rect, photo: Rect) | no_room | contrast_out_of_reach

pub Refusal is Shown {
  fn text(self) -> Text {
    match self {
      :area_outside(area, photo) => {
        "the protected area {area} covers none of the {photo.width}x{photo.height} photo"
      }
      :no_room => "there's no room: use fewer words, a smaller size or smaller protected areas"
      :contrast_out_of_reach => {
        "no shading gives that contrast: ask for less, or use a color nearer to white or black"
      }
    }
  }
}

pub fn make(edit photo: Picture, request: Request) -> Design fails Refusal {
  // Protected areas are untouched.
  claim photo.width == (old photo).width and photo.height == (old photo).height
  claim every y in 0..photo.height {
    every x in 0..photo.width {
      if request.protected.any(area => area.contains(x, y)) {
        photo.rows[y][x] == (old photo).rows[y][x]
      }
    }
  }

  // The shade that's painted gives every solid letter pixel its contrast, and no lighter one would.
  claim if succeeds {
    result.headline.ink == request.ink and result.headline.contrast == request.contrast
  }

  claim if succeeds { result.headline.is_painted(photo, old photo, result.shade) }
  claim if succeeds { result.headline.reads(old photo, result.shade) }
  claim if succeeds {
    every other: Shade {
      if other.opacity < result.shade.opacity { not result.headline.reads(old photo, other) }
    }
  }

  // Such an area is a slip, and whatever it was meant for would be left unprotected.
  if request.protected.first_where(area => not area.overlaps(photo.bounds())) is some(area) {
    fail :area_outside(area, photo.bounds())
  }

  room = Room { frame: inside_margin(photo), protected: request.protected }
  Layout { block, size, box } =
    layout.choose(photo, room, request.wording, request.size) else fail :no_room
  stencil = request.backing.around(block.mask(size), size)
  headline = Headline { stencil, x: box.x, y: box.y, ink: request.ink, contrast: request.contrast }
  shade = headline.lightest_shade(photo) else fail :contrast_out_of_reach
  headline.paint(edit photo, shade)
  Design { size, headline, shade }
}

// The calmest place is often a corner, where a headline would look cramped without a margin.
fn inside_margin(photo: Picture) -> Rect {
  margin = min(photo.width, photo.height) / 40
  Rect { x: margin, y: margin, width: photo.width - 2 * margin, height: photo.height - 2 * margin }
}
