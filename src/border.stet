// Paints a band of one color over a photo's outermost pixels.
import ./color { Rgb }
import ./grid { Length, Picture, Rect }

// A border that was painted. It has a gap if any of its pixels was left out for a protected area.
pub data Border { color: Rgb, width: Length, has_gap: Bool }

pub spec fn Border.covers(self, x: Int, y: Int, photo: Picture) -> Bool {
  min(min(x, photo.width - 1 - x), min(y, photo.height - 1 - y)) < @width
}

// The border takes the outer half of the margin that the headline keeps from the edges.
pub fn paint(edit photo: Picture, color: Rgb, margin: Length, protected: [Rect]) -> Border {
  require margin <= photo.width, margin <= photo.height
  claim result.color == color and 0 <= 2 * result.width - margin <= 1
  claim is_filled(photo, old photo, color, protected, (x, y) => result.covers(x, y, old photo))
  claim result.has_gap == any y in 0..photo.height {
    any x in 0..photo.width {
      result.covers(x, y, photo) and protected.any(area => area.contains(x, y))
    }
  }

  width = margin.ceil_div(2)
  (top, left, bottom, right) = strips(photo, width)
  fill(edit photo, top, color, protected)
  fill(edit photo, left, color, protected)
  fill(edit photo, bottom, color, protected)
  fill(edit photo, right, color, protected)
  has_gap = protected.any(
    area => area.overlaps(top)
      or area.overlaps(left)
      or area.overlaps(bottom)
      or area.overlaps(right)
  )
  Border { color, width, has_gap }
}

// Returns a border's top, left, bottom and right sides, which overlap at the corners.
fn strips(photo: Picture, width: Length) -> (Rect, Rect, Rect, Rect) {
  require width <= photo.width, width <= photo.height

  top = Rect { ..photo.bounds(), height: width }
  left = Rect { ..photo.bounds(), width }
  (top, left, Rect { ..top, y: photo.height - width }, Rect { ..left, x: photo.width - width })
}

fn fill(edit photo: Picture, strip: Rect, color: Rgb, protected: [Rect]) {
  require strip.right() <= photo.width, strip.bottom() <= photo.height
  claim is_filled(photo, old photo, color, protected, (x, y) => strip.contains(x, y))

  in_the_way = protected.filter(area => area.overlaps(strip))
  for y in strip.y..strip.bottom() {
    for x in strip.x..strip.right() {
      invariant is_filled(photo, old photo, color, protected, (column, row) => {
        strip.contains(column, row) and (row < y or (row == y and column < x))
      })

      if not in_the_way.any(area => area.contains(x, y)) { photo.set(x, y, color) }
    }
  }
}

// Whether `banner` is `photo` with the color on a shape's unprotected pixels, and no other change.
spec fn is_filled(
  banner: Picture,
  photo: Picture,
  color: Rgb,
  protected: [Rect],
  is_in_shape: fn(Int, Int) -> Bool,
) -> Bool {
  banner.width == photo.width and banner.height == photo.height and every y in 0..photo.height {
    every x in 0..photo.width {
      banner.rows[y][x]
        == if is_in_shape(x, y) and not protected.any(area => area.contains(x, y)) {
          color
        } else {
          photo.rows[y][x]
        }
    }
  }
}
