// Measures how busy a photo is, and finds the calmest free place for a box.
import ./color { Rgb }
import ./grid { Length, Picture, Rect }
import ./summed_area { SummedArea }

// A pixel is as busy as it differs from those to its right and below it. In a large photo, edges
// are spread over many pixels and next-door pixels differ mostly by grain, so it's also compared
// with pixels that are a 200th of the photo away.
pub fn busyness(photo: Picture) -> SummedArea {
  claim is_measured(photo, result)

  reach = max(min(photo.width, photo.height) / 200, 1)
  table = SummedArea(photo.width, photo.height, (x, y) => {
    u32(change_over(photo, x, y, 1) + change_over(photo, x, y, reach))
  })

  proof pixels_add_up(photo, table)
  table
}

// Whether the table gives the true busyness of every box in the photo.
pub spec fn is_measured(photo: Picture, table: SummedArea) -> Bool {
  every box: Rect {
    if box.right() <= photo.width and box.bottom() <= photo.height {
      table.sum_in(box) == busyness_in(photo, box)
    }
  }
}

// What "calm" means in the claims. It shares nothing with the code that measures it.
pub spec fn busyness_in(photo: Picture, box: Rect) -> Int {
  opaque
  range_list(box.y, box.bottom()).sum(y => busyness_along(photo, y, box.x, box.right()))
}

spec fn busyness_along(photo: Picture, y: Int, left: Int, right: Int) -> Int {
  range_list(left, right).sum(x => busyness_at(photo, x, y))
}

spec fn busyness_at(photo: Picture, x: Int, y: Int) -> Int {
  if not (0 <= x < photo.width and 0 <= y < photo.height) { return 0 }
  far = max(min(photo.width, photo.height) / 200, 1)
  here = photo.rows[y][x]
  change(here, photo.rows[y][min(x + 1, photo.width - 1)])
    + change(here, photo.rows[min(y + 1, photo.height - 1)][x])
    + change(here, photo.rows[y][min(x + far, photo.width - 1)])
    + change(here, photo.rows[min(y + far, photo.height - 1)][x])
}

spec fn change(a: Rgb, b: Rgb) -> Int {
  (a.red - b.red) * (a.red - b.red)
    + (a.green - b.green) * (a.green - b.green)
    + (a.blue - b.blue) * (a.blue - b.blue)
}

proof fn pixels_add_up(photo: Picture, table: SummedArea) {
  require every y in 0..photo.height {
    every x in 0..photo.width { table.pixel(x, y) == busyness_at(photo, x, y) }
  }

  claim is_measured(photo, table)

  prove every box: Rect {
    if box.right() <= photo.width and box.bottom() <= photo.height {
      table.sum_in(box) == busyness_in(photo, box)
    }
  } by {
    prove every y in box.y..box.bottom() {
      table.row_sum(y, box.x, box.right()) == busyness_along(photo, y, box.x, box.right())
    }
  }
}

inline fn change_over(photo: Picture, x: Int, y: Int, step: Int) -> Int {
  here = photo.at(x, y)
  squared_difference(here, photo.at(min(x + step, photo.width - 1), y))
    + squared_difference(here, photo.at(x, min(y + step, photo.height - 1)))
}

fn squared_difference(a: Rgb, b: Rgb) -> Int {
  (red, green, blue) = (Int(a.red) - b.red, Int(a.green) - b.green, Int(a.blue) - b.blue)
  red * red + green * green + blue * blue
}

// Where a headline may go: inside `frame`, and off every protected area.
pub data Room { frame: Rect, protected: List<Rect> }

pub spec fn Room.is_free(self, box: Rect) -> Bool {
  @frame.x <= box.x
    and box.right() <= @frame.right()
    and @frame.y <= box.y
    and box.bottom() <= @frame.bottom()
    and every area in @protected { not area.overlaps(box) }
}

// Compares every position for a box of this size. Of equally calm ones, the most central wins.
pub fn Room.calmest(self, busy: SummedArea, width: Length, height: Length) -> Rect? {
  claim if result is some(box) {
    @is_free(box) and box.width == width and box.height == height
  }

  claim every other: Rect {
    if other.width == width and other.height == height and @is_free(other) {
      is_as_calm(result, other, busy)
    }
  }

  var best: Rect? = none, least = 0
  for y in @frame.y..@frame.bottom() - height + 1 {
    invariant if best is some(box) {
      @is_free(box) and box.width == width and box.height == height and least == busy.sum_in(box)
    }

    invariant @is_best_before(@frame.x, y, width, height, best, busy)

    var x: Int = @frame.x
    while x + width <= @frame.right() {
      invariant x >= @frame.x

      box = Rect { x, y, width, height }
      total = busy.total(box)
      if best is some(rival)
          and (total > least or (total == least and not @is_nearer(box, rival))) {
        x += 1
      } else if @protected.first_where(area => area.overlaps(box)) is some(area) {
        x = area.right()  // It's in the way of every position before that.
      } else {
        (best, least) = (box, total)
        x += 1
      }
    }
  }

  best
}

pub spec fn is_as_calm(best: Rect?, other: Rect, busy: SummedArea) -> Bool {
  best is some(box) and busy.sum_in(box) <= busy.sum_in(other)
}

// Whether `best` is as calm as every free box that comes before x and y in reading order.
spec fn Room.is_best_before(
  self,
  x: Int,
  y: Int,
  width: Int,
  height: Int,
  best: Rect?,
  busy: SummedArea,
) -> Bool {
  every other: Rect {
    if other.width == width and other.height == height and @is_free(other) {
      other.y > y or (other.y == y and other.x >= x) or is_as_calm(best, other, busy)
    }
  }
}

fn Room.is_nearer(self, box: Rect, rival: Rect) -> Bool { @off_center(box) < @off_center(rival) }

fn Room.off_center(self, box: Rect) -> Int {
  (box.x + box.right() - @frame.x - @frame.right()).abs()
    + (box.y + box.bottom() - @frame.y - @frame.bottom()).abs()
}
