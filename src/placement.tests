import ./color { gray }
import ./grid { Grid }
import ./samples { Side, noise }

fn place(photo: Picture, width: Length, height: Length, protected: List<Rect> = []) -> Rect? {
  Room { frame: photo.bounds(), protected }.calmest(busyness(photo), width, height)
}

test "a flat patch in noise is found, unless it's protected" {
  grain = noise(40, 30, 1)
  patch = Rect { x: 22, y: 5, width: 11, height: 7 }
  photo =
    Grid.filled_by(40, 30, (x, y) => if patch.contains(x, y) { gray(9) } else { grain.at(x, y) })
  expect place(photo, 10, 6) == Rect { ..patch, width: 10, height: 6 }
  expect place(photo, 10, 6, [patch]) is some(box) and not box.overlaps(patch)
}

test "on a flat picture, the box is centered" {
  expect place(Grid.filled_by(40, 30, (_, _) => gray(9)), 10, 6)
    == Rect { x: 15, y: 12, width: 10, height: 6 }
}

test "in a large photo, fine grain is calmer than soft stripes" {
  photo = Grid.filled_by(800, 800, (x, y) => {
    gray(u8(if x < 400 { 100 + (x + y) % 2 * 4 } else { 4 * (x % 80 - 40).abs() }))
  })

  expect place(photo, 300, 100) is some(box) and box.right() <= 400
}

// Adds up the changes in a box pixel by pixel, for a photo too small to have a longer reach.
fn plain_busyness(photo: Picture, box: Rect) -> Int {
  var total = 0
  for y in box.y..box.bottom() {
    for x in box.x..box.right() {
      for (next_x, next_y) in [(x + 1, y), (x, y + 1)] {
        if next_x == photo.width or next_y == photo.height { continue }
        (a, b) = (photo.at(x, y), photo.at(next_x, next_y))
        for (one, other) in [(a.red, b.red), (a.green, b.green), (a.blue, b.blue)] {
          total += (Int(one) - other).pow(2)
        }
      }
    }
  }

  total
}

type Small = Int where 0 <= it <= 7

test "it agrees with trying every position" (
  width: Side,
  height: Side,
  seed: u8,
  areas: [[Small; 4]; 2],
) {
  photo = noise(14, 13, seed, high: 2)
  protected = areas.map(n => Rect { x: n[0], y: n[1], width: n[2], height: n[3] })
  var free = List<Rect>()
  for y in 2..=13 - height {
    for x in 1..=13 - width {
      box = Rect { x, y, width, height }
      if not protected.any(area => area.overlaps(box)) { free.push(box) }
    }
  }

  expected = free.min_by(box => {
    (plain_busyness(photo, box), (2 * box.x + width - 14).abs() + (2 * box.y + height - 15).abs())
  })

  room = Room { frame: Rect { x: 1, y: 2, width: 12, height: 11 }, protected }
  expect room.calmest(busyness(photo), width, height) == expected
}
