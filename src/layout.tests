import ./color { gray }
import ./grid { Grid }
import ./samples { noise }

fn flat() -> Picture { Grid.filled_by(240, 200, (_, _) => gray(50)) }

fn lay_out(photo: Picture, text: Str, size: FontSize?, protected: List<Rect> = []) -> Layout? {
  choose(photo, Room { frame: photo.bounds(), protected }, Wording(text), size)
}

test "where all is calm, the wording takes as few lines as it can" {
  layout = lay_out(flat(), "Harvest Supper", none)
  expect layout?.size == 20 and layout?.block.lines == ["Harvest Supper"]
}

test "it wraps to stay on a calm strip" {
  grain = noise(240, 200, 0)
  photo = Grid.filled_by(240, 200, (x, y) => if x < 110 { gray(50) } else { grain.at(x, y) })
  expect lay_out(photo, "Harvest Supper", none) is some(layout)
    and layout.block.lines == ["Harvest", "Supper"]
    and layout.box.right() < 110
}

test "it shrinks to get past a protected area, unless its size is fixed" {
  protected: List<Rect> = [Rect { x: 80, y: 0, width: 160, height: 200 }]
  expect lay_out(flat(), "Harvest Supper", none, protected)?.size == 16  // "Harvest" then takes 79.
  expect lay_out(flat(), "Harvest Supper", 20, protected) is none
}

test "there may be no room at any size" {
  expect lay_out(flat(), "Tea", none, [flat().bounds()]) is none
  expect lay_out(flat(), "m".repeat(40), none) is none
  expect lay_out(flat(), "Tea", (1 << 31) - 1) is none
  expect lay_out(noise(1, 1, 0), "Tea", none) is none
}
