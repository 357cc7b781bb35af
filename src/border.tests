import ./color { black, white }
import ./grid { Grid }

fn night() -> Picture { Grid.filled_by(7, 6, (_, _) => black) }

// Paints a white border of this width, and returns the rows with a # for white.
fn bordered(width: Length, protected: [Rect] = []) -> List<Text> {
  var photo = night()
  expect paint(edit photo, white, margin: 2 * width, protected: protected).width == width
  photo.rows.map(row => row.map(pixel => if pixel == white { "#" } else { "." }).join(""))
}

expect bordered(0) == List.filled(6, ".......")
expect bordered(1) == ["#######", "#.....#", "#.....#", "#.....#", "#.....#", "#######"]
expect bordered(2) == ["#######", "#######", "##...##", "##...##", "#######", "#######"]

test "a border leaves out just the pixels that are protected" {
  inside = Rect { x: 3, y: 2, width: 1, height: 1 }
  partway = Rect { x: 1, y: 1, width: 2, height: 2 }
  overhanging = Rect { x: 5, y: 4, width: 99, height: 99 }
  expect bordered(2, [inside, partway, overhanging])
    == ["#######", "#..####", "#....##", "##...##", "#####..", "#####.."]
}

type Near = Int where 0 <= it <= 8

test "a border has a gap just if a protected area changes how it's painted" (
  areas: List<[Near; 4]>,
) {
  width: Length = each(0, 1, 2)
  protected = areas.map(n => Rect { x: n[0], y: n[1], width: n[2], height: n[3] })
  var photo = night()
  expect paint(edit photo, white, margin: 2 * width, protected: protected).has_gap
    == (bordered(width, protected) != bordered(width))
}
