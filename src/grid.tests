type Small = Int where 0 <= it <= 5

fn rect_of(n: [Small; 4]) -> Rect { Rect { x: n[0], y: n[1], width: n[2], height: n[3] } }

test "rectangles overlap when they share a pixel" (first: [Small; 4], second: [Small; 4]) {
  (a, b) = (rect_of(first), rect_of(second))
  in_both = Grid.filled_by(10, 10, (x, y) => a.contains(x, y) and b.contains(x, y))
  expect a.overlaps(b) == in_both.rows.flatten().has(true)
}

test "a rectangle reads back as it prints" (rect: Rect) { expect Rect.read("{rect}") == rect }

expect Rect.read("1, 2, 30, 40") == Rect { x: 1, y: 2, width: 30, height: 40 }
expect Rect.read(each("", "1,2,3", "1,2,3,4,5", "-1,2,3,4", "1,2,3,2147483648")) is none

test "a grid is kept by rows" {
  var numbers = Grid.filled_by(3, 2, (x, y) => 10 * y + x)
  numbers.set(2, 0, 7)
  expect numbers.rows == [[0, 1, 7], [10, 11, 12]]
  expect numbers.at(0, 1) == 10
}
