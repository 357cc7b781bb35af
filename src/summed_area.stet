// A summed-area table, which gives the total of any rectangle's pixels from four lookups.
import ./grid { Length, Rect }

// Totals are kept in a range in which adding four of them can't overflow. No picture that fits in
// memory comes near it.
type Total = Int where 0 <= it < 1 << 61

// `totals[y][x]` adds up all that's above row y and left of column x.
pub type SummedArea { totals: List<List<Total>> }

pub fn SummedArea.new(
  width: Length,
  height: Length,
  value: pure fn(Int, Int) -> u32,
) -> SummedArea {
  var totals = List.filled(height + 1, List<Total>())
  totals.parallel_each((y, edit row) => {
    row.grow_to(width + 1, 0)
    if y > 0 {
      for x in 0..width { row[x + 1] = row[x] + value(x, y - 1) }
    }
  })

  for y in 1..=height { add_row(edit totals[y], totals[y - 1]) }
  SummedArea { totals }
}

fn add_row(edit row: [Total], above: [Total]) {
  require row.size == above.size

  for x in 0..row.size { row[x] += above[x] }
}

pub inline fn SummedArea.total(self, area: Rect) -> Int {
  top = @totals[area.y]
  bottom = @totals[area.bottom()]
  bottom[area.right()] - bottom[area.x] - top[area.right()] + top[area.x]
}
