// A summed-area table, which gives the total of any rectangle's pixels from four lookups.
import ./grid { Length, Rect }

// Totals are kept in a range in which adding four of them can't overflow. No picture that fits in
// memory comes near it.
type Total = Int where 0 <= it < 1 << 61

// `totals[y][x]` adds up all that's above row y and left of column x.
pub type SummedArea { totals: List<List<Total>> }

spec fn SummedArea.corner(self, x: Int, y: Int) -> Int {
  if 0 <= y < @totals.size and 0 <= x < @totals[y].size { @totals[y][x] } else { 0 }
}

// The value of one pixel, as the table has it.
pub spec fn SummedArea.pixel(self, x: Int, y: Int) -> Int {
  @corner(x + 1, y + 1) - @corner(x, y + 1) - @corner(x + 1, y) + @corner(x, y)
}

pub spec fn SummedArea.row_sum(self, y: Int, left: Int, right: Int) -> Int {
  range_list(left, right).sum(x => @pixel(x, y))
}

// What `total` stands for: an area's pixels, added up one at a time.
pub spec fn SummedArea.sum_in(self, area: Rect) -> Int {
  opaque
  range_list(area.y, area.bottom()).sum(y => @row_sum(y, area.x, area.right()))
}

pub fn SummedArea.new(
  width: Length,
  height: Length,
  value: pure fn(Int, Int) -> u32,
) -> SummedArea {
  claim every y in 0..height {
    every x in 0..width { result.pixel(x, y) == value(x, y) }
  }

  var totals = List.filled(height + 1, List<Total>())
  totals.parallel_each((y, edit row) => {
    invariant totals.size == height + 1
    invariant every later in y..height + 1 { totals[later].size == 0 }
    invariant every done in 0..y { totals[done].size == width + 1 }
    invariant every done in 1..y {
      every x in 0..width { totals[done][x + 1] - totals[done][x] == value(x, done - 1) }
    }

    row.grow_to(width + 1, 0)
    if y > 0 {
      for x in 0..width {
        invariant row.size == width + 1
        invariant every done in 0..x { row[done + 1] - row[done] == value(done, y - 1) }

        row[x + 1] = row[x] + value(x, y - 1)
      }
    }
  })

  spec along_rows = totals
  for y in 1..height + 1 {
    invariant totals.size == height + 1
    invariant every row in totals { row.size == width + 1 }
    invariant every later in y..height + 1 { totals[later] == along_rows[later] }
    invariant every done in 1..y {
      every x in 0..width + 1 { totals[done][x] == totals[done - 1][x] + along_rows[done][x] }
    }

    add_row(edit totals[y], totals[y - 1])
  }

  SummedArea { totals }
}

fn add_row(edit row: [Total], above: [Total]) {
  require row.size == above.size
  claim every x in 0..row.size { row[x] == (old row)[x] + above[x] }

  for x in 0..row.size { row[x] += above[x] }
}

pub inline fn SummedArea.total(self, area: Rect) -> Int {
  claim result == @sum_in(area)

  proof rows_add_up(self, area.x, area.y, area.right(), area.bottom())
  top = @totals[area.y]
  bottom = @totals[area.bottom()]
  bottom[area.right()] - bottom[area.x] - top[area.right()] + top[area.x]
}

proof fn row_adds_up(table: SummedArea, y: Int, left: Int, right: Int) {
  require left <= right
  decreases right - left
  claim table.row_sum(y, left, right)
    == table.corner(right, y + 1)
      - table.corner(left, y + 1)
      - table.corner(right, y)
      + table.corner(left, y)

  if left < right { row_adds_up(table, y, left, right - 1) }
}

proof fn rows_add_up(table: SummedArea, left: Int, top: Int, right: Int, bottom: Int) {
  require left <= right, top <= bottom
  decreases bottom - top
  claim range_list(top, bottom).sum(y => table.row_sum(y, left, right))
    == table.corner(right, bottom)
      - table.corner(left, bottom)
      - table.corner(right, top)
      + table.corner(left, top)

  if top < bottom {
    rows_add_up(table, left, top, right, bottom - 1)
    row_adds_up(table, bottom - 1, left, right)
  }
}
