test "every rectangle's total is the sum of its pixels" (values: [[u32; 4]; 3]) {
  sums = SummedArea(4, 3, (x, y) => values[y][x])
  for x in 0..=4 {
    for y in 0..=3 {
      for width in 0..=4 - x {
        for height in 0..=3 - y {
          plain = values[y..y + height].sum(row => row[x..x + width].sum(value => Int(value)))
          expect sums.total(Rect { x, y, width, height }) == plain
        }
      }
    }
  }
}
