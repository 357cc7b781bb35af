import ./samples { Side }

test "it agrees with measuring to every inked pixel" (inked: List<(Side, Side)>, reach: Side) {
  mask = Grid.filled_by(15, 13, (x, y) => u8(inked.any(((a, b)) => a - 1 == x and b == y)))
  expected = Grid.filled_by(15, 13, (x, y) => {
    var least = reach * reach
    for (a, b) in inked { least = min(least, (a - 1 - x).pow(2) + (b - y).pow(2)) }
    least
  })

  expect squared_to_ink(mask, reach) == expected
}
