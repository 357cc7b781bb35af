test "the example in RFC 1951" {
  decoder = Decoder(in_code_order([3, 3, 3, 3, 3, 2, 4, 4]))
  expect decoder.find(0b0011 << 12) == Entry { symbol: 5, length: 2 }
  expect decoder.find(0b0100 << 12) == Entry { symbol: 0, length: 3 }
  expect decoder.find(0b1111 << 12) == Entry { symbol: 7, length: 4 }
}

test "a code of every length" {
  decoder = Decoder(in_code_order(List.filled_by(17, n => u8(n))))
  for length in 1..=16 {
    ones_then_zero = u16.wrap(0xfffe << (16 - length))
    expect decoder.find(ones_then_zero) == Entry { symbol: u16(length), length: u8(length) }
  }

  expect decoder.find(0xffff) fails :damaged(_)
}

expect Decoder(in_code_order([1, 1, 1])) fails :damaged(_)
expect lengths_for([5, 0, 1, 1, 2], 15) == [1, 0, 3, 3, 2]

test "lopsided counts still give a complete code within the limit" {
  lengths = lengths_for(List.filled_by(30, n => 1 << n), 15)
  expect lengths.all(length => 1 <= length <= 15)
  expect in_code_order(lengths).sum(entry => entry.share()) == 1 << 16
}
