// The zlib format (RFC 1950) and the DEFLATE blocks inside it (RFC 1951), as PNG uses them.
part deflate, inflate

import cursor
import parallel
import cursor/low_bits
import ./huffman { CodeLength, Decoder }
import ./unreadable { Unreadable }

const end_of_block = 256
const first_length_symbol = 257

// The order in which a block's header gives the lengths of the code for its other codes' lengths.
const header_order = [16, 17, 18, 0, 8, 7, 9, 6, 10, 5, 11, 4, 12, 3, 13, 2, 14, 1, 15]

// A symbol for a length or a distance stands for `least` plus the extra bits that follow it.
data Span { least: u16, extra_bits: u8 }

const length_spans: List<Span> =
  spans(28, least: 3, per_step: 4) + [Span { least: 258, extra_bits: 0 }]

const distance_spans: List<Span> = spans(30, least: 1, per_step: 2)

fn spans(count: Int, least: u16, per_step: Int) -> List<Span> {
  var found = List<Span>(), next = least
  for symbol in 0..count {
    extra_bits = u8(max(symbol / per_step - 1, 0))
    found.push(Span { least: next, extra_bits })
    next += u16(1) << extra_bits
  }

  found
}

fn adler32(bytes: [u8]) -> u32 {
  var low = 1, high = 0
  for chunk in bytes.chunks(1 << 16) {
    for byte in chunk {
      low += byte
      high += low
    }

    (low, high) = (low % 65521, high % 65521)
  }

  u32((high << 16) | low)
}
