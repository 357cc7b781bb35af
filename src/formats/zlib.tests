import codec
import random

const notice = "tea and cake, cake and tea, tea and a teacake at ten, a decade ended, eat a date"

// The notice as zlib itself writes it: stored, with the fixed codes, and with codes of its own.
const streams: List<Text> = [
  "7801015000afff74656120616e642063616b652c2063616b6520616e64207465612c207465612061"
    + "6e6420612074656163616b652061742074656e2c20612064656361646520656e6465642c20656174"
    + "2061206461746531921a7b",
  "78012b494d5448cc4b51484ecc4ed50193606e496aa20e88007312412c8854099099a7031449494d"
    + "4e4c495548cd4b494dd15148054a00c5124b520131921a7b",
  "78da2589c10d003108c3566100968a1abf4ee2c5fe2ae53e91ed340a95e3e82377571be59b153dfa"
    + "af1eac9c628e4c50c619cc314dcd0531921a7b",
]

fn sample(kind: Int) -> List<u8> { codec.from_hex(streams[kind]) else panic("it's hex") }

expect decompress(sample(each(0..3)), notice.size) == notice.bytes
expect decompress(sample(each(0..3)), notice.size + each(-1, 1)) fails :damaged(_)

test "a stream that's cut short anywhere is refused" {
  stream = sample(each(0..3))
  for size in 0..stream.size {
    expect decompress(stream[..size], notice.size) fails :truncated
  }
}

test "no flipped bit gives other bytes" {
  stream = sample(each(0..3))
  for bit in 0..8 * stream.size {
    var damaged = copy stream
    damaged[bit / 8] ^= u8(1) << (bit % 8)
    bytes = decompress(damaged, notice.size) catch _ { continue }
    expect bytes == notice.bytes
  }
}

type RunLength = Int where 0 <= it <= 600

test "decompressing undoes compressing" (runs: List<(u8, RunLength)>) {
  bytes = runs.flat_map(((byte, count)) => List.filled(count, byte))
  expect decompress(compress(bytes), bytes.size) == bytes
}

test "blocks join up, and four values take about two bits each" {
  var rng = random.new(1)
  bytes = List.filled_by(block_size + each(0, 1, 999), _ => u8(rng.below(4)))
  stream = compress(bytes)
  expect stream.size < bytes.size * 3 / 10
  expect decompress(stream, bytes.size) == bytes
}
