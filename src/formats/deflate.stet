// Compression. A photo's filtered bytes are mostly small numbers that seldom repeat in sequence, so
// this relies on Huffman codes, and the only matches that it looks for are runs of one byte.
part of zlib

const block_size = 1 << 17
const literal_symbols = 286
const min_run = 4
const max_run = 258

// Each block ends on a whole byte, so they can be made on separate cores and then joined.
pub fn compress(bytes: [u8]) -> List<u8> {
  blocks = parallel.filled_by(bytes.size.ceil_div(block_size), number => {
    coded_block(bytes.chunk_up_to(number, block_size))
  })

  var stream: List<u8> = [0x78, 0x01]
  for block in blocks { stream.extend(block) }
  stream = end_with_empty_block(low_bits.Writer.append_to(stream), is_last: true)
  stream.put_be32(adler32(bytes))
  stream
}

fn coded_block(bytes: [u8]) -> List<u8> {
  var counts = [0; literal_symbols]
  each_symbol(bytes, (symbol, _) => { counts[symbol] += 1 })
  lengths = huffman.lengths_for(counts, limit: 15)
  codes = huffman.codes_for(lengths).map(code => code.reverse_bits())

  var out = low_bits.Writer()
  write_header(edit out, lengths)
  each_symbol(bytes, (symbol, extra) => {
    out.put(codes[symbol], lengths[symbol])
    if symbol >= first_length_symbol {
      out.put(extra, length_spans[symbol - first_length_symbol].extra_bits)
      out.put(0, 1)  // This is the code for a distance of 1.
    }
  })

  end_with_empty_block(out, is_last: false)
}

// Visits each of a block's symbols, with the value of its extra bits.
inline fn each_symbol(bytes: [u8], visit: fn(Int, Int)) {
  var at = 0
  while at < bytes.size {
    run = run_at(bytes, at)
    if run == 0 {
      visit(bytes[at], 0)
      at += 1
    } else {
      span = length_spans.partition_point(each => each.least <= run) - 1
      visit(first_length_symbol + span, run - length_spans[span].least)
      at += run
    }
  }

  visit(end_of_block, 0)
}

// Returns how many bytes from `at` repeat the one before it, or 0 if too few do.
inline fn run_at(bytes: [u8], at: Int) -> Int {
  if at == 0 or bytes.le32(at) != u32(bytes[at - 1]) * 0x01010101 { return 0 }
  var run = min_run
  while run < max_run and bytes.get(at + run) == bytes[at] { run += 1 }
  run
}

// Every code length is written as a plain four bits, which wastes under 0.1% of a full block.
fn write_header(edit out: low_bits.Writer, literal_lengths: [CodeLength]) {
  distance_lengths: List<CodeLength> = [1, 1]
  out.put(0, 1)  // It isn't the last block.
  out.put(2, 2)  // It has its own codes.
  out.put(literal_lengths.size - 257, 5)
  out.put(distance_lengths.size - 1, 5)
  out.put(header_order.size - 4, 4)
  for symbol in header_order {
    out.put(if symbol < 16 { 4 } else { 0 }, 3)
  }

  for length in literal_lengths + distance_lengths { out.put(length.reverse_bits() >> 4, 4) }
}

fn end_with_empty_block(take out: low_bits.Writer, is_last: Bool) -> List<u8> {
  out.put(Int(is_last), 3)
  out.align()
  out.put(0xffff_0000, 32)
  out.finish()
}
