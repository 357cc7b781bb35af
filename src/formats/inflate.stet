// Decompression.
part of zlib

// The stream has to hold exactly `size` bytes. Memory is only taken as the bytes turn up.
pub fn decompress(stream: [u8], size: Int) -> List<u8> fails Unreadable {
  header = stream.be16(0) else fail :truncated
  if header % 31 != 0 or (header & 0x8f20) != 0x0800 { fail :damaged("compression header") }

  var input = low_bits.reader(stream[2..]), out = List<u8>()
  read_blocks(edit input, edit out, size) catch cursor.Error(_) { fail :truncated }
  if out.size != size { fail :damaged("amount of pixel data") }
  checksum = stream.be32(2 + input.bytes_read().size) else fail :truncated
  if checksum != adler32(out) { fail :damaged("checksum") }
  out
}

fn read_blocks(edit input: low_bits.Reader, edit out: List<u8>, size: Int) {
  loop {
    is_last = input.unsigned(1) == 1
    match input.unsigned(2) {
      0 => read_stored(edit input, edit out)
      1 => read_coded(edit input, fixed_codes, edit out, size)
      2 => {
        codes = read_codes(edit input)
        read_coded(edit input, codes, edit out, size)
      }
      else => fail Unreadable.damaged("block type")
    }

    if is_last { return }
  }
}

fn read_stored(edit input: low_bits.Reader, edit out: List<u8>) {
  _ = input.align()
  count = input.unsigned(16)
  if input.unsigned(16) != 0xffff - count { fail Unreadable.damaged("block length") }
  for _ in 0..count { out.push(u8(input.unsigned(8))) }
}

data Codes { literals: Decoder, distances: Decoder }

fn Codes.new(literals: [CodeLength], distances: [CodeLength]) -> Codes {
  Codes {
    literals: Decoder(huffman.in_code_order(literals)),
    distances: Decoder(huffman.in_code_order(distances)),
  }
}

const fixed_codes = Codes(List.filled_by(288, fixed_length), [5; 30]) catch _ {
  panic("the RFC's codes are valid")
}

table fixed_length(symbol: Int) -> CodeLength {
  144..=255 => 9
  256..=279 => 7
  else      => 8
}

fn read_codes(edit input: low_bits.Reader) -> Codes {
  literal_count = 257 + input.unsigned(5)
  total = literal_count + 1 + input.unsigned(5)
  header_count = 4 + input.unsigned(4)
  var header: [CodeLength; 19] = [0; 19]
  for symbol in header_order[..header_count] { header[symbol] = u8(input.unsigned(3)) }

  decoder = Decoder(huffman.in_code_order(header))
  var lengths = List<CodeLength>()
  while lengths.size < total {
    match read_symbol(edit input, decoder) {
      16 => {
        previous = lengths.last() else fail Unreadable.damaged("Huffman table")
        lengths.grow_by(3 + input.unsigned(2), previous)
      }
      17 => lengths.grow_by(3 + input.unsigned(3), 0)
      18 => lengths.grow_by(11 + input.unsigned(7), 0)
      length => lengths.push(u8(length))
    }
  }

  if lengths.size > total { fail Unreadable.damaged("Huffman table") }
  Codes(lengths[..literal_count], lengths[literal_count..])
}

fn read_coded(edit input: low_bits.Reader, codes: Codes, edit out: List<u8>, size: Int) {
  loop {
    symbol = read_symbol(edit input, codes.literals)
    if symbol < end_of_block {
      out.push(u8(symbol))
      continue
    }

    if symbol == end_of_block { return }
    length = read_span(edit input, length_spans, symbol - first_length_symbol)
    distance_symbol = read_symbol(edit input, codes.distances)
    distance = read_span(edit input, distance_spans, distance_symbol)
    if distance > out.size { fail Unreadable.damaged("back reference") }
    if out.size + length > size { fail Unreadable.damaged("amount of pixel data") }
    for _ in 0..length { out.push(out[out.size - distance]) }
  }
}

inline fn read_symbol(edit input: low_bits.Reader, decoder: Decoder) -> Int {
  entry = decoder.find(u16.wrap(input.peek()).reverse_bits())
  input.skip(entry.length)
  entry.symbol
}

inline fn read_span(edit input: low_bits.Reader, choices: [Span], symbol: Int) -> Int {
  span = choices.get(symbol) else fail Unreadable.damaged("back reference")
  span.least + input.unsigned(span.extra_bits)
}
