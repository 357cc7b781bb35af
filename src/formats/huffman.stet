// Canonical Huffman codes, which both JPEG and DEFLATE use. Codes count upward, shortest first.
import ./unreadable { Unreadable }

const max_length = 16
const quick_bits = 10

pub type CodeLength = u8 where it <= max_length

// A symbol, and the length of its code.
pub data Entry { symbol: u16, length: CodeLength }

// Lists the symbols that have a code in the order of their codes, given each symbol's length.
pub fn in_code_order(lengths: [CodeLength]) -> List<Entry> {
  var entries = List<Entry>()
  for symbol, length in lengths {
    if length > 0 { entries.push(Entry { symbol: u16(symbol), length }) }
  }

  entries.sort_by_int(entry => entry.length)
  entries
}

// How many 16-bit numbers begin with the entry's code.
fn Entry.share(self) -> Int { 1 << (max_length - @length) }

pub type Decoder {
  entries: List<Entry>,
  ends: List<Int>,  // For each entry, the first 16-bit number past those that begin with its code.
  quick: [Entry; 1 << quick_bits],  // The short codes by their first bits. Others have length 0.
}

// The entries have to be in the order of their codes.
pub fn Decoder.new(take entries: List<Entry>) -> Decoder fails Unreadable {
  var quick = [Entry { symbol: 0, length: 0 }; 1 << quick_bits]
  var ends = List<Int>(), start = 0
  for entry in entries {
    end = start + entry.share()
    if end > 1 << max_length { fail :damaged("Huffman table") }
    if entry.length <= quick_bits { quick[quick_index(start)..quick_index(end)].fill(entry) }
    ends.push(end)
    start = end
  }

  Decoder { entries, ends, quick }
}

fn quick_index(next_bits: Int) -> Int { next_bits >> (max_length - quick_bits) }

// Returns the entry whose code these bits begin with, counting from the highest bit.
pub inline fn Decoder.find(self, next_bits: u16) -> Entry fails Unreadable {
  entry = @quick[quick_index(next_bits)]
  if entry.length > 0 { entry } else { @find_long(next_bits) }
}

fn Decoder.find_long(self, next_bits: u16) -> Entry fails Unreadable {
  @entries.get(@ends.partition_point(end => end <= next_bits)) else fail :damaged("Huffman code")
}

// Returns each symbol's code, in the highest bits of 16.
pub fn codes_for(lengths: [CodeLength]) -> List<u16> {
  var codes = List.filled(lengths.size, u16(0)), next = 0
  for entry in in_code_order(lengths) {
    codes[entry.symbol] = u16(next)
    next += entry.share()
  }

  codes
}

// Gives the commoner symbols the shorter codes, and none to a symbol whose count is 0. Counts are
// halved until no code is over the limit, which costs little as only rare symbols are affected.
pub fn lengths_for(counts: [Int], limit: CodeLength) -> List<CodeLength> {
  require 2 <= counts.count(count => count > 0) <= 1 << limit

  var weights = copy counts
  loop {
    depths = tree_depths(weights)
    if depths.all(depth => depth <= limit) { return depths.map(depth => u8(depth)) }
    for edit weight in weights { weight = weight.ceil_div(2) }
  }
}

data Subtree { weight: Int, symbols: List<Int> }

fn is_lighter(a: Subtree, b: Subtree) -> Bool { a.weight < b.weight }

fn tree_depths(weights: [Int]) -> List<Int> {
  var depths = List.filled(weights.size, 0), trees = Heap<Subtree>()
  for symbol, weight in weights {
    if weight > 0 {
      trees.push(Subtree { weight, symbols: [symbol] }, is_lighter)
    }
  }

  while trees.pop(is_lighter) is some(a) and trees.pop(is_lighter) is some(b) {
    symbols = a.symbols + b.symbols
    for symbol in symbols { depths[symbol] += 1 }
    trees.push(Subtree { weight: a.weight + b.weight, symbols }, is_lighter)
  }

  depths
}
