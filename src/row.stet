// A byte for each square, so that one vector instruction works on the whole sheet.
import masks
import ./sheet { Square, Squares, has, max_squares }

pub type Row = [u8; max_squares]

// A row's bytes, eight to a word.
pub type Words = [u64; 8]

pub const identity: Row = row_of(square => u8(square))

pub proof fn identity_is_right() {
  claim every k in 0..max_squares { identity[k] == k }
}

pub inline fn row_of(byte_for: fn(Square) -> u8) -> Row {
  claim every k in 0..max_squares { result[k] == byte_for(k) }

  var row = [u8(0); max_squares]
  for k in 0..max_squares { row[k] = byte_for(k) }
  row
}

// Each square gets the value of the square that it has in `at`.
pub inline fn pick(values: Row, at: Row) -> Row {
  claim every k in 0..max_squares { result[k] == values[at[k] % 64] }

  row_of(k => values[Int(at[k] & 63)])
}

pub inline fn blend(squares: Squares, inside: Row, outside: Row) -> Row {
  claim every k in 0..max_squares {
    result[k] == if has_bit(squares, k) { inside[k] } else { outside[k] }
  }

  row_of(k => if has(squares, k) { inside[k] } else { outside[k] })
}

// A mask for `blend`, which takes no branch.
pub inline fn all_if(condition: Bool) -> u64 { u64(0) -% u64(Int(condition)) }

pub inline fn squares_where(test: fn(Square) -> Bool) -> Squares { masks.bitmask_x64(test) }

pub inline fn lowest(row: Row) -> u8 {
  claim every k in 0..max_squares { result <= row[k] }

  var low = u8.max_value()
  for k in 0..max_squares { low = min(low, row[k]) }
  low
}

pub inline fn highest(row: Row) -> u8 {
  claim every k in 0..max_squares { result >= row[k] }

  var high: u8 = 0
  for k in 0..max_squares { high = max(high, row[k]) }
  high
}

pub inline fn words_by(word_of: fn(Int) -> u64) -> Words {
  claim every k in 0..8 { result[k] == word_of(k) }

  var words = [u64(0); 8]
  for k in 0..8 { words[k] = word_of(k) }
  words
}

// Returns a bit for each of eight words.
pub inline fn lanes_where(test: fn(Int) -> Bool) -> u64 {
  claim every k in 0..64 { has_bit(result, k) == (k < 8 and test(k)) }

  var found: u8 = 0
  for k in 0..8 {
    invariant every j in 0..64 { has_bit(found, j) == (j < k and test(j)) }

    found |= if test(k) { u8(1) << k } else { 0 }
  }

  u64(found)
}

pub spec fn byte_at(words: Words, k: Int) -> u8 {
  require 0 <= k < max_squares

  byte_of(words[k / 8], k % 8)
}

pub inline fn to_words(row: Row) -> Words {
  claim every k in 0..max_squares { byte_at(result, k) == row[k] }

  words_by(k => row.load_le64(8 * k))
}

pub inline fn to_row(words: Words) -> Row {
  claim every k in 0..max_squares { result[k] == byte_at(words, k) }

  var row = [u8(0); max_squares]
  for k in 0..8 { row.store_le64(8 * k, words[k]) }
  row
}

// A row that's written a byte at a time. Bytes that aren't wanted can go past its end.
//
// Reading it back as a vector stalls until every earlier write has reached the cache, so hot loops
// first fill these for a bunch of stacks, and only then read them.
pub type Scattered = [u8; 2 * max_squares]

pub const bunch_size = 32

pub inline fn scatter(edit to: Scattered, initial: Row, targets: Row, count: Size) {
  require count <= max_squares
  claim is_scattered(to, initial, targets, count)

  for k in 0..max_squares { to[k] = initial[k] }
  for start in 0..count by 8 {
    for k in 0..8 {
      invariant is_scattered(to, initial, targets, start + k)

      to[targets[start + k] & 127] = u8(start + k)
    }
  }
}

// Each place in the row has a square that targets it. If none of the first `count` do, it may have
// its initial value instead.
pub spec fn is_scattered(to: Scattered, initial: Row, targets: Row, count: Int) -> Bool {
  every place in 0..max_squares {
    (to[place] < max_squares and targets[to[place]] % 128 == place)
      or (to[place] == initial[place]
        and every k in 0..min(count, max_squares) { targets[k] % 128 != place })
  }
}

pub inline fn gathered(from: Scattered) -> Row {
  claim every k in 0..max_squares { result[k] == from[k] }

  row_of(k => from[k])
}

// The width of a square's number.
pub type Bits = Int where 1 <= it <= 6

// One of the numbers that lie side by side in a word, counting from its bottom.
pub spec fn field_of(word: u64, bits: Bits, k: Int) -> u64 {
  require 0 <= k < 8

  (word >> (k * bits)) & ((u64(1) << bits) - 1)
}

pub spec fn has_small_bytes(word: u64, bits: Bits) -> Bool {
  every k in 0..8 { byte_of(word, k) >> bits == 0 }
}

// Moves the low bits of a word's eight bytes together, to the bottom of the word.
pub inline fn squeezed(word: u64, bits: Bits) -> u64 {
  claim if has_small_bytes(word, bits) {
    result >> (8 * bits) == 0 and every k in 0..8 { field_of(result, bits, k) == byte_of(word, k) }
  }

  pairs = (word & 0x00ff_00ff_00ff_00ff) | ((word & 0xff00_ff00_ff00_ff00) >> (8 - bits))
  fours = (pairs & 0x0000_ffff_0000_ffff) | ((pairs & 0xffff_0000_ffff_0000) >> (16 - 2 * bits))
  (fours & 0x0000_0000_ffff_ffff) | ((fours & 0xffff_ffff_0000_0000) >> (32 - 4 * bits))
}

// Undoes `squeezed`, and ignores any higher bits.
pub inline fn spread(word: u64, bits: Bits) -> u64 {
  claim every k in 0..8 { byte_of(result, k) == field_of(word, bits, k) }

  one = (u64(1) << bits) - 1
  two = (u64(1) << (2 * bits)) - 1
  four = (u64(1) << (4 * bits)) - 1
  fours = (word & four) | (((word >> (4 * bits)) & four) << 32)
  pairs = (fours & (two * 0x1_0000_0001)) | (((fours >> (2 * bits)) & (two * 0x1_0000_0001)) <<% 16)
  (pairs & (one * 0x1_0001_0001_0001)) | (((pairs >> bits) & (one * 0x1_0001_0001_0001)) <<% 8)
}
