// Why a key reads back as the contacts that were packed into it.
part of contacts

// The key has the squeezed words of `fields`, with no gaps between them.
spec fn is_packed(key: Words, fields: Words, bits: Bits) -> Bool {
  every k in 0..max_squares {
    byte_at(key, k)
      == if k < 8 * bits { byte_of(squeezed(fields[k / bits], bits), k % bits) } else { 0 }
  }
}

proof fn tables_are_right(bits: Bits) {
  claim closing_up.size == 7 and opening_up.size == 7
  claim every k in 0..max_squares {
    closing_up[bits][k] == if k < 8 * bits { k / bits * 8 + k % bits } else { 63 }
  }

  claim every k in 0..max_squares { opening_up[bits][k] == k / 8 * bits + k % 8 }
}

proof fn fields_are_small(codec: Codec, dark: Row) {
  require codec.fits(dark)
  claim every group in 0..8 { has_small_bytes(fields_of(dark)[group], codec.bits) }
  claim every k in codec.size..max_squares { byte_at(fields_of(dark), k) == 0 }

  prove every k in 0..max_squares { byte_at(fields_of(dark), k) >> codec.bits == 0 }

  prove every group in 0..8 {
    every k in 0..8 {
      byte_of(fields_of(dark)[group], k) == byte_at(fields_of(dark), 8 * group + k)
    }
  }
}

proof fn field_has_its_bytes(a: u64, b: u64, bits: Bits, k: Int) {
  require 0 <= k < 8
  require every i in 0..8 {
    if 8 * i < (k + 1) * bits { byte_of(a, i) == byte_of(b, i) }
  }

  claim field_of(a, bits, k) == field_of(b, bits, k)
}

proof fn field_reads_back(
  key: Words,
  stored: Words,
  fields: Words,
  bits: Bits,
  words: WordCount,
  square: Square,
) {
  require is_packed(key, fields, bits), has_small_bytes(fields[square / 8], bits)
  require (square + 1) * bits <= 64 * words, every k in 0..words { stored[k] == key[k] }
  claim field_of(opened_up(stored, bits)[square / 8], bits, square % 8) == byte_at(fields, square)

  spec group = square / 8
  spec opened = opened_up(stored, bits)
  prove every i in 0..8 {
    if 8 * i < (square % 8 + 1) * bits {
      byte_of(opened[group], i) == byte_of(squeezed(fields[group], bits), i)
    }
  } by {
    spec at = group * bits + i

    prove byte_at(opened, 8 * group + i) == byte_at(stored, at)
    prove byte_at(stored, at) == byte_at(key, at)
  }

  field_has_its_bytes(opened[group], squeezed(fields[group], bits), bits, square % 8)
}

proof fn byte_is_empty(word: u64, bits: Bits, i: Int) {
  require 0 <= i < 8, has_small_bytes(word, bits)
  require every k in 0..8 {
    if 8 * i < (k + 1) * bits { byte_of(word, k) == 0 }
  }

  claim byte_of(squeezed(word, bits), i) == 0
}

proof fn word_is_empty(key: Words, fields: Words, bits: Bits, size: Length, word: Int) {
  require is_packed(key, fields, bits), every group in 0..8 { has_small_bytes(fields[group], bits) }
  require every k in size..max_squares { byte_at(fields, k) == 0 }
  require size * bits <= 64 * word, 0 <= word < 8
  claim key[word] == 0

  prove every at in 8 * word..8 * bits { byte_at(key, at) == 0 } by {
    prove every k in 0..8 {
      if 8 * (at % bits) < (k + 1) * bits { byte_of(fields[at / bits], k) == 0 }
    } by {
      prove byte_at(fields, 8 * (at / bits) + k) == 0
    }

    byte_is_empty(fields[at / bits], bits, at % bits)
  }

  prove every i in 0..8 { byte_of(key[word], i) == 0 } by { prove byte_at(key, 8 * word + i) == 0 }
}

proof fn xor_is_undone(touched: u8, square: Square, field: u64) {
  claim if field == touched ^ u8(square) { field ^ square == touched }
}
