test "squeezing puts each byte's bits after the last one's, and spreading undoes it" (word: u64) {
  bits = each(1..=6)
  mask = (u64(1) << bits) - 1
  fields = word & (mask * 0x0101_0101_0101_0101)
  for k in 0..8 {
    expect (squeezed(fields, bits) >> (k * bits)) & mask == (fields >> (8 * k)) & mask
  }

  expect spread(squeezed(fields, bits) | (word <<% (8 * bits)), bits) == fields
}
