import random
import ./row { words_by }

// The keys are few, so that many repeat, and some differ only in their last word.
test "the shards hold each key once, and hand over every letter" {
  words = each(1, 3, 8)
  var rng = random.new(1), sent = Map<List<u64>, List<u32>>(), outbox = Outbox()
  var held = Map<List<u64>, List<u32>>()
  var tables = List.filled_by(shard_count, number => KeyTable(number, words, 1))
  for batch in 0..4 {
    outbox.clear()
    for i in 0..5000 {
      key = words_by(k => {
        u64(if k == words - 1 { rng.below(4000) } else if k == 0 { rng.below(2) } else { 0 })
      })

      label = u32(5000 * batch + i)
      outbox.send(key, words, label, [u64(label) + 1])
      sent.get_or_insert(copy key[..words], []).push(label)
    }

    for edit table in tables {
      var seen = List<(Int, Bool, u32)>()
      if batch == 2 { table.drop_slots() }
      table.collect([outbox], 1, (position, is_new, label, payload, edit value) => {
        expect payload == [u64(label) + 1]
        value[0] = if is_new { 1 } else { value[0] + 1 }
        seen.push((position, is_new, label))
      })

      for (position, is_new, label) in seen {
        edit labels = held.get_or_insert(copy table.key(position)[..words], [])
        expect is_new == labels.is_empty()
        labels.push(label)
      }
    }
  }

  expect held == sent
  for table in tables {
    for position in 0..table.size {
      expect table.value(position) == [u64(sent[table.key(position)[..words]].size)]
    }
  }

  expect tables.sum(table => table.size) == sent.size
}

// The inverse of an odd number, by Newton's method.
fn reciprocal(odd: u64) -> u64 {
  var guess = odd
  for _ in 0..5 { guess = guess *% (2 -% odd *% guess) }
  guess
}

// The key that has this hash, and whose words are all 0 but one.
fn key_with_hash(wanted: u64, word: Int) -> Words {
  mixed = wanted *% reciprocal(factors[0])
  scrambled = (mixed ^ (mixed >> 32)) *% reciprocal(factors[word])
  words_by(k => if k == word { scrambled ^ (scrambled >> 31) ^ (scrambled >> 62) } else { 0 })
}

// Random keys hardly ever share the 38 bits of their hashes that the table uses. These all do, so
// they fill window after window, and some of those runs wrap around the end of the slots.
test "keys whose hashes collide are told apart, whichever word they differ in" {
  (words, local) = (each(1, 2, 6, 8), each(u64(0), 0x1234_567a, 0xffff_ffff))
  keys = List.filled_by(
    20 * words,
    i => key_with_hash((local << position_bits) | u64(1 + i / words), i % words),
  )
  expect keys.all(key => hash(8, k => key[k]) >> position_bits == local)

  var table = KeyTable(0, words), outbox = Outbox(), known = 0
  for count in [3, 9, 10, 20 * words, 20 * words] {
    outbox.clear()
    for i, key in keys[..count] { outbox.send(key, words, u32(i), [u64(0)]) }
    table.collect([outbox], 1, (position, is_new, label, _, edit _) => {
      expect position == label and is_new == (label >= known)
    })

    known = count
    expect table.size == count
  }
}
