import random
import ./row { words_by }

// The keys are few, so that many repeat, and some differ only in their last word.
test "the shards hold each key once, and hand over every letter" {
  words = each(1, 3, 8)
  var rng = random.new(1), sent = Map<List<u64>, List<u32>>(), outbox = Outbox()
  var held = Map<List<u64>, List<u32>>()
  var tables = List.filled_by(shard_count, number => KeyTable(number, words, 1))
  for batch in 0..4 {
    outbox.clear()
    for i in 0..5000 {
      key = words_by(k => {
        u64(if k == words - 1 { rng.below(4000) } else if k == 0 { rng.below(2) } else { 0 })
      })

      label = u32(5000 * batch + i)
      outbox.send(key, words, label, [u64(label) + 1])
      sent.get_or_insert(copy key[..words], []).push(label)
    }

    for edit table in tables {
      var seen = List<(Int, Bool, u32)>()
      if batch == 2 { table.drop_slots() }
      table.collect([outbox], 1, (position, is_new, label, payload, edit value) => {
        expect payload == [u64(label) + 1]
        value[0] = if is_new { 1 } else { value[0] + 1 }
        seen.push((position, is_new, label))
      })

      for (position, is_new, label) in seen {
        edit labels = held.get_or_insert(copy table.key(position)[..words], [])
        expect is_new == labels.is_empty()
        labels.push(label)
      }
    }
  }

  expect held == sent
  for table in tables {
    for position in 0..table.size {
      expect table.value(position) == [u64(sent[table.key(position)[..words]].size)]
    }
  }

  expect tables.sum(table => table.size) == sent.size
}
