import random

// The keys are few, so that many repeat, and some differ only in their last word.
test "the shards hold each key once, with its first parent" {
  words = each(1, 3)
  var rng = random.new(1), model = Map<List<u64>, StateId>(), outbox = Outbox()
  var shards = List.filled_by(shard_count, number => Shard(number, words))
  for batch in 0..4 {
    outbox.clear()
    for i in 0..5000 {
      key = List.filled_by(words, word => u64(rng.below(if word == words - 1 { 4000 } else { 2 })))
      outbox.send(key, id_of(batch, i))
      if not model.has(key) { model[key] = id_of(batch, i) }
    }

    for edit shard in shards { shard.collect(outbox) }
  }

  var held = Map<List<u64>, StateId>()
  for shard in shards {
    for position in 0..shard.size() { held[copy shard.key(position)] = shard.parent(position) }
  }

  expect held == model
  expect shards.sum(shard => shard.size()) == model.size
}
