import random
import ./orbits { round_size }
import ./plain_search { PlainSearch }
import ./samples { random_sheet, symmetric_sheet }
import ./search { Limits }

test "births are put in order, however they bunch" (seed: u64) {
  var rng = random.new(seed)
  births = Set.of(List.filled_by(rng.below(100), _ => u64(rng.below(1 << rng.below(40))))).keys()
  cut = rng.below(births.size + 1)
  expect sorted_positions([births[..cut], births[cut..]])
    == births.map(birth => u32(births.count(other => other < birth)))
}

test "each stack has the rank and the lineage that the plain search gives it" (seed: u64) {
  var rng = random.new(seed)
  largest = each(8, 64)
  sheet = if rng.below(4) == 0 {
    random_sheet(edit rng, largest)
  } else {
    symmetric_sheet(edit rng, largest)
  }

  var orbits = Orbits(sheet), order = Order(orbits), plain = PlainSearch(sheet, Limits {})
  (codec, images) = (orbits.codec, orbits.group.size())
  for depth in 0..5 {
    order.prepare_for(orbits, depth + 1)
    var ranks = Map<Row, Int>(), births = Map<Row, Birth>()
    for shard, part in order.layers[depth].parts {
      for at, birth in order.births(orbits, depth, shard) {
        if birth == unborn { continue }
        contacts = codec.contacts(orbits.leader(depth, shard, at / images))
        dark = orbits.group.symmetries[at % images].apply(contacts)
        expect not ranks.has(dark)
        (ranks[dark], births[dark]) = (Int(part.ranks[at]), birth)
      }
    }

    expect ranks.size == plain.queues.sum(queue => queue.size)
    for number, queue in plain.queues {
      for position, key in queue {
        dark = codec.dark_of(plain.codec.decode(key))
        expect ranks[dark] == (position / 256 * queue_count + number) * 256 + position % 256
        if rng.below(ranks.size) > 0 { continue }
        expect order.lineage(orbits, depth, births[dark])
          == plain.lineage(key).map(step => codec.dark_of(plain.codec.decode(step)))
      }
    }

    if ranks.size > 40 or plain.advance() is not none { break }
    parents = orbits.newest_ids()
    orbits.begin_layer()
    for round in parents.chunks(round_size) { orbits.fold(round) }
  }
}
