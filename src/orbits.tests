import random
import ./flaps { folds_of }
import ./samples { symmetric_sheet }
import ./stack { Stack }

test "each layer's orbits have the stacks that one Set would" (seed: u64) {
  var rng = random.new(seed)
  sheet = symmetric_sheet(edit rng, each(6, 20))
  var orbits = Orbits(sheet), seen = Set.of([identity]), newest: List<Stack> = [Stack.flat(sheet)]
  while 0 < newest.size < 30 {
    var next = List<Stack>(), expected = Set<Row>()
    for stack in newest {
      for fold in folds_of(sheet, stack) {
        folded = stack.folded(fold)
        dark = orbits.codec.dark_of(folded)
        if seen.add(dark) {
          next.push(folded)
          expected.add(dark)
        }
      }
    }

    parents = orbits.newest_ids()
    orbits.begin_layer()
    for round in parents.chunks(5) { orbits.fold(round) }

    var found = Set<Row>()
    for id in orbits.newest_ids() {
      (shard, offset) = shard_and_offset(id)
      contacts = orbits.codec.contacts(orbits.leader(orbits.depth(), shard, offset))
      for symmetry in orbits.group.symmetries { found.add(symmetry.apply(contacts)) }
    }

    expect found == expected and orbits.newest_stacks() == expected.size
    newest = next
  }
}
