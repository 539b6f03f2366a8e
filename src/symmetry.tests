import random
import ./contacts { Codec }
import ./flaps { folds_of }
import ./samples { slit, symmetric_sheet, uncut }
import ./stack { Stack }

test "a sheet has the symmetries that its slits leave it" {
  (columns, rows, slits, count) = each(
    (1, 1, List<[Int; 4]>(), 2),
    (5, 1, [], 4),
    (1, 5, [], 4),
    (4, 3, [], 8),
    (4, 4, [], 16),
    (8, 8, [[2, 4, 6, 4]], 8),
    (6, 6, [[2, 0, 2, 3], [4, 3, 4, 6]], 4),
    (4, 4, [[1, 0, 1, 2]], 2),
  )

  var sheet = uncut(columns, rows)
  for ends in slits { sheet.cut(slit(ends[0], ends[1], ends[2], ends[3])) }
  expect Group(sheet).size() == count
}

fn leader_of(group: Group, contacts: Contacts) -> Leader {
  match group.size() {
    2 => group.leader<2>(contacts)
    4 => group.leader<4>(contacts)
    8 => group.leader<8>(contacts)
    else => group.leader<16>(contacts)
  }
}

test "a stack's images have one leader, and combine as the table says" (seed: u64) {
  var rng = random.new(seed)
  sheet = symmetric_sheet(edit rng, 64)
  (codec, group) = (Codec(sheet), Group(sheet))
  var stack = Stack.flat(sheet)
  for _ in 0..rng.below(6) {
    stack = stack.folded(rng.choice(folds_of(sheet, stack)) else break)
  }

  contacts = codec.contacts(codec.dark_of(stack))
  images = group.symmetries.map(symmetry => symmetry.apply(contacts))
  leader = leader_of(group, contacts)
  expect images[leader.way] == leader.dark
  expect leader.is_symmetric == (images.count(image => image == leader.dark) > 1)
  for i, image in images {
    expect has(group.unchanging(contacts), i) == (image == contacts.dark)
  }

  first = rng.below(images.size)
  moved = codec.contacts(images[first])
  expect leader_of(group, moved).dark == leader.dark
  for second, symmetry in group.symmetries {
    whole = group.after[first][second]
    expect symmetry.apply(moved) == images[whole]
  }
}
