import random
import ./plain_slits { all_sets, edges_of, inner_edges, rank_of }
import ./samples { random_sheet, slit, uncut }

fn first_sets(sheet: Sheet, most: SlitCount, limit: Int = Int.max_value()) -> List<List<Slit>> {
  var sets = SlitSets(sheet, most), found = List<List<Slit>>()
  while found.size < limit and sets.next() is some(slitted) {
    expect slitted.sheet.slits == sheet.slits + slitted.added
    found.push(slitted.added)
  }

  found
}

test "the sets go by their count, then their length, then their numbers" {
  expect first_sets(uncut(3, 2), 1) == [
    [],
    [slit(0, 1, 1, 1)],
    [slit(1, 0, 1, 1)],
    [slit(1, 1, 1, 2)],
    [slit(1, 1, 2, 1)],
    [slit(2, 0, 2, 1)],
    [slit(2, 1, 2, 2)],
    [slit(2, 1, 3, 1)],
    [slit(0, 1, 2, 1)],
    [slit(1, 1, 3, 1)],
  ]

  expect first_sets(uncut(4, 4), 1).size == 1 + 54
}

test "a strip can't be slit" {
  (columns, rows) = each((1, 1), (64, 1), (1, 64))
  expect first_sets(uncut(columns, rows), 4) == [[]]
}

test "a small sheet has just the sets that brute force finds, in the same order" {
  (columns, rows) = each((2, 2), (3, 2), (2, 4), (5, 2), (3, 3))
  (sheet, most) = (uncut(columns, rows), each(1..5))
  expect first_sets(sheet, most) == all_sets(sheet, [], most)
}

// Keeps leave only the edges nearest to one corner of a square, so that brute force can try them.
test "so has a sheet of any size, with any slits and keeps" (seed: u64, most: SlitCount) {
  var rng = random.new(seed)
  var sheet = random_sheet(edit rng, 4 + rng.below(61))
  cut = sheet.slits.flat_map(edges_of)
  (x, y) = (rng.below(sheet.columns + 1), rng.below(sheet.rows + 1))
  var keeps = inner_edges(sheet).filter(edge => not cut.has(edge))
  rng.shuffle(edit keeps)
  keeps.sort_by(edge => (edge.from.x - x).abs() + (edge.from.y - y).abs())
  keeps.remove_range(0, min(keeps.size, 8))
  for line in keeps { sheet.keep(line) }
  expect first_sets(sheet, most) == all_sets(sheet, keeps, most)
}

test "the largest sheets give their first sets without listing the rest" {
  (columns, rows, singles) = each((8, 8, 14 * 35), (32, 2, 527 + 31 * 2), (2, 32, 527 + 31 * 2))
  sets = first_sets(uncut(columns, rows), 4, 2000)
  expect sets.size == 2000 and sets.count(set => set.size == 1) == singles
  for i in 1..sets.size { expect rank_of(sets[i - 1]) < rank_of(sets[i]) }
}
