import ./brute_force { name_of, valid_steps }
import ./plain_key { flat_key }
import ./key_table { shard_count }
import ./order { unborn }
import ./paper { Paper }
import ./plain_search { PlainSearch }
import ./recipe { Recipe }
import ./samples { slit, uncut }

fn explored(sheet: Sheet) -> Search {
  var search = Search(sheet, Limits {})
  while search.advance() is none {}
  search
}

// Visits the depth, the birth and the number of piles of each stack that has been found.
fn each_stack(take search: Search, visit: fn(Search, Size, Birth, Int)) {
  search.prepare_births()
  for depth in 0..=search.depth {
    for shard in 0..shard_count {
      for at, birth in search.order.births(search.orbits, depth, shard) {
        if birth == unborn { continue }
        leader = search.orbits.leader(depth, shard, at / search.orbits.group.size())
        visit(search, depth, birth, search.orbits.codec.outside(leader).count_ones())
      }
    }
  }
}

fn single_piles(search: Search) -> Int {
  var count = 0
  each_stack(search, (_, _, _, piles) => { count += Int(piles == 1) })
  count
}

// This is OEIS A000136, which holds the first stamp face up, as keys do.
test "it finds the published number of ways to fold a strip of stamps" {
  for i, known in [1, 2, 6, 16, 50, 144, 462, 1392, 4536] {
    expect single_piles(explored(uncut(i + 1, 1))) == known
  }
}

// The long crease comes first (2 * 6 ways), second (4 * 2 * 2) or last (6 * 2). The rest of the 60
// ways to fold this map need more than straight folds.
test "it finds the 40 ways to fold a 3 by 2 map" {
  expect single_piles(explored(uncut(3, 2))) == 40
}

test "it reaches just the stacks that plain paper can, each once and by a route that works" {
  (columns, rows, slits) = each((5, 1, 0), (2, 2, 0), (2, 2, 1), (3, 2, 0), (2, 3, 1), (3, 2, 2))
  var sheet = uncut(columns, rows)
  for x in 0..slits { sheet.cut(slit(x, 1, x + 1, 1)) }

  var pending: List<Paper> = [Paper.flat(sheet)], expected = Set.of([name_of(Paper.flat(sheet))])
  while pending.pop() is some(paper) {
    for step in valid_steps(paper) {
      next = paper.folded(step)
      if expected.add(name_of(next)) { pending.push(next) }
    }
  }

  var found = List<Text>()
  each_stack(explored(sheet), (search, depth, birth, _) => {
    (steps, _) = search.route(depth, birth)
    found.push(name_of(Paper.following(sheet, Recipe { steps })))
  })

  expect found.sorted() == expected.keys().sorted()
}

test "each stack is counted at the number of steps that it takes on plain paper" {
  sheet = brute_force.small_sheets()[each(0..brute_force.small_sheets().size)]
  var search = Search(sheet, Limits {}), counts: List<Int> = [1]
  while search.advance() is none { counts.push(search.newest_count) }
  expect counts == brute_force.packets_by_depth(sheet).map(layer => Int(layer.size))
}

test "a depth that takes several batches has the states that one Set would" {
  var sheet = uncut(5, 4)
  sheet.cut(slit(1, 2, 3, 2))
  codec = plain_key.Codec(sheet)
  var search = Search(sheet, Limits {}), seen = Set.of([flat_key]), newest = seen.keys()
  var folded = 0
  while folded <= 256 * 64 {
    folded = newest.size
    known = seen.size
    for known_key in newest {
      stack = codec.decode(known_key)
      for fold in folds_of(sheet, stack) {
        var next = copy known_key
        codec.apply(edit next, stack, fold)
        seen.add(next)
      }
    }

    newest = copy seen.keys()[known..]
    expect search.advance() is none
    expect search.newest_count == newest.size
  }
}

test "a layer is cut short where the plain search cuts it" {
  set_time_limit(120s)
  (sheet, max_states) = each((uncut(12, 1), 30_000), (uncut(5, 4), 40_000))
  var search = Search(sheet, Limits { max_states })
  var plain = PlainSearch(sheet, Limits { max_states })
  loop {
    stop = search.advance()
    expect stop == plain.advance() and search.state_count == plain.parents.size
    if stop is not none { break }
  }

  expect search.cut is not none
}

test "a layer is cut in the same place if its parents are folded only as they're needed" {
  set_time_limit(120s)
  (sheet, max_states) = each((uncut(13, 1), 40_000), (uncut(5, 4), 40_000))
  var whole = Search(sheet, Limits { max_states })
  while whole.advance() is none {}

  var search = Search(sheet, Limits { max_folds: whole.depth - 1 })
  while search.advance() is none {}
  parents = search.orbits.newest_ids()
  search.orbits.begin_layer()
  expect search.fill(parents, max_states - search.state_count) == whole.newest_count
  expect search.cut == whole.cut and search.cut is not none
}

test "a layer that was wrongly expected to overflow is finished, and the search goes on" {
  var search = Search(uncut(3, 3), Limits {})
  _ = search.advance()
  parents = search.orbits.newest_ids()
  search.orbits.begin_layer()
  search.newest_count = search.fill(parents, 1000)
  (search.state_count, search.depth) = (search.state_count + search.newest_count, 2)
  while search.advance() is none {}
  expect search.cut is none and search.state_count == explored(uncut(3, 3)).state_count
}

test "it says why it stopped" {
  (limits, stop) = each(
    (Limits {}, Stop.exhausted),
    (Limits { max_folds: 2 }, Stop.fold_limit),
    (Limits { max_states: 1 }, Stop.state_limit),
    (Limits { max_states: 10 }, Stop.state_limit),
  )

  var search = Search(uncut(3, 2), limits)
  while search.advance() is none {}
  expect search.advance() == stop
}
