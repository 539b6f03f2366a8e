import random
import ./flaps { folds_of }
import ./samples { random_sheet, uncut }

// Flips the whole stack until square 0 is front up and upright.
fn righted(stack: Stack) -> List<Spot> {
  Facing { mirrors_x, mirrors_y } = stack.spots[0].facing()
  stack.spots[..stack.size].map(spot => {
    thickness = stack.pile(spot.x(), spot.y()).count_ones()
    Spot(
      if mirrors_x { stack.width - 1 - spot.x() } else { spot.x() },
      if mirrors_y { stack.height - 1 - spot.y() } else { spot.y() },
      if mirrors_x != mirrors_y { thickness - 1 - spot.layer() } else { spot.layer() },
      Facing {
        mirrors_x: spot.facing().mirrors_x != mirrors_x,
        mirrors_y: spot.facing().mirrors_y != mirrors_y,
      },
    )
  })
}

test "a key takes from one word to seven" {
  (columns, rows, words) = each((1, 1, 1), (4, 4, 1), (6, 4, 2), (5, 5, 3), (6, 6, 4), (8, 8, 7))
  sheet = uncut(columns, rows)
  expect Codec(sheet).words == words
  expect Codec(sheet).decode(flat_key[..words]) == Stack.flat(sheet)
}

test "a key that follows the folds decodes to the folded stack" (seed: u64) {
  var rng = random.new(seed)
  sheet = random_sheet(edit rng, each(16, max_squares))
  codec = Codec(sheet)
  var stack = Stack.flat(sheet), key = flat_key
  for _ in 0..40 {
    fold = rng.choice(folds_of(sheet, stack)) else panic("a fold can always be opened")
    codec.apply(edit key, stack, fold)
    stack = stack.folded(fold)
    expect codec.decode(key[..codec.words]).spots[..stack.size] == righted(stack)
    expect codec.pile_count(key) == stack.layers[0].count_ones()
  }
}
