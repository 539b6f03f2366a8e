import random
import ./flaps { folds_of }
import ./samples { random_sheet, uncut }

test "a key takes from one word to six" {
  (columns, rows, words) = each((1, 1, 1), (4, 4, 1), (5, 5, 2), (6, 6, 4), (8, 8, 6))
  expect Codec(uncut(columns, rows)).words == words
}

test "a stack's key gives back its contacts, and where each square lies" (seed: u64) {
  var rng = random.new(seed)
  sheet = random_sheet(edit rng, each(4, 16, max_squares))
  codec = Codec(sheet)
  var stack = Stack.flat(sheet)
  for _ in 0..12 {
    fold = rng.choice(folds_of(sheet, stack)) else panic("a fold can always be opened")
    stack = stack.folded(fold)
    dark = codec.dark_of(stack)
    key = codec.key(dark)
    expect key[codec.words..].all(word => word == 0)
    expect codec.dark(words_by(k => if k < codec.words { key[k] } else { seed })) == dark
    expect codec.outside(dark).count_ones() == stack.layers[0].count_ones()

    light = codec.contacts(dark).light
    layout = codec.layout(dark)
    expect (layout.width, layout.height) == (stack.width, stack.height)
    (flips_x, flips_y) = (has(stack.mirrored_x, 0), has(stack.mirrored_y, 0))
    for square, spot in stack.spots[..stack.size] {
      toucher = identity.find_where(other => other != square and dark[other] == square)
      expect light[square] == (toucher else square)
      expect layout.xs[square] == if flips_x { stack.width - 1 - spot.x() } else { spot.x() }
      expect layout.ys[square] == if flips_y { stack.height - 1 - spot.y() } else { spot.y() }
      expect has(layout.mirrored_x, square) == (spot.facing().mirrors_x != flips_x)
      expect has(layout.mirrored_y, square) == (spot.facing().mirrors_y != flips_y)
    }
  }
}
