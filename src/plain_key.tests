// The plain form of contacts.stet, a square at a time. The plain search hashes these keys.
import random
import ./flaps { folds_of }
import ./samples { random_sheet, uncut }
import ./sheet { Sheet, Square, Squares, first_of, has, max_squares, only }
import ./spot { Facing, Spot }
import ./stack { Fold, Stack }

// 64 fields of six bits, at ten to a word.
const max_words = 7

// A square's field is its number XOR that of the square that it touches, or 0 if it touches none.
// Only the first `Codec.words` words are used.
pub type StackKey = [u64; max_words]

pub const flat_key: StackKey = [0; max_words]

pub type WordCount = Int where 1 <= it <= max_words
type WordIndex = Int where 0 <= it < max_words
type Shift = Int where 0 <= it < 64

data Field { word: WordIndex, shift: Shift }

// A hinge, and the way that it leads on the flat sheet.
data Link { from: Square, to: Square, dx: i8, dy: i8 }

pub type Codec {
  pub readonly words: WordCount,
  field_mask: u64,
  fields: List<Field>,
  dark_fronts: Squares,
  tree: List<Link>,
}

pub fn Codec.new(sheet: Sheet) -> Codec {
  bits = max(u64(sheet.size() - 1).bit_width(), 1)
  per_word = 64 / bits
  var dark_fronts: Squares = 0
  for square in 0..sheet.size() {
    if (square % sheet.columns + square / sheet.columns) % 2 == 0 { dark_fronts |= only(square) }
  }

  Codec {
    words: sheet.size().ceil_div(per_word),
    field_mask: (u64(1) << bits) - 1,
    fields: List.filled_by(sheet.size(), i => Field {
      word: i / per_word,
      shift: i % per_word * bits,
    }),
    dark_fronts,
    tree: spanning_tree(sheet),
  }
}

// Changes the key of `stack` into that of `stack.folded(fold)`.
pub inline fn Codec.apply(self, edit key: StackKey, stack: Stack, fold: Fold) {
  dark_near = @dark_fronts ^ stack.mirrored_x ^ stack.mirrored_y
  var remaining = fold.flap
  while remaining != 0 {
    spot = stack.spots[first_of(remaining)]
    pile = stack.pile(spot.x(), spot.y())
    remaining &= ~pile

    staying = pile & ~fold.flap
    if staying != 0 {
      gap = (if fold.swing is :forward { staying } else { pile & fold.flap }).count_ones()
      (far, near) = (pile & stack.layers[gap - 1], pile & stack.layers[gap])
      @toggle_contact(edit key, pile & dark_near != 0, far, near)
    }

    (x, y) = fold.across(spot)
    opposite = stack.pile(x, y)
    if opposite != 0 {
      (moving, still) = (stack.outermost(pile, fold.swing), stack.outermost(opposite, fold.swing))
      (far, near) = if fold.swing is :forward { (still, moving) } else { (moving, still) }
      @toggle_contact(edit key, opposite & dark_near != 0, far, near)
    }
  }
}

// `far` and `near` each hold one square. The dark faces of their pile all look the same way.
inline fn Codec.toggle_contact(
  self,
  edit key: StackKey,
  is_dark_near: Bool,
  far: Squares,
  near: Squares,
) {
  field = @fields[first_of(if is_dark_near { far } else { near })]
  key[field.word] ^= u64(first_of(far) ^ first_of(near)) << field.shift
}

// Returns the square itself if its dark face is on the outside.
inline fn Codec.touched_by(self, key: [u64], square: Square) -> Square {
  field = @fields[square]
  square ^ Int((key[field.word] >> field.shift) & @field_mask)
}

// This is much quicker than decoding. Each pile has exactly one dark face on the outside.
pub inline fn Codec.pile_count(self, key: [u64]) -> Int {
  var count = 0
  for square in 0..@fields.size { count += Int(@touched_by(key, square) == square) }
  count
}

// Returns the stack, held so that square 0 is front up and upright.
pub fn Codec.decode(self, key: [u64]) -> Stack {
  size = @fields.size
  var touched = [u8(0); max_squares], covered: Squares = 0
  for square in 0..size {
    other = @touched_by(key, square)
    touched[square] = u8(other)
    covered |= only(other) & ~only(square)
  }

  // Go through each pile from its light end, and name the pile for the square there.
  var piles = [u8(0); max_squares], depths = [u8(0); max_squares], deepest = [u8(0); max_squares]
  for end in 0..size {
    if has(covered, end) { continue }
    var square = u8(end), depth: u8 = 0
    loop {
      (piles[square], depths[square]) = (u8(end), depth)
      if touched[square] == square { break }
      (square, depth) = (touched[square], depth + 1)
    }

    deepest[end] = depth
  }

  // A flat hinge leads to the next pile, and a folded one mirrors what's beyond it.
  var xs = [i8(0); max_squares], ys = [i8(0); max_squares], facings = [Facing {}; max_squares]
  var left: i8 = 0, top: i8 = 0
  for link in @tree {
    var x = xs[link.from], y = ys[link.from], facing = facings[link.from]
    if piles[link.from] != piles[link.to] {
      x += if facing.mirrors_x { -link.dx } else { link.dx }
      y += if facing.mirrors_y { -link.dy } else { link.dy }
    } else if link.dx != 0 {
      facing.mirrors_x = not facing.mirrors_x
    } else {
      facing.mirrors_y = not facing.mirrors_y
    }

    (xs[link.to], ys[link.to], facings[link.to]) = (x, y, facing)
    (left, top) = (min(left, x), min(top, y))
  }

  Stack(size, square => {
    facing = facings[square]
    is_dark_near = has(@dark_fronts, square) == (facing.mirrors_x == facing.mirrors_y)
    layer = if is_dark_near { depths[square] } else { deepest[piles[square]] - depths[square] }
    Spot(Int(xs[square]) - left, Int(ys[square]) - top, Int(layer), facing)
  })
}

// Returns hinges that reach every square from square 0, each from a square that's been reached.
fn spanning_tree(sheet: Sheet) -> List<Link> {
  var links = List<Link>()
  for square in 0..sheet.size() {
    for (hinges, dx, dy) in [
      (sheet.hinges.east, i8(1), i8(0)),
      (sheet.hinges.south, i8(0), i8(1)),
    ] {
      if not has(hinges, square) { continue }
      other = square + dx + dy * sheet.columns
      links.push(Link { from: square, to: other, dx, dy })
      links.push(Link { from: other, to: square, dx: -dx, dy: -dy })
    }
  }

  var tree = List<Link>(), reached = only(0)
  while links.first_where(each => has(reached, each.from) and not has(reached, each.to))
      is some(link) {
    tree.push(link)
    reached |= only(link.to)
  }

  tree
}

// Flips the whole stack until square 0 is front up and upright.
fn righted(stack: Stack) -> List<Spot> {
  Facing { mirrors_x, mirrors_y } = stack.spots[0].facing()
  stack.spots[..stack.size].map(spot => {
    thickness = stack.pile(spot.x(), spot.y()).count_ones()
    Spot(
      if mirrors_x { stack.width - 1 - spot.x() } else { spot.x() },
      if mirrors_y { stack.height - 1 - spot.y() } else { spot.y() },
      if mirrors_x != mirrors_y { thickness - 1 - spot.layer() } else { spot.layer() },
      Facing {
        mirrors_x: spot.facing().mirrors_x != mirrors_x,
        mirrors_y: spot.facing().mirrors_y != mirrors_y,
      },
    )
  })
}

test "a key takes from one word to seven" {
  (columns, rows, words) = each((1, 1, 1), (4, 4, 1), (6, 4, 2), (5, 5, 3), (6, 6, 4), (8, 8, 7))
  sheet = uncut(columns, rows)
  expect Codec(sheet).words == words
  expect Codec(sheet).decode(flat_key[..words]) == Stack.flat(sheet)
}

test "a key that follows the folds decodes to the folded stack" (seed: u64) {
  var rng = random.new(seed)
  sheet = random_sheet(edit rng, each(16, max_squares))
  codec = Codec(sheet)
  var stack = Stack.flat(sheet), key = flat_key
  for _ in 0..40 {
    fold = rng.choice(folds_of(sheet, stack)) else panic("a fold can always be opened")
    codec.apply(edit key, stack, fold)
    stack = stack.folded(fold)
    expect codec.decode(key[..codec.words]).spots[..stack.size] == righted(stack)
    expect codec.pile_count(key) == stack.layers[0].count_ones()
  }
}
