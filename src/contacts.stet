// The form in which the search stores a stack: one word for a 4 by 4 sheet, and six for 8 by 8.
//
// Color the front of the sheet like a chessboard, and the back with the opposite colors. However
// it's folded, a dark face can only lie against a light one. So a key records just one thing for
// each square: which square its dark face touches. That gives the piles and their order. A hinge is
// folded just when both of its squares are in one pile, which gives every location and facing.
//
// Moving, turning or flipping a packet doesn't change what touches what, so duplicates get the same
// key with no work.
part contacts_meaning, proofs/contacts, proofs/piles, proofs/layout

import ./row {
  Bits, Row, Scattered, Words, blend, byte_at, field_of, gathered, has_small_bytes, highest,
  identity, identity_is_right, is_scattered, lowest, pick, row_of, scatter, spread, squares_where,
  squeezed, to_row, to_words, words_by,
}
import ./rules { Folding, Hold, Lie, Turn, has_each_once, is_untorn, keeps_rules }
import ./sheet { Length, Sheet, Square, Squares, has, max_squares, only }
import ./stack { Stack }

// The square that each face touches, or its own square if it's on the outside of its pile.
pub data Contacts { dark: Row = identity, light: Row = identity }

// Where each square lies, with the stack held so that square 0 is front up and upright. The
// leftmost column and the top row are both 0.
pub data Layout {
  xs: Row,
  ys: Row,
  piles: Row,  // A pile is named for the square whose dark face is on its outside.
  width: Length,
  height: Length,
  mirrored_x: Squares,
  mirrored_y: Squares,
  dark_near: Squares,  // The squares whose dark face looks toward the viewer.
}

// Every square but 0 hangs by one hinge from a parent that's nearer to square 0.
data Tree {
  // Each square's parent, and then its ancestors 2, 4, 8 and more steps up.
  ancestors: List<Row>,
  // The way from the parent on the flat sheet, with 255 for -1.
  steps_x: Row,
  steps_y: Row,
} where 1 <= ancestors.size <= 6

// The most is for 64 fields of six bits.
pub type WordCount = Int where 1 <= it <= 6

pub type Codec {
  pub readonly size: Length,
  pub readonly squares: Squares,
  pub readonly dark_fronts: Squares,
  pub readonly bits: Bits,
  pub readonly words: WordCount,  // A key has this many.
  pub readonly sheet: ProofOnly<Sheet>,
  tree: Tree,
}
  claim @size == @sheet.size() and @tree.spans(@sheet)
  claim every k in 0..@size {
    has_bit(@dark_fronts, k) == ((k % @sheet.columns + k / @sheet.columns) % 2 == 0)
  }
  claim @size <= 1 << @bits and @size * @bits <= 64 * @words
  claim every square in 0..max_squares { has_bit(@squares, square) == (square < @size) }

pub fn Codec.new(sheet: Sheet) -> Codec {
  claim result.sheet == sheet

  bits = max(u64(sheet.size() - 1).bit_width(), 1)
  Codec {
    size: sheet.size(),
    squares: sheet.squares(),
    dark_fronts: sheet.squares()
      & squares_where(square => (square % sheet.columns + square / sheet.columns) % 2 == 0),
    bits,
    words: (sheet.size() * bits).ceil_div(64),
    sheet: proof_only(sheet),
    tree: spanning_tree(sheet),
  }
}

// For each width, the bytes that hold a key's bits when its words have been squeezed, and the
// reverse.
const closing_up: List<Row> = List.filled_by(7, bits => {
  row_of(k => if k < 8 * bits { u8(k / bits * 8 + k % bits) } else { 63 })
})

const opening_up: List<Row> = List.filled_by(7, bits => row_of(k => u8(k / 8 * bits + k % 8)))

// A square's field is its number XOR that of the square that it touches.
inline fn fields_of(dark: Row) -> Words {
  claim every k in 0..max_squares { byte_at(result, k) == dark[k] ^ u8(k) }

  to_words(row_of(k => dark[k] ^ identity[k]))
}

// Unused words are 0.
pub inline fn Codec.key(self, dark: Row) -> Words {
  claim if @fits(dark) { is_packed(result, fields_of(dark), @bits) } by {
    fields_are_small(self, dark)
  }

  fields = fields_of(dark)
  bits = @bits
  closed_up(words_by(k => squeezed(fields[k], bits)), bits)
}

inline fn closed_up(words: Words, bits: Bits) -> Words {
  claim every k in 0..max_squares {
    byte_at(result, k)
      == if k < 8 * bits { byte_of(words[k / bits], k % bits) } else { byte_of(words[7], 7) }
  }

  proof tables_are_right(bits)
  to_words(pick(to_row(words), closing_up[bits]))
}

// Each word gets the fields of eight squares, with other bits above them.
inline fn opened_up(key: Words, bits: Bits) -> Words {
  claim every k in 0..max_squares { byte_at(result, k) == byte_at(key, k / 8 * bits + k % 8) }

  proof tables_are_right(bits)
  to_words(pick(to_row(key), opening_up[bits]))
}

// Undoes `key`, whatever is in the unused words.
pub inline fn Codec.dark(self, key: Words) -> Row {
  claim every k in 0..max_squares {
    result[k]
      == if k < @size { field_of(opened_up(key, @bits)[k / 8], @bits, k % 8) ^ k } else { k }
  }

  bits = @bits
  opened = opened_up(key, bits)
  proof identity_is_right()
  fields = to_row(words_by(k => spread(opened[k], bits)))
  blend(@squares, row_of(k => fields[k] ^ identity[k]), identity)
}

// The squares whose face is on the outside. There's one of each color for each pile.
pub inline fn Codec.outside(self, touched: Row) -> Squares {
  claim every k in 0..max_squares { has_bit(result, k) == (k < @size and touched[k] == k) }

  @squares & squares_where(k => touched[k] == identity[k])
}

// Works out what each light face touches.
pub inline fn Codec.invert(self, dark: Row, edit light: Scattered) {
  claim if @fits(dark) { is_inverse(dark, gathered(light)) }

  targets = row_of(k => if dark[k] == identity[k] { 64 } else { dark[k] })
  scatter(edit light, identity, targets, @size)
  proof if @fits(dark) { scattering_inverts(self, dark, targets, light) }
}

pub inline fn Codec.contacts(self, dark: Row) -> Contacts {
  claim result.dark == dark and if @fits(dark) { is_inverse(dark, result.light) }

  var light = [u8(0); 2 * max_squares]
  @invert(dark, edit light)
  Contacts { dark, light: gathered(light) }
}

// Follows the contacts of one color from each square to the outside of its pile.
pub inline fn Codec.pile_ends(self, touched: Row) -> Row {
  claim @are_ends(result, touched)

  var ends = touched
  for round in 0..@bits {
    // Each round doubles the length of the walk.
    invariant every k in 0..max_squares {
      if @fits(touched) { ends[k] == walked(touched, k, 1 << round) }
    }

    prove every k in 0..max_squares {
      walked(touched, walked(touched, k, 1 << round), 1 << round)
        == walked(touched, k, 1 << (round + 1))
    } by {
      walks_add_up(touched, k, 1 << round, 1 << round)
    }

    ends = pick(ends, ends)
  }

  ends
}

// A flat hinge leads to the next pile, and a folded one mirrors what's beyond it. Each square adds
// up its path to square 0, in strides that double.
pub inline fn Codec.layout(self, dark: Row) -> Layout {
  claim @is_layout_of(result, dark)

  piles = @pile_ends(dark)
  parents = pick(piles, @tree.ancestors[0])
  folded = squares_where(k => piles[k] == parents[k])
  (mirrored_x, mirrored_y) = @tree.mirrored(folded)
  steps =
    (flat_steps(@tree.steps_x, folded, mirrored_x), flat_steps(@tree.steps_y, folded, mirrored_y))
  offsets = @tree.path_sums(steps.0, steps.1)
  ((xs, width), (ys, height)) = (from_zero(offsets.0), from_zero(offsets.1))
  dark_near = @dark_fronts ^ mirrored_x ^ mirrored_y
  layout = Layout { xs, ys, piles, width, height, mirrored_x, mirrored_y, dark_near }
  proof layout_is_right(self, dark, layout, folded, steps, offsets)
  layout
}

// The squares that are mirrored from side to side, and from top to bottom. A square is `folded` if
// it's in its parent's pile.
inline fn Tree.mirrored(self, folded: Squares) -> (Squares, Squares) {
  claim @are_mirrored(result.0, true, folded) and @are_mirrored(result.1, false, folded)

  (steps_x, steps_y, zeros) = (@steps_x, @steps_y, [u8(0); max_squares])
  var mirrors = blend(folded, row_of(k => (steps_x[k] & 1) | (steps_y[k] +% steps_y[k]) & 2), zeros)
  for round, ancestors in @ancestors {
    invariant every k in 0..max_squares {
      (mirrors[k] & 1 != 0) == @is_flipped(true, folded, round, k)
    }

    invariant every k in 0..max_squares {
      (mirrors[k] & 2 != 0) == @is_flipped(false, folded, round, k)
    }

    earlier = pick(mirrors, ancestors)
    mirrors = row_of(k => mirrors[k] ^ earlier[k])
  }

  (squares_where(k => mirrors[k] & 1 != 0), squares_where(k => mirrors[k] & 2 != 0))
}

// The way from each square's parent along one axis of the packet.
inline fn flat_steps(steps: Row, folded: Squares, mirrored: Squares) -> Row {
  claim are_flat_steps(result, steps, folded, mirrored)

  blend(folded, [0; max_squares], blend(mirrored, row_of(k => 0 -% steps[k]), steps))
}

inline fn Tree.path_sums(self, steps_x: Row, steps_y: Row) -> (Row, Row) {
  claim @are_sums(result.0, steps_x, @ancestors.size)
    and @are_sums(result.1, steps_y, @ancestors.size)

  var xs = steps_x, ys = steps_y
  for ancestors in @ancestors {
    (earlier_x, earlier_y) = (pick(xs, ancestors), pick(ys, ancestors))
    (xs, ys) = (row_of(k => xs[k] +% earlier_x[k]), row_of(k => ys[k] +% earlier_y[k]))
  }

  (xs, ys)
}

// Moves the least of some offsets from square 0 to 0, and returns their span too. No square is more
// than 63 from square 0.
inline fn from_zero(offsets: Row) -> (Row, Length) {
  claim is_shifted(result.0, result.1, offsets)

  raised = row_of(k => offsets[k] +% 64)
  least = lowest(raised)
  (row_of(k => raised[k] -% least), Int(highest(raised)) - least + 1)
}

// What each dark face touches in a stack, however it's held.
pub fn Codec.dark_of(self, stack: Stack) -> Row {
  dark_near = @dark_fronts ^ stack.mirrored_x ^ stack.mirrored_y
  row_of(square => {
    spot = stack.spots[square]
    layer = spot.layer() + if has(dark_near, square) { 1 } else { -1 }
    touched = stack.pile(spot.x(), spot.y()) & (stack.layers.get(layer) else 0)
    u8(if square >= @size or touched == 0 { square } else { touched.trailing_zeros() })
  })
}

// The search is breadth first, to keep the paths short.
fn spanning_tree(sheet: Sheet) -> Tree {
  claim result.spans(sheet)

  var parents = [u8(0); max_squares], steps_x = [u8(0); max_squares], steps_y = [u8(0); max_squares]
  var queue: List<Square> = [0], reached = only(0)
  for at in 0..sheet.size() {
    from = queue[at]
    for (dx, dy) in [(1, 0), (-1, 0), (0, 1), (0, -1)] {
      invariant are_hung(sheet, reached, parents, steps_x, steps_y)

      to = Square.of(from + dx + dy * sheet.columns) else continue
      hinges = if dy == 0 { sheet.hinges.east } else { sheet.hinges.south }
      if has(reached, to) or not has(hinges, min(from, to)) { continue }
      prove hangs(sheet, to, from, u8.wrap(dx), u8.wrap(dy))
      (parents[to], steps_x[to], steps_y[to]) = (u8(from), u8.wrap(dx), u8.wrap(dy))
      reached |= only(to)
      queue.push(to)
    }
  }

  if reached != sheet.squares() { panic("a sheet is in one piece") }
  var ancestors: List<Row> = [parents], higher = pick(parents, parents)
  while highest(higher) != 0 {
    invariant ancestors.size > 0 and ancestors[0] == parents and are_doubled(ancestors)
    invariant is_doubled(higher, ancestors[ancestors.size - 1])

    ancestors.push(higher)
    higher = pick(higher, higher)
  }

  Tree { ancestors, steps_x, steps_y }
}
