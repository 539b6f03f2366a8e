// The flat sheet: a grid of squares, joined by hinges wherever no slit has been cut.
part proofs/sheet

import ./grid { Point }

pub const max_squares = 64

// Squares are numbered in reading order, as seen from the front.
pub type Square = Int where 0 <= it < max_squares

// A set of squares, with a bit for each.
pub type Squares = u64

pub type Length = Int where 1 <= it <= max_squares

pub inline fn only(square: Square) -> Squares {
  claim every k in 0..max_squares { has_bit(result, k) == (k == square) }

  u64(1) << square
}

pub inline fn has(squares: Squares, square: Square) -> Bool { (squares >> square) & 1 == 1 }

pub spec fn is_within(part: Squares, whole: Squares) -> Bool {
  every k in 0..max_squares {
    if has_bit(part, k) { has_bit(whole, k) }
  }
}

pub inline fn first_of(squares: Squares) -> Square {
  require squares != 0
  claim has_bit(squares, result)

  squares.trailing_zeros()
}

pub inline fn each_square(squares: Squares, visit: fn(Square)) {
  var remaining = squares
  while remaining != 0 {
    visit(first_of(remaining))
    remaining &= remaining - 1
  }
}

// A hinge is named by the square on its left, if it's in `east`, or above it, if it's in `south`.
pub data Hinges { east: Squares = 0, south: Squares = 0 }

pub inline fn Hinges.without(self, other: Hinges) -> Hinges {
  Hinges { east: @east & ~other.east, south: @south & ~other.south }
}

fn Hinges.union(self, other: Hinges) -> Hinges {
  Hinges { east: @east | other.east, south: @south | other.south }
}

pub fn Hinges.is_empty(self) -> Bool { @east | @south == 0 }

pub spec fn Hinges.has(self, square: Int, is_sideways: Bool) -> Bool {
  has_bit(if is_sideways { @east } else { @south }, square)
}

// A cut along a grid line, between two corners of squares. The sheet's top left corner is 0,0.
pub data Slit { from: Point, to: Point }

// Whether a line runs along the right edge of a square, if `is_sideways`, or else its bottom edge.
pub spec fn Slit.runs_along(self, square: Int, is_sideways: Bool, columns: Length) -> Bool {
  (x, y) = (square % columns, square / columns)
  if is_sideways {
    @from.x == x + 1 and @to.x == x + 1 and min(@from.y, @to.y) <= y < max(@from.y, @to.y)
  } else {
    @from.y == y + 1 and @to.y == y + 1 and min(@from.x, @to.x) <= x < max(@from.x, @to.x)
  }
}

pub type SlitError = off_sheet | not_straight | on_border | cuts_apart | kept_and_cut

// `noun` is "slit" or "keep".
pub fn SlitError.message(self, noun: Str) -> Text {
  match self {
    :off_sheet => "the {noun} goes off the sheet"
    :not_straight => "a {noun} has to run along one grid line, between two different corners"
    :on_border => "the {noun} runs along the border of the sheet"
    :cuts_apart => "the slit would cut the sheet into pieces"
    :kept_and_cut => "a slit and a keep can't share an edge"
  }
}

pub type Sheet {
  pub readonly columns: Length,
  pub readonly rows: Length,
  pub readonly hinges: Hinges,
  pub readonly slits: List<Slit> = [],
  pub readonly kept: Hinges = Hinges {},  // These can't be cut.
  uncut_hinges: Hinges,
} where columns * rows <= max_squares
  claim @hinges.are_inside(@columns, @rows)
  // No hinge that's kept is ever cut.
  claim is_within(@kept.east, @hinges.east) and is_within(@kept.south, @hinges.south)

// No hinge leads off the sheet.
spec fn Hinges.are_inside(self, columns: Length, rows: Length) -> Bool {
  every k in 0..max_squares {
    (if has_bit(@east, k) { k + 1 < columns * rows and k % columns + 1 < columns })
      and (if has_bit(@south, k) { k + columns < columns * rows })
  }
}

// Whether a hinge joins square `a` to `b`, which is on its right if `is_sideways`, or else below
// it.
pub spec fn Sheet.joins(self, a: Int, b: Int, is_sideways: Bool) -> Bool {
  claim if result { 0 <= a < b < @size() }

  if is_sideways {
    has_bit(@hinges.east, a) and b == a + 1
  } else {
    has_bit(@hinges.south, a) and b == a + @columns
  }
}

// Returns none unless that makes from 1 to 64 squares.
pub fn Sheet.uncut(columns: Int, rows: Int) -> Sheet? {
  width = try Length.of(columns)
  height = try Length.of(rows)
  size = try Length.of(width * height)
  var hinges = Hinges {}
  for square in 0..size {
    if square % width < width - 1 { hinges.east |= only(square) }
    if square / width < height - 1 { hinges.south |= only(square) }
  }

  Sheet { columns: width, rows: height, hinges, uncut_hinges: hinges }
}

pub inline fn Sheet.size(self) -> Length { @columns * @rows }

pub inline fn Sheet.squares(self) -> Squares {
  claim every k in 0..max_squares { has_bit(result, k) == (k < @size()) }

  u64.max_value() >> (max_squares - @size())
}

pub fn Sheet.is_slit_right_of(self, column: Int, row: Int) -> Bool {
  column < @columns - 1 and not has(@hinges.east, row * @columns + column)
}

pub fn Sheet.is_slit_below(self, column: Int, row: Int) -> Bool {
  row < @rows - 1 and not has(@hinges.south, row * @columns + column)
}

// The hinges that a line runs along, whether or not they've been cut.
fn Sheet.hinges_along(self, line: Slit) -> Hinges {
  claim if succeeds {
    every k in 0..max_squares {
      has_bit(result.east, k) == line.runs_along(k, true, @columns)
        and has_bit(result.south, k) == line.runs_along(k, false, @columns)
    }
  }

  (left, right) = (min(line.from.x, line.to.x), max(line.from.x, line.to.x))
  (top, bottom) = (min(line.from.y, line.to.y), max(line.from.y, line.to.y))
  if left < 0 or top < 0 or right > @columns or bottom > @rows { fail SlitError.off_sheet }
  if (left == right) == (top == bottom) { fail SlitError.not_straight }
  if right == 0 or bottom == 0 or left == @columns or top == @rows { fail SlitError.on_border }

  var along = Hinges {}
  for y in top..bottom {
    invariant along.south == 0 and every k in 0..max_squares {
      has_bit(along.east, k) == (k % @columns == left - 1 and top <= k / @columns < y)
    }

    along.east |= only(y * @columns + left - 1)
  }

  for x in left..right {
    invariant every k in 0..max_squares {
      has_bit(along.south, k) == (k / @columns == top - 1 and left <= k % @columns < x)
    }

    along.south |= only((top - 1) * @columns + x)
  }

  along
}

// Whether none of the edges along a line has been cut.
pub fn Sheet.is_joined_along(self, line: Slit) -> Bool {
  @hinges_along(line).without(@hinges).is_empty()
}

// No squares can come away from the first without a cut.
pub spec fn Sheet.is_in_one_piece(self) -> Bool {
  every squares: Squares {
    if has_bit(squares, 0) and @comes_away(squares, Hinges {}) { is_within(@squares(), squares) }
  }
}

// Whether this is the `original` with just these slits added, none of which runs along a kept
// hinge.
pub spec fn Sheet.is_cut_from(self, original: Sheet, added: [Slit]) -> Bool {
  @columns == original.columns
    and @rows == original.rows
    and @kept == original.kept
    and @slits == original.slits + added
    and every k in 0..max_squares {
      every is_sideways: Bool {
        if any slit in added { slit.runs_along(k, is_sideways, @columns) } {
          not @hinges.has(k, is_sideways) and not @kept.has(k, is_sideways)
        } else {
          @hinges.has(k, is_sideways) == original.hinges.has(k, is_sideways)
        }
      }
    }
}

pub fn Sheet.cut(edit self, slit: Slit) {
  claim if fails { identical(self, old self) }
  claim if succeeds { @is_in_one_piece() and @is_cut_from(old self, [slit]) }

  severed = @hinges_along(slit)
  if @kept.without(severed) != @kept { fail SlitError.kept_and_cut }
  if @piece(only(0), severed) != @squares() { fail SlitError.cuts_apart }

  @hinges = @hinges.without(severed)
  @slits.push(slit)
  proof cutting_severs(old self, self, severed)
}

// From now on, no slit can run along any part of this line.
pub fn Sheet.keep(edit self, line: Slit) {
  claim identical(self, Sheet { ..old self, kept: @kept })
  claim if succeeds {
    every k in 0..max_squares {
      every is_sideways: Bool {
        @kept.has(k, is_sideways)
          == ((old @kept).has(k, is_sideways) or line.runs_along(k, is_sideways, @columns))
      }
    }
  }

  if not @is_joined_along(line) { fail SlitError.kept_and_cut }
  @kept = @kept.union(@hinges_along(line))
}

// The number of patches that these squares make on the flat sheet, before it's slit.
pub fn Sheet.patch_count(self, squares: Squares) -> Int {
  joined = Hinges {
    east: squares & (squares >> 1) & @uncut_hinges.east,
    south: squares & squares.rotate_right(@columns) & @uncut_hinges.south,
  }

  var count = 0, remaining = squares
  while remaining != 0 {
    remaining &= ~@reached(only(first_of(remaining)), joined)
    count += 1
  }

  count
}

// Whether no hinge would join these squares to the rest, if the `severed` ones were cut.
pub spec fn Sheet.comes_away(self, squares: Squares, severed: Hinges) -> Bool {
  every a in 0..max_squares {
    every b in 0..max_squares {
      every is_sideways: Bool {
        if @joins(a, b, is_sideways) and has_bit(squares, a) != has_bit(squares, b) {
          severed.has(a, is_sideways)
        }
      }
    }
  }
}

// Returns all that would still hang together with `start` if the `severed` hinges were cut.
pub inline fn Sheet.piece(self, start: Squares, severed: Hinges) -> Squares {
  claim is_within(start, result) and @comes_away(result, severed)
  claim every other: Squares {
    if is_within(start, other) and @comes_away(other, severed) { is_within(result, other) }
  }

  proof staying_is_coming_away(self, severed)
  @reached(start, @hinges.without(severed))
}

inline fn Sheet.reached(self, start: Squares, hinges: Hinges) -> Squares {
  claim is_within(start, result)
  claim if hinges.are_inside(@columns, @rows) { hinges.stay_within(result, @columns) }
  claim every other: Squares {
    if hinges.are_inside(@columns, @rows)
        and is_within(start, other)
        and hinges.stay_within(other, @columns) {
      is_within(result, other)
    }
  }

  Hinges { east, south } = hinges
  var piece = start
  loop {
    // These rotate because a row can be 64 squares long. No hinge leads off the end of the word.
    across = ((piece & east) <<% 1) | ((piece >> 1) & east)
    along = (piece & south).rotate_left(@columns) | (piece.rotate_right(@columns) & south)
    grown = piece | across | along
    proof growth_is_exact(piece, grown, hinges, @columns, @rows)
    if grown == piece { return piece }
    piece = grown
  }
}
