// A folded sheet, as the instructions hold it: a packed spot for each square, and sets of squares
// by column, row and layer, so that a pile or a neighbor is found by ANDing words.
import ./grid { Grid }
import ./recipe { Direction, Step, Swing }
import ./sheet { Sheet, Square, Squares, has, max_squares, only }
import ./spot { Facing, Spot }

pub data Fold { toward: Direction, swing: Swing, line: Int, flap: Squares }

// Returns where the fold takes a square of its flap, which may be outside the stack.
pub inline fn Fold.across(self, spot: Spot) -> (Int, Int) {
  if @toward.is_sideways {
    (2 * @line - 1 - spot.x(), spot.y())
  } else {
    (spot.x(), 2 * @line - 1 - spot.y())
  }
}

const unused_spot = Spot(0, 0, 0, Facing {})

// Its leftmost column and its top row are both 0.
pub type Stack {
  pub readonly size: Size,
  pub readonly spots: [Spot; max_squares] = [unused_spot; max_squares],
  pub readonly width: Size = 0,
  pub readonly height: Size = 0,
  pub readonly columns: [Squares; max_squares] = [0; max_squares],
  pub readonly rows: [Squares; max_squares] = [0; max_squares],
  pub readonly layers: [Squares; max_squares] = [0; max_squares],
  pub readonly mirrored_x: Squares = 0,
  pub readonly mirrored_y: Squares = 0,
}

pub inline fn Stack.new(size: Size, spot_of: fn(Square) -> Spot) -> Stack {
  require size <= max_squares

  var stack = Stack { size }
  for square in 0..size {
    spot = spot_of(square)
    stack.spots[square] = spot
    stack.width = max(stack.width, spot.x() + 1)
    stack.height = max(stack.height, spot.y() + 1)
    stack.columns[spot.x()] |= only(square)
    stack.rows[spot.y()] |= only(square)
    stack.layers[spot.layer()] |= only(square)
    stack.mirrored_x |= u64(Int(spot.facing().mirrors_x)) << square
    stack.mirrored_y |= u64(Int(spot.facing().mirrors_y)) << square
  }

  stack
}

pub fn Stack.flat(sheet: Sheet) -> Stack {
  Stack(sheet.size(), square => Spot(square % sheet.columns, square / sheet.columns, 0, Facing {}))
}

// Outside the stack, the piles are empty.
pub inline fn Stack.pile(self, x: Int, y: Int) -> Squares {
  if 0 <= x < max_squares and 0 <= y < max_squares { @columns[x] & @rows[y] } else { 0 }
}

// Returns the set of the one square that a flap with this swing would land on, or lift first.
pub inline fn Stack.outermost(self, pile: Squares, swing: Swing) -> Squares {
  require pile != 0

  pile & @layers[if swing is :forward { pile.count_ones() - 1 } else { 0 }]
}

pub fn Stack.folded(self, fold: Fold) -> Stack {
  var moved = List<(Int, Int, Int, Facing)>(), left = Int.max_value(), top = Int.max_value()
  for square, spot in @spots[..@size] {
    (far_x, far_y) = fold.across(spot)
    (own, opposite) = (@pile(spot.x(), spot.y()), @pile(far_x, far_y))
    var x = Int(spot.x()), y = Int(spot.y()), layer = Int(spot.layer()), facing = spot.facing()
    if has(fold.flap, square) {
      // The flap's layers are reversed, and end up at the near or the far end of the other pile.
      reversed = if fold.swing is :forward { own | opposite } else { own & fold.flap }
      (x, y, layer) = (far_x, far_y, reversed.count_ones() - 1 - layer)
      if fold.toward.is_sideways {
        facing.mirrors_x = not facing.mirrors_x
      } else {
        facing.mirrors_y = not facing.mirrors_y
      }
    } else if fold.swing is :backward {
      layer += (opposite & fold.flap).count_ones() - (own & fold.flap).count_ones()
    }

    moved.push((x, y, layer, facing))
    (left, top) = (min(left, x), min(top, y))
  }

  Stack(@size, square => {
    (x, y, layer, facing) = moved[square]
    Spot(x - left, y - top, layer, facing)
  })
}

// Describes a fold of this stack for a person.
pub fn Stack.step(self, fold: Fold) -> Step {
  layers = Grid.filled_by(@width, @height, (x, y) => (@pile(x, y) & fold.flap).count_ones())
  Step { toward: fold.toward, swing: fold.swing, line: fold.line, layers }
}
