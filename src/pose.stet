// The ways to hold a stack, and which faces it shows in each.
import ./artwork { Face }
import ./grid { Turns }
import ./sheet { first_of }
import ./stack { Stack }

// The packet may be turned over from left to right, and is then given its quarter turns.
pub data Pose { turns_over: Bool, turns: Turns }

// The simplest come first.
pub const poses: List<Pose> = List.filled_by(8, i => Pose { turns_over: i % 2 == 1, turns: i / 2 })

// Whether the packet is then a rectangle of this size, with no gaps.
pub inline fn Pose.has_outline(self, stack: Stack, width: Size, height: Size) -> Bool {
  upright = if @turns % 2 == 0 { (width, height) } else { (height, width) }
  (stack.width, stack.height) == upright and stack.layers[0].count_ones() == width * height
}

// Returns the face that's seen at x, y, and the turns to print a fragment with on that face, so
// that it's seen upright.
pub inline fn Pose.showing(self, stack: Stack, x: Int, y: Int) -> (Face, Turns) {
  (last_x, last_y) = (stack.width - 1, stack.height - 1)
  (column, row) = match @turns {
    0 => (x, y)
    1 => (y, last_y - x)
    2 => (last_x - x, last_y - y)
    else => (last_x - y, x)
  }

  pile = stack.pile(if @turns_over { last_x - column } else { column }, row)
  square = first_of(stack.outermost(pile, if @turns_over { :backward } else { :forward }))
  facing = stack.spots[square].facing()
  shows_back = (facing.mirrors_x != facing.mirrors_y) != @turns_over
  seen_turns = @turns + 2 * Int(facing.mirrors_y)
  (Face { square, side: if shows_back { :back } else { :front } }, (-seen_turns).floor_mod(4))
}
