// Folding instructions, in terms of what the person who holds the packet can see.
import ./grid { Grid, Turns }

// Where a flap goes.
pub table Direction | is_sideways: Bool | is_increasing: Bool | origin: Str {
  right             | true              | true                | "left"
  left              | true              | false               | "right"
  down              | false             | true                | "top"
  up                | false             | false               | "bottom"
}

// A flap of the nearest layers swings forward, as in a valley fold. A flap of the farthest layers
// swings backward, as in a mountain fold.
pub type Swing = forward | backward

pub data Step {
  toward: Direction,
  swing: Swing,
  line: Int,          // The crease is this many squares from the packet's left or top edge.
  layers: Grid<Int>,  // The flap has this many layers of each pile.
}

// It starts from the flat sheet, with its front showing and upright. After the steps, the packet
// may be turned over from left to right, and is then given its quarter turns.
pub data Recipe { steps: List<Step> = [], turns_over: Bool = false, turns: Turns = 0 }
