// Folding instructions, in terms of what the person who holds the packet can see.
import ./grid { Grid, Turns }

// Where a flap goes.
pub table Direction | is_sideways: Bool | is_increasing: Bool | course: Str {
  right             | true              | true                | "left to right"
  left              | true              | false               | "right to left"
  down              | false             | true                | "top to bottom"
  up                | false             | false               | "bottom to top"
}

// A flap of the nearest layers swings forward, as in a valley fold. A flap of the farthest layers
// swings backward, as in a mountain fold.
pub type Swing = forward | backward

pub data Step {
  toward: Direction,
  swing: Swing,
  line: Int,          // The crease is this many squares from the packet's left or top edge.
  layers: Grid<Int>,  // The flap has this many layers of each pile.
}

// It starts from the flat sheet, with its front showing and upright. After the steps, the packet
// may be turned over from left to right, and is then given its quarter turns.
pub data Recipe { steps: List<Step> = [], turns_over: Bool = false, turns: Turns = 0 }

pub fn how_to_read(has_mark: Bool) -> Text {
  guide = if has_mark { "mark" } else { "front" }
  """
    Start each picture from the flat sheet, with the {guide} facing you and upright.
    Each diagram shows the packet just before a fold, with a line for the crease.
    Its numbers say how many layers of each square to take: the nearest layers
    for a fold toward you, and the farthest for a fold away from you.
    """
}

pub fn Step.sentence(self) -> Text {
  swing = if @swing is :forward { "toward you" } else { "away from you" }
  "Fold {swing}, from {@toward.course}."
}

// What's left to do after the steps.
pub fn Recipe.last_sentence(self) -> Text {
  turn = match @turns {
    0 => ""
    1 => "Give it a quarter turn clockwise. "
    2 => "Give it a half turn clockwise. "
    else => "Give it a quarter turn counterclockwise. "
  }

  "{if @turns_over { "Flip it over, from left to right. " } else { "" }}{turn}Done."
}
