// What a test expects `design` to print. It's worded here, and shares no code with the program.
import server/scenarios { CommandResult }

pub data Printed {
  added: List<Text> = [],  // Each is the two ends of a slit, as in "0,1 3,1".
  has_slits: Bool = false,
  front: Text,
  back: Text,
  has_mark: Bool = false,
  recipes: List<Text>,
  stderr: Text = "",
}

pub fn Printed.result(self) -> CommandResult {
  added = @added.map(ends => "slit {ends}\n").join("")
  heading = if added.is_empty() { "" } else { "Added slits\n{added}\n" }
  legend = if @has_slits { " (cut along ═ and ║)" } else { "" }
  guide = if @has_mark { "mark" } else { "front" }
  stdout = """
    {heading}Front{legend}
    {@front}

    Back (flip the sheet from left to right)
    {@back}

    Start each picture from the flat sheet, with the {guide} facing you and upright.
    Each diagram shows the packet just before a fold, with a line for the crease.
    Its numbers say how many layers of each square to take: the nearest layers
    for a fold toward you, and the farthest for a fold away from you.

    {@recipes.join("\n\n")}
    """

  CommandResult { stdout: "{stdout}\n", stderr: @stderr }
}
