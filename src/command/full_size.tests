// Pictures that have as many squares as the sheet.
import server/scenarios { CommandResult, run_command }
import ../brute_force
import ../main { answer_to, with_brief, with_machine }
import ../plain_slits
import ../samples
import ./printed { Printed }

const banner = "picture banner 8x2\n#......#\n.#....#.\n"
const big = "picture big 4x4\n#...\n.#..\n..#.\n##.#\n"

fn too_large(name: Str, demand: Str) -> CommandResult {
  reason = "{name} has as many squares as the sheet, so it can't be shown {demand}"
  CommandResult {
    exit_code: 1,
    stderr: "foldpic: {reason}, however the sheet is slit and folded\n",
  }
}

test "a picture as large as the sheet is refused at once, unless it fits the flat sheet"
    with scenarios {
  (text, options, refusal) = each(
    ("sheet 2x1\nscatter 2\npicture a 2x1\n#.", "--max-folds 0", too_large("a", "with scatter 2")),
    ("sheet 4x4\n\npicture dot 1x1\n#\n\n{banner}", "--max-folds 1", too_large("banner", "as 8x2")),
    ("sheet 4x4\nscatter 2\n\n{big}", "--add-slits 4", too_large("big", "with scatter 2")),
  )

  with_brief(text, () => { expect run_command("design in {options}") == refusal })
}

// It tries each shape of picture that has as many squares as the sheet.
test "such a picture is refused just if brute force finds no slits and folds to show it"
    with scenarios {
  set_time_limit(120s)
  (columns, rows) = each((1, 1), (2, 1), (1, 4), (6, 1), (2, 2), (3, 2))
  whole = samples.uncut(columns, rows)
  sights = plain_slits.all_sets(whole, [], 4).flat_map(slits => {
    var sheet = copy whole
    for slit in slits { sheet.cut(slit) }
    brute_force.sights_of(sheet).keys()
  })

  with_machine(() => {
    for width in 1..=whole.size() {
      if whole.size() % width != 0 { continue }
      height = whole.size() / width
      pixels = "{"#".repeat(width)}\n".repeat(height)
      shown = sights.filter(seen => (seen.numbers.width, seen.numbers.height) == (width, height))
      for scatter in [1, 2, 64] {
        text = "sheet {columns}x{rows}\nscatter {scatter}\npicture p {width}x{height}\n{pixels}"
        is_possible = shown.any(seen => seen.patches >= min(scatter, whole.size()))
        demand = if shown.is_empty() { "as {width}x{height}" } else { "with scatter {scatter}" }
        for options in [
          "",
          "--max-folds 0",
          "--add-slits 4",
          "--add-slits 1 --max-sheets 1 --max-states 1",
        ] {
          answer = answer_to(text, options).command
          expect if is_possible { answer.exit_code == 0 } else { answer == too_large("p", demand) }
        }
      }
    }
  })
}

test "the first such picture is named, unless there are too many faces" with scenarios {
  options = each("", "--add-slits 2")
  start = "sheet 2x2\nkeep 1,0 1,2\nmark 0,0\n#\n\npicture dot 1x1\n.\n\n"
  pictures = "picture wide 4x1\n####\n\npicture tall 1x4\n.\n.\n.\n.\n\n"
  with_brief("{start}{pictures}", () => {
    expect run_command("design in {options}") == too_large("wide", "as 4x1")
    scenarios.write_file("in", "{start}{pictures}color r #f00\npicture red 1x1\nr\n")
    expect run_command("design in {options}") == CommandResult {
      exit_code: 1,
      stderr: "foldpic: with the mark, the pictures need at least 9 faces, but the sheet has 8\n",
    }
  })
}

test "a picture that fits the flat sheet after a turn is designed" with scenarios {
  front = """
    +-+-+-+
    |.|.|#|
    +-+-+-+
    |#|.|.|
    +-+-+-+
    """

  back = """
    +-+-+-+
    | | | |
    +-+-+-+
    | | | |
    +-+-+-+
    """

  steps = """
    dot (3 folds)
      1. Fold away from you, from right to left.
           . . | 1
           . . | 1
      2. Fold away from you, from top to bottom.
           1 2
           ---
           . .
      3. Fold away from you, from left to right.
           2 | .
      Flip it over, from left to right. Done.
    """

  recipes: List<Text> = ["tall (0 folds)\n  Give it a quarter turn clockwise. Done.", steps]
  with_brief("sheet 3x2\n\npicture tall 2x3\n#.\n..\n.#\n\npicture dot 1x1\n#\n", () => {
    expect run_command("design in --add-slits 2") == Printed { front, back, recipes }.result()
  })
}
