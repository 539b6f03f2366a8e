// Colors, and the characters that stand for them.
import random
import server/scenarios { CommandResult, run_command }
import ../main { answer_to, with_brief, with_machine }
import ./printed { Printed }

// Each of `shades` is a picture's rows, with 0 for white, 1 for black and 2 for red.
fn typed_brief(shades: [List<List<Int>>], symbol_for: fn(Int) -> u8) -> Text {
  var text = "sheet 3x1\ncolor w #FFF\ncolor k #000\ncolor ! #d33\ncolor ~ #DD3333\n"
  for i, rows in shades {
    text += "\npicture p{i} {rows[0].size / 2}x1\n"
    for row in rows { text += "{row.map(symbol_for).utf8_lossy()}\n" }
  }

  text
}

// All that `design` answers, but for the two sides.
fn without_sides(command: CommandResult) -> CommandResult {
  CommandResult { ..command, stdout: command.stdout.cut_text("Start each picture").1 else "" }
}

test "a line that would change a color or the scatter is refused" with scenarios {
  (text, message) = each(
    (
      "sheet 1x1\ncolor r #ff0000\n\npicture rose 1x1\nr\n\ncolor r #0000ff\n\npicture sky 1x1\nr\n",
      "line 7: r already has the color #ff0000",
    ),
    (
      "sheet 1x1\n\npicture night 1x1\n#\n\ncolor # #00f\n",
      "line 6: # already has the color #000000",
    ),
    (
      "sheet 2x2\nscatter 2\nscatter 2\nscatter 1\n\npicture flag 2x1\n#.\n",
      "line 4: scatter is already 2",
    ),
  )

  with_brief(text, () => {
    expect run_command(each("design in --html out", "count in"))
      == CommandResult { exit_code: 2, stderr: "foldpic: {message}\n" }
    expect scenarios.read_file("out") is none
  })
}

test "a color can be repeated, which changes nothing" with scenarios {
  text = "sheet 1x1\ncolor r #F00\n\npicture rose 1x1\nr\n\ncolor r #ff0000\ncolor . #eee\n\npicture fog 1x1\n.\n"
  expected = Printed {
    front: "+-+\n|r|\n+-+",
    back: "+-+\n|.|\n+-+",
    recipes: [
      "rose (0 folds)\n  Done.",
      "fog (0 folds)\n  Flip it over, from left to right. Done.",
    ],
  }

  with_brief(text, () => {
    expect run_command("design in --html out") == expected.result()
    page = scenarios.read_file("out") else panic("it was saved")
    expect page.contains("fill='#F00'") and page.contains("fill='#eee'")
  })
}

test "two characters of one color share a face, and two colors don't" with scenarios {
  pictures = "\npicture snow 1x1\nw\n\npicture fog 1x1\n.\n\npicture night 1x1\n#\n"
  expected = Printed {
    front: "+-+\n|w|\n+-+",
    back: "+-+\n|#|\n+-+",
    recipes: [
      "snow (0 folds)\n  Done.",
      "fog (0 folds)\n  Done.",
      "night (0 folds)\n  Flip it over, from left to right. Done.",
    ],
  }

  with_brief("sheet 1x1\ncolor w #FFF\n{pictures}", () => {
    expect run_command("design in") == expected.result()

    scenarios.write_file("in", "sheet 1x1\ncolor w #FFF\ncolor . #eee\n{pictures}")
    expect run_command("design in") == CommandResult {
      exit_code: 1,
      stderr: "foldpic: the pictures need at least 3 faces, but the sheet has 2\n",
    }
  })
}

test "a color is printed as the first character that the pictures use for it" with scenarios {
  text = """
    sheet 2x1
    color k #000
    color a #d33
    color b #DD3333

    picture kite 2x1
    b.#.
    ..b#

    picture boat 2x1
    ##a.
    a##a

    picture buoy 1x1
    .a
    ..

    picture sail 1x1
    k.
    ak
    """

  front = """
    +--+--+
    |b.|#.|
    |..|b#|
    +--+--+
    """

  back = """
    +--+--+
    |##|b.|
    |b#|#b|
    +--+--+
    """

  fold = "  1. Fold away from you, from left to right.\n       1 | ."
  recipes: List<Text> = [
    "kite (0 folds)\n  Done.",
    "boat (0 folds)\n  Flip it over, from left to right. Done.",
    "buoy (1 fold)\n{fold}\n  Flip it over, from left to right. Give it a quarter turn clockwise. Done.",
    "sail (1 fold)\n{fold}\n  Done.",
  ]

  with_brief(text, () => {
    expect run_command("design in --html out") == Printed { front, back, recipes }.result()
    page = scenarios.read_file("out") else panic("it was saved")
    expect page.contains("fill='#DD3333'") and not page.contains("fill='#d33'")
  })
}

test "which character is typed for a color never changes the folds or a refusal" (seed: u64)
    with scenarios {
  var rng = random.new(seed)
  fragments = List.filled_by(2 + rng.below(6), _ => List.filled_by(4, _ => rng.below(3)))
  shades: List<List<List<Int>>> = List.filled_by(2 + rng.below(4), _ => {
    squares = List.filled_by(1 + rng.below(3), _ => fragments[rng.below(fragments.size)])
    [squares.flat_map(square => square[..2]), squares.flat_map(square => square[2..])]
  })

  plain = typed_brief(shades, shade => ".#!"[shade])
  mixed = typed_brief(shades, shade => [".w", "#k", "!~"][shade][rng.below(2)])
  with_machine(() => {
    expect without_sides(answer_to(mixed).command) == without_sides(answer_to(plain).command)
  })
}
