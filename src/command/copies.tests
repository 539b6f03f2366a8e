// Pictures that repeat an earlier one.
import random
import server/scenarios { CommandResult, run_command }
import ../brief { Brief, Picture }
import ../main { Answer, answer_to, with_brief, with_machine }
import ../samples
import ./printed { Printed }

// Rewrites a text or a page, in which `opening` comes before each picture's name. Each picture of
// `repeated` gets the part of the first one in `plain` that looks the same, under its own name.
fn with_parts_for(repeated: Brief, plain: Brief, output: Str, opening: Str) -> Text {
  if output.is_empty() { return "" }
  var rest = output, parts = Map<Text, Text>()
  for _, picture in reverse plain.pictures {
    (before, some(part)) = rest.cut_text("{opening}{picture.name}") else panic("it's there")
    (rest, parts[picture.name]) = (before, copy part)
  }

  "{rest}"
    + repeated.pictures
      .map(picture => {
        first = plain.pictures.first_where(other => other.fragments == picture.fragments)
          else panic("it's there")
        "{opening}{picture.name}{parts[first.name]}"
      })
      .join("")
}

test "a copy gets the instructions of its picture, and costs no tries" with scenarios {
  text = """
    sheet 4x2
    slit 1,1 1,2
    color r #e63946
    color k #000

    picture kite 2x2
    #...
    r##r
    .r#r
    #.##

    picture copy 2x2
    k...
    rkkr
    .rkr
    k.kk

    picture boat 3x1
    rr..r.
    r#..#r
    """

  front = """
    +--+--+--+--+
    |#.|..|  |  |
    |r#|#r|  |  |
    +--+--+--+--+
    |.r║#r|  |  |
    |#.║##|  |  |
    +--+--+--+--+
    """

  back = """
    +--+--+--+--+
    |r#|..|  |  |
    |.r|..|  |  |
    +--+--+--+--+
    |  |  |  |rr|
    |  |  |  |r#|
    +--+--+--+--+
    """

  steps = """
    (1 fold)
      1. Fold away from you, from left to right.
           1 1 | . .
           1 1 | . .
      Flip it over, from left to right. Done.
    """

  boat = """
    boat (2 folds)
      1. Fold toward you, from top to bottom.
           1 1 1 1
           -------
           . . . .
      2. Fold toward you, from left to right.
           2 | . . .
      Done.
    """

  recipes: List<Text> = ["kite {steps}", "copy {steps}", boat]
  expected = Printed { has_slits: true, front, back, recipes }
  with_brief(text, () => {
    expect run_command("design in --max-tries 99") == expected.result()
  })
}

test "a refusal names the right picture, even below a copy" with scenarios {
  dots = "picture dot 1x1\n#\n\npicture again 1x1\n#\n\n"
  (text, options, message) = each(
    (
      "sheet 2x2\n\n{dots}picture long 3x1\n#.#\n",
      "",
      "no packet has the outline of long, however the sheet is folded. Try --add-slits, or another size of sheet",
    ),
    (
      "sheet 2x2\nscatter 2\n\n{dots}picture wide 4x1\n#..#\n\npicture tall 1x4\n#\n.\n#\n.\n",
      "--add-slits 1",
      "wide has as many squares as the sheet, so it can't be shown as 4x1, however the sheet is slit and folded",
    ),
  )

  with_brief(text, () => {
    expect run_command("design in {options}")
      == CommandResult { exit_code: 1, stderr: "foldpic: {message}\n" }
  })
}

test "a copy fixes the colors of its characters, like any other picture" with scenarios {
  text = "sheet 1x1\ncolor w #fff\n\npicture snow 1x1\nw\n\npicture fog 1x1\n.\n\ncolor . #eee\n"
  with_brief(text, () => {
    expect run_command("design in") == CommandResult {
      exit_code: 2,
      stderr: "foldpic: line 10: . already has the color #ffffff\n",
    }
  })
}

test "copies add their own instructions, and change nothing else" (seed: u64) with scenarios {
  var rng = random.new(seed)
  sheet = samples.random_sheet(edit rng, 8)
  var plain = samples.brief_of(sheet, [], scatter: 1 + rng.below(2))
  for picture in samples.random_pictures(edit rng, sheet, samples.typable) {
    if plain.pictures.all(other => other.fragments != picture.fragments) {
      plain.pictures.push(picture)
    }
  }

  if rng.below(2) == 0 { plain = samples.with_random_mark(edit rng, plain) }
  var repeated = copy plain
  for n in 0..1 + rng.below(3) {
    at = rng.below(repeated.pictures.size)
    twin = Picture { ..repeated.pictures[at], name: "copy{n}" }
    repeated.pictures.insert(at + 1 + rng.below(repeated.pictures.size - at), twin)
  }

  with_machine(() => {
    for options in [
      "",
      "--max-folds 1",
      "--max-tries 20",
      "--add-slits 1 --max-tries {rng.below(100)}",
    ] {
      Answer { command, page } = answer_to(samples.typed(plain), options)
      stdout = with_parts_for(repeated, plain, command.stdout, "\n")
      expect command.exit_code <= 1
      expect answer_to(samples.typed(repeated), options) == Answer {
        command: CommandResult { ..command, stdout },
        page: with_parts_for(repeated, plain, page, "<section class='recipe'><h2>"),
      }
    }
  })
}
