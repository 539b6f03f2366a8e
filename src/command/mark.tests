// The designer's mark, which shows how to hold the sheet.
import random
import server/scenarios { CommandResult, run_command }
import ../artwork { Pages }
import ../brief { Brief }
import ../main { answer_to, with_brief, with_machine }
import ../paper { Paper }
import ../printout
import ../recipe { Recipe }
import ../samples { kite, red_and_blue }
import ./printed { Printed }
import ./slits { slit_kite }

const mark_rows = "  .#.\n  ###\n  #..\n"
const arrow = "picture arrow 2x1\n  ....r.\n  rrrrrr\n  ....r.\n"
const tee = "picture tee 1x1\n###\n.#.\n.#.\n"
pub const mark_warning = "foldpic: the mark is upright in more than one way of holding the sheet, so draw a different one\n"

// With these options, the brief gets a design and all of the warnings.
pub const doubtful_options = "--add-slits 1 --max-states 2000 --max-tries 300"
pub const doubtful = """
  sheet 3x3
  scatter 3
  color m #f00
  mark 2,1
  m

  picture corner 2x2
  .#
  ..

  picture black 3x1
  ###

  picture white 3x1
  ...

  picture gap 3x1
  #.#
  """

// Holds the printed sheet in each of eight ways, of which 0 is the intended one. Returns the way
// for each square in view that looks like the upright mark.
fn sightings_of_mark(request: Brief, text: Str) -> List<Int> {
  mark = request.mark else panic("it has a mark")
  sides = text.split_text("\n\n").filter(part => part.contains("\n|")).map(printout.printed_side)
  var ways = List<Int>()
  for way in 0..8 {
    held = Paper.following(request.sheet, Recipe { turns_over: way >= 4, turns: way % 4 })
    for seen in held.surface(Pages { front: sides[0], back: sides[1] }).cells {
      if seen == mark.fragment { ways.push(way) }
    }
  }

  ways.sorted()
}

test "the mark is printed on its square, and the instructions start from it" with scenarios {
  front = """
    +---+---+
    |.r.|.#.|
    |rrr|###|
    |.r.|#..|
    +---+---+
    |.r.|   |
    |.r.|   |
    |.r.|   |
    +---+---+
    """

  back = """
    +---+---+
    |   |   |
    |   |   |
    |   |   |
    +---+---+
    |   |   |
    |   |   |
    |   |   |
    +---+---+
    """

  steps = """
    arrow (1 fold)
      1. Fold away from you, from left to right.
           1 | .
           1 | .
      Flip it over, from left to right. Give it a quarter turn clockwise. Done.
    """

  expected = Printed { front, back, has_mark: true, recipes: [steps] }
  with_brief("sheet 2x2\n{red_and_blue}\n{arrow}\nmark 1,0\n{mark_rows}", () => {
    expect run_command("design in --html out") == expected.result()
    page = scenarios.read_file("out") else panic("it was saved")
    expect page.contains("with the mark facing you and upright")
      and not page.contains("front facing")
  })
}

test "a mark above the pictures picks the character for a color" with scenarios {
  front = """
    +---+---+---+
    |.k.|   |kkk|
    |kkk|   |.k.|
    |k..|   |.k.|
    +---+---+---+
    """

  back = """
    +---+---+---+
    |   |   |   |
    |   |   |   |
    |   |   |   |
    +---+---+---+
    """

  steps = """
    tee (2 folds)
      1. Fold away from you, from right to left.
           . . | 1
      2. Fold toward you, from left to right.
           1 | .
      Flip it over, from left to right. Done.
    """

  text = "sheet 3x1\ncolor k #000\n\nmark 0,0\n.k.\n###\n#..\n\npicture tee 1x1\n###\n.#.\n.#.\n"
  expected = Printed { front, back, has_mark: true, recipes: [steps] }
  with_brief(text, () => { expect run_command("design in") == expected.result() })
}

test "a mark isn't a picture, and doesn't change the count" with scenarios {
  with_brief("sheet 2x2\nmark 1,1\n{mark_rows}", () => {
    counts = "folds  stacks\n    0  1\n    1  4\n    2  8\ntotal  13\nThat is all of them.\n"
    expect run_command("count in") == CommandResult { stdout: counts }
    expect run_command("design in")
      == CommandResult { exit_code: 2, stderr: "foldpic: the brief has no pictures\n" }
  })
}

test "a bad mark is refused by its line" with scenarios {
  start = "sheet 2x2\ncolor r #e63946\n\n"
  (text, message) = each(
    (
      "sheet 3x2\nmark 0,2\n{mark_rows}",
      "line 2: the mark is off the sheet, as 0,2 isn't the top left corner of a square",
    ),
    (
      "{start}mark 1,0\n{mark_rows}\nmark 1,1\n{mark_rows}\n{arrow}",
      "line 9: the brief already has a mark",
    ),
    (
      "{start}{arrow}\nmark 1,0\n  ##\n  #.\n",
      "line 11: the mark is 2 pixels wide, but the squares of arrow are 3",
    ),
  )

  with_brief(text, () => {
    expect run_command(each("design in", "count in"))
      == CommandResult { exit_code: 2, stderr: "foldpic: {message}\n" }
  })
}

test "a refusal that the mark may have caused says so" with scenarios {
  (text, message) = each(
    (
      "sheet 1x1\npicture a 1x1\n#.\n..\n\npicture b 1x1\n##\n..\n\nmark 0,0\n##\n#.",
      "need at least 3 faces, but the sheet has 2",
    ),
    (
      "sheet 3x1\npicture a 3x1\n#.#\n\npicture b 3x1\n...\n\nmark 1,0\n#",
      "conflict on some face, however the sheet is folded. Try --add-slits, or another size of sheet",
    ),
  )

  with_brief(text, () => {
    expect run_command("design in")
      == CommandResult { exit_code: 1, stderr: "foldpic: with the mark, the pictures {message}\n" }
  })
}

test "a mark that's also printed on the back gets a warning" with scenarios {
  front = """
    +---+---+
    |.#.|   |
    |###|   |
    |#..|   |
    +---+---+
    """

  back = """
    +---+---+
    |###|.#.|
    |.#.|###|
    |.#.|#..|
    +---+---+
    """

  fold = "(1 fold)\n  1. Fold toward you, from left to right.\n       1 | ."
  recipes: List<Text> = [
    "logo {fold}\n  Done.",
    "tee {fold}\n  Flip it over, from left to right. Done.",
  ]

  expected = Printed { front, back, has_mark: true, recipes, stderr: mark_warning }
  with_brief("sheet 2x1\n\nmark 0,0\n{mark_rows}\npicture logo 1x1\n{mark_rows}\n{tee}", () => {
    expect run_command("design in --html out") == expected.result()
    expect scenarios.read_file("out") is some(page) and page.starts_with("<!doctype html>")
  })
}

test "so does a mark that's the same upside down" with scenarios {
  front = """
    +---+---+
    |.#.|   |
    |.#.|   |
    |###|   |
    +---+---+
    |   |##.|
    |   |.#.|
    |   |.##|
    +---+---+
    """

  back = """
    +---+---+
    |   |   |
    |   |   |
    |   |   |
    +---+---+
    |   |   |
    |   |   |
    |   |   |
    +---+---+
    """

  steps = """
    tee (2 folds)
      1. Fold away from you, from top to bottom.
           1 1
           ---
           . .
      2. Fold toward you, from left to right.
           2 | .
      Done.
    """

  expected = Printed { front, back, has_mark: true, recipes: [steps], stderr: mark_warning }
  with_brief("sheet 2x2\n\n{tee}\nmark 1,1\n##.\n.#.\n.##\n", () => {
    expect run_command("design in") == expected.result()
  })
}

// The kite's top right square, on the back, is the mark after a quarter turn.
test "a mark works with --add-slits" with scenarios {
  front = """
    +--+--+--+--+
    |.r|  |  |  |
    |rr|  |  |  |
    +══+══+══+--+
    |  |  |bb|b.|
    |  |  |b.|b#|
    +--+--+--+--+
    """

  expected = Printed { ..slit_kite, front, has_mark: true, stderr: mark_warning }
  with_brief("{kite("4x2", 4)}\nmark 2,1\n  bb\n  b.\n", () => {
    expect run_command("design in --add-slits 2") == expected.result()
  })
}

test "there's a warning just if a wrong way of holding the sheet shows the mark upright"
    with scenarios {
  set_time_limit(120s)
  options = each("", "--add-slits 1")
  var rng = random.new(1), kinds = Set<List<Int>>()
  with_machine(() => {
    for _ in 0..300 {
      sheet = samples.random_sheet(edit rng, 6)
      plain = samples.brief_of(sheet, samples.random_pictures(edit rng, sheet, samples.typable))
      request = samples.with_random_mark(edit rng, plain)
      answer = answer_to(samples.typed(request), options).command
      if answer.exit_code == 1 { continue }

      ways = sightings_of_mark(request, answer.stdout)
      expect answer.exit_code == 0 and ways[0] == 0
      expect answer.stderr == if ways.any(way => way != 0) { mark_warning } else { "" }
      _ = kinds.add(ways[1..])
    }
  })

  // It met a mark that's seen only once, and a single second sighting in each of the eight ways.
  expect kinds.has([]) and List.filled_by(8, way => way).all(way => kinds.has([way]))
}

test "the warning about the mark comes after the others" with scenarios {
  with_brief(doubtful, () => {
    answer = run_command("design in {doubtful_options}")
    expect answer.exit_code == 0
      and answer.stderr.lines() == [
        "foldpic: a higher --max-tries might find fewer folds",
        "foldpic: less cutting might do, with a higher --max-tries",
        mark_warning.trim(),
      ]
  })
}
