// These tests run the real main on a simulated machine.
import random
import server/scenarios { CommandResult, run_command }
import ./artwork { Pages }
import ./brief { Picture }
import ./brute_force
import ./command/printed { Printed }
import ./command/slits { slit_kite }
import ./paper { Paper }
import ./plain_slits
import ./printout
import ./recipe { Recipe }
import ./samples { kite, red_and_blue, tiny, tiny_output, uncut_garden }

// The machine starts with the brief in a file called "in".
pub fn with_brief(text: Str, scene: fn()) {
  scenarios.run(main, autostart: false, files: [("in", text)], scene)
}

// It's for a scene that brings its own briefs, by `answer_to`.
pub fn with_machine(scene: fn()) { with_brief("", scene) }

// The page is empty if none was saved.
pub data Answer { command: CommandResult, page: Text }

// Replaces the brief and runs `design` on it, saving the page over an empty file.
pub fn answer_to(text: Str, options: Str = "") -> Answer {
  scenarios.write_file("in", text)
  scenarios.write_file("out", "")
  command = run_command("design in --html out {options}")
  Answer { command, page: scenarios.read_file("out") else "" }
}

test "count lists the stacks by their number of folds" with scenarios {
  with_brief("sheet 2x2", () => {
    start = "folds  stacks\n    0  1\n    1  4\n"
    expect run_command("count in")
      == CommandResult { stdout: "{start}    2  8\ntotal  13\nThat is all of them.\n" }
    expect run_command("count in --max-folds 1")
      == CommandResult { stdout: "{start}total  5\nStopped at --max-folds.\n" }
    expect run_command("count in --max-states 2").stdout.contains("5\nStopped at --max-states")
  })
}

test "bad input exits with 2" with scenarios {
  with_brief("sheet 9x9", () => {
    expect run_command("count in") == CommandResult {
      exit_code: 2,
      stderr: "foldpic: line 1: a sheet has from 1 to 64 squares\n",
    }

    expect run_command("count x")
      == CommandResult { exit_code: 2, stderr: "foldpic: \"x\": no such file or folder\n" }
    expect run_command("count in --max-states 0").stderr.contains("--max-states")
  })
}

test "design prints the sheet and the instructions" with scenarios {
  with_brief(tiny, () => {
    expect run_command("design in") == CommandResult { stdout: tiny_output }
  })
}

test "design exits with 1 if it finds nothing, and names any limit that stopped it" with scenarios {
  (text, options, message) = each(
    (tiny, "--max-folds 1", "no packet has the outline of tee, within --max-folds"),
    (tiny, "--max-states 1", "no packet has the outline of arrow, within --max-states"),
    (
      tiny,
      "--max-tries 1",
      "gave up fitting the pictures together at --max-tries, though a design may exist",
    ),
    (
      "sheet 2x2\npicture a 3x1\n#.#",
      "",
      "no packet has the outline of a, however the sheet is folded. Try --add-slits, or another size of sheet",
    ),
    (
      "sheet 3x1\nscatter 2\npicture a 2x1\n#.",
      "--max-folds 0",
      "no packet has the outline of a with scatter 2, within --max-folds",
    ),
    (
      "sheet 1x1\npicture a 1x1\n#.\n..\n\npicture b 1x1\n##\n..\n\npicture c 1x1\n##\n#.",
      "",
      "the pictures need at least 3 faces, but the sheet has 2",
    ),
    (
      "sheet 3x1\npicture a 3x1\n#..\n\npicture b 3x1\n.#.\n\npicture c 3x1\n...",
      "--max-folds 0",
      "the pictures conflict on some face, within --max-folds",
    ),
  )

  with_brief(text, () => {
    expect run_command("design in {options}")
      == CommandResult { exit_code: 1, stderr: "foldpic: {message}\n" }
  })
}

test "design needs a picture" with scenarios {
  with_brief("sheet 2x2", () => {
    expect run_command("design in")
      == CommandResult { exit_code: 2, stderr: "foldpic: the brief has no pictures\n" }
  })
}

test "--html saves a page, but never over the brief" with scenarios {
  with_brief(tiny, () => {
    expect run_command("design in --html out") == CommandResult { stdout: tiny_output }
    expect scenarios.read_file("out") is some(page) and page.starts_with("<!doctype html>")
    expect run_command("design in --html missing/out").exit_code == 3
    expect run_command("design in --html ./in")
      == CommandResult { exit_code: 2, stderr: "foldpic: --html would overwrite the brief\n" }
    expect scenarios.read_file("in") == tiny
  })
}

test "a design that's found after giving up on fewer folds comes with a warning" with scenarios {
  with_brief(uncut_garden.replace("scatter 4", "scatter 2"), () => {
    hurried = run_command("design in --max-tries 3000")
    expect hurried.exit_code == 0
    expect hurried.stderr == "foldpic: a higher --max-tries might find fewer folds\n"
    expect run_command("design in").stderr == ""
  })
}

// What `design` prints, given the two sides and the instructions.
fn printed(front: Str, back: Str, recipes: [Str]) -> CommandResult {
  sides = "Front\n{front}\n\nBack (flip the sheet from left to right)\n{back}"
  CommandResult {
    stdout: "{sides}\n\n{recipe.how_to_read(has_mark: false)}\n\n{recipes.join("\n\n")}\n",
  }
}

test "a long strip gets larger figures on the page, and the same text" with scenarios {
  edge = "{"+-".repeat(16)}+"
  front = "{edge}\n| | | | | | | | | | | | | | | | |\n{edge}"
  back = "{edge}\n| | | | | | | | |#| | | | | | | |\n{edge}"
  steps = """
    dot (4 folds)
      1. Fold toward you, from left to right.
           1 1 1 1 1 1 1 1 | . . . . . . . .
      2. Fold away from you, from left to right.
           2 2 2 2 | . . . .
      3. Fold toward you, from left to right.
           4 4 | . .
      4. Fold toward you, from left to right.
           8 | .
      Flip it over, from left to right. Done.
    """

  with_brief("sheet 16x1\n\npicture dot 1x1\n#\n", () => {
    expect run_command("design in --html out") == printed(front, back, [steps])
    page = scenarios.read_file("out") else panic("it was saved")
    expect printout.sections_of(page)[2].drawings.map(drawing => drawing.width_mm)
      == [131.24, 69.48, 40.0, 40.0, 40.0]
  })
}

test "a mistyped --html folder doesn't lose the design" with scenarios {
  with_brief(kite("4x2", 4), () => {
    expect run_command("design in --add-slits 2 --html nodir/p.html") == CommandResult {
      ..slit_kite.result(),
      exit_code: 3,
      stderr: "foldpic: \"nodir/p.html\": no such file or folder\n",
    }
  })
}

fn too_large(name: Str, demand: Str) -> CommandResult {
  reason = "{name} has as many squares as the sheet, so it can't be shown {demand}"
  CommandResult {
    exit_code: 1,
    stderr: "foldpic: {reason}, however the sheet is slit and folded\n",
  }
}

const banner = "picture banner 8x2\n#......#\n.#....#.\n"
const big = "picture big 4x4\n#...\n.#..\n..#.\n##.#\n"

test "a picture as large as the sheet is refused at once, unless it fits the flat sheet"
    with scenarios {
  (text, options, refusal) = each(
    ("sheet 2x1\nscatter 2\npicture a 2x1\n#.", "--max-folds 0", too_large("a", "with scatter 2")),
    ("sheet 4x4\n\npicture dot 1x1\n#\n\n{banner}", "--max-folds 1", too_large("banner", "as 8x2")),
    ("sheet 4x4\nscatter 2\n\n{big}", "--add-slits 4", too_large("big", "with scatter 2")),
  )

  with_brief(text, () => { expect run_command("design in {options}") == refusal })
}

// It tries each shape of picture that has as many squares as the sheet.
test "such a picture is refused just if brute force finds no slits and folds to show it"
    with scenarios {
  set_time_limit(120s)
  (columns, rows) = each((1, 1), (2, 1), (1, 4), (6, 1), (2, 2), (3, 2))
  whole = samples.uncut(columns, rows)
  sights = plain_slits.all_sets(whole, [], 4).flat_map(slits => {
    var sheet = copy whole
    for slit in slits { sheet.cut(slit) }
    brute_force.sights_of(sheet).keys()
  })

  with_machine(() => {
    for width in 1..=whole.size() {
      if whole.size() % width != 0 { continue }
      height = whole.size() / width
      pixels = "{"#".repeat(width)}\n".repeat(height)
      shown = sights.filter(seen => (seen.numbers.width, seen.numbers.height) == (width, height))
      for scatter in [1, 2, 64] {
        text = "sheet {columns}x{rows}\nscatter {scatter}\npicture p {width}x{height}\n{pixels}"
        is_possible = shown.any(seen => seen.patches >= min(scatter, whole.size()))
        demand = if shown.is_empty() { "as {width}x{height}" } else { "with scatter {scatter}" }
        for options in [
          "",
          "--max-folds 0",
          "--add-slits 4",
          "--add-slits 1 --max-sheets 1 --max-states 1",
        ] {
          answer = answer_to(text, options).command
          expect if is_possible { answer.exit_code == 0 } else { answer == too_large("p", demand) }
        }
      }
    }
  })
}

test "the first such picture is named, unless there are too many faces" with scenarios {
  options = each("", "--add-slits 2")
  start = "sheet 2x2\nkeep 1,0 1,2\nmark 0,0\n#\n\npicture dot 1x1\n.\n\n"
  pictures = "picture wide 4x1\n####\n\npicture tall 1x4\n.\n.\n.\n.\n\n"
  with_brief("{start}{pictures}", () => {
    expect run_command("design in {options}") == too_large("wide", "as 4x1")
    scenarios.write_file("in", "{start}{pictures}color r #f00\npicture red 1x1\nr\n")
    expect run_command("design in {options}") == CommandResult {
      exit_code: 1,
      stderr: "foldpic: with the mark, the pictures need at least 9 faces, but the sheet has 8\n",
    }
  })
}

test "a picture that fits the flat sheet after a turn is designed" with scenarios {
  blank = "+-+-+-+\n| | | |\n"
  steps = """
    dot (3 folds)
      1. Fold away from you, from right to left.
           . . | 1
           . . | 1
      2. Fold away from you, from top to bottom.
           1 2
           ---
           . .
      3. Fold away from you, from left to right.
           2 | .
      Flip it over, from left to right. Done.
    """

  with_brief("sheet 3x2\n\npicture tall 2x3\n#.\n..\n.#\n\npicture dot 1x1\n#\n", () => {
    expect run_command("design in --add-slits 2")
      == printed("+-+-+-+\n|.|.|#|\n+-+-+-+\n|#|.|.|\n+-+-+-+", "{blank}{blank}+-+-+-+", [
        "tall (0 folds)\n  Give it a quarter turn clockwise. Done.",
        steps,
      ])
  })
}

// The same answer, but for how it says to hold the sheet.
fn held_by_mark(answer: CommandResult) -> CommandResult {
  CommandResult { stdout: answer.stdout.replace("with the front facing", "with the mark facing") }
}

const mark_rows = "  .#.\n  ###\n  #..\n"
const arrow = "picture arrow 2x1\n  ....r.\n  rrrrrr\n  ....r.\n"

test "the mark is printed on its square, and the instructions start from it" with scenarios {
  front = "+---+---+\n|.r.|.#.|\n|rrr|###|\n|.r.|#..|\n+---+---+\n|.r.|   |\n|.r.|   |\n|.r.|   |\n+---+---+"
  back = "+---+---+\n{"|   |   |\n".repeat(3)}".repeat(2) + "+---+---+"
  steps = """
    arrow (1 fold)
      1. Fold away from you, from left to right.
           1 | .
           1 | .
      Flip it over, from left to right. Give it a quarter turn clockwise. Done.
    """

  with_brief("sheet 2x2\n{red_and_blue}\n{arrow}\nmark 1,0\n{mark_rows}", () => {
    expect run_command("design in --html out") == held_by_mark(printed(front, back, [steps]))
    page = scenarios.read_file("out") else panic("it was saved")
    expect page.contains("with the mark facing you and upright")
      and not page.contains("front facing")
  })
}

test "a mark above the pictures picks the character for a color" with scenarios {
  front = "+---+---+---+\n|.k.|   |kkk|\n|kkk|   |.k.|\n|k..|   |.k.|\n+---+---+---+"
  back = "+---+---+---+\n{"|   |   |   |\n".repeat(3)}+---+---+---+"
  steps = """
    tee (2 folds)
      1. Fold away from you, from right to left.
           . . | 1
      2. Fold toward you, from left to right.
           1 | .
      Flip it over, from left to right. Done.
    """

  text = "sheet 3x1\ncolor k #000\n\nmark 0,0\n.k.\n###\n#..\n\npicture tee 1x1\n###\n.#.\n.#.\n"
  with_brief(text, () => {
    expect run_command("design in") == held_by_mark(printed(front, back, [steps]))
  })
}

const mark_warning = "foldpic: the mark is upright in more than one way of holding the sheet, so draw a different one\n"

fn with_mark_warning(answer: CommandResult) -> CommandResult {
  CommandResult { ..held_by_mark(answer), stderr: mark_warning }
}

const tee = "picture tee 1x1\n###\n.#.\n.#.\n"

test "a mark that's also printed on the back gets a warning" with scenarios {
  front = "+---+---+\n|.#.|   |\n|###|   |\n|#..|   |\n+---+---+"
  back = "+---+---+\n|###|.#.|\n|.#.|###|\n|.#.|#..|\n+---+---+"
  fold = "(1 fold)\n  1. Fold toward you, from left to right.\n       1 | ."
  with_brief("sheet 2x1\n\nmark 0,0\n{mark_rows}\npicture logo 1x1\n{mark_rows}\n{tee}", () => {
    expect run_command("design in --html out") == with_mark_warning(printed(front, back, [
      "logo {fold}\n  Done.",
      "tee {fold}\n  Flip it over, from left to right. Done.",
    ]))

    expect scenarios.read_file("out") is some(page) and page.starts_with("<!doctype html>")
  })
}

test "so does a mark that's the same upside down" with scenarios {
  front = "+---+---+\n|.#.|   |\n|.#.|   |\n|###|   |\n+---+---+\n|   |##.|\n|   |.#.|\n|   |.##|\n+---+---+"
  back = "+---+---+\n{"|   |   |\n".repeat(3)}".repeat(2) + "+---+---+"
  steps = """
    tee (2 folds)
      1. Fold away from you, from top to bottom.
           1 1
           ---
           . .
      2. Fold toward you, from left to right.
           2 | .
      Done.
    """

  with_brief("sheet 2x2\n\n{tee}\nmark 1,1\n##.\n.#.\n.##\n", () => {
    expect run_command("design in") == with_mark_warning(printed(front, back, [steps]))
  })
}

// Holds the printed sheet in each of eight ways, of which 0 is the intended one. Returns the way
// for each square in view that looks like the upright mark.
fn sightings_of_mark(request: Brief, text: Str) -> List<Int> {
  mark = request.mark else panic("it has a mark")
  sides = text.split_text("\n\n").filter(part => part.contains("\n|")).map(printout.printed_side)
  var ways = List<Int>()
  for way in 0..8 {
    held = Paper.following(request.sheet, Recipe { turns_over: way >= 4, turns: way % 4 })
    for seen in held.surface(Pages { front: sides[0], back: sides[1] }).cells {
      if seen == mark.fragment { ways.push(way) }
    }
  }

  ways.sorted()
}

test "there's a warning just if a wrong way of holding the sheet shows the mark upright"
    with scenarios {
  set_time_limit(120s)
  options = each("", "--add-slits 1")
  var rng = random.new(1), kinds = Set<List<Int>>()
  with_machine(() => {
    for _ in 0..300 {
      sheet = samples.random_sheet(edit rng, 6)
      plain = Brief { sheet, colors: Map(), pictures: samples.random_pictures(edit rng, sheet) }
      request = samples.with_random_mark(edit rng, plain)
      answer = answer_to(samples.typed(request), options).command
      if answer.exit_code == 1 { continue }

      ways = sightings_of_mark(request, answer.stdout)
      expect answer.exit_code == 0 and ways[0] == 0
      expect answer.stderr == if ways.any(way => way != 0) { mark_warning } else { "" }
      _ = kinds.add(ways[1..])
    }
  })

  // It met a mark that's seen only once, and a single second sighting in each of the eight ways.
  expect kinds.has([]) and List.filled_by(8, way => way).all(way => kinds.has([way]))
}

// With these options, the brief gets a design and all of the warnings.
const doubtful_options = "--add-slits 1 --max-states 2000 --max-tries 300"
const doubtful = """
  sheet 3x3
  scatter 3
  color m #f00
  mark 2,1
  m

  picture corner 2x2
  .#
  ..

  picture black 3x1
  ###

  picture white 3x1
  ...

  picture gap 3x1
  #.#
  """

test "the warning about the mark comes after the others" with scenarios {
  with_brief(doubtful, () => {
    answer = run_command("design in {doubtful_options}")
    expect answer.exit_code == 0
      and answer.stderr.lines() == [
        "foldpic: a higher --max-tries might find fewer folds",
        "foldpic: less cutting might do, with a higher --max-tries",
        mark_warning.trim(),
      ]
  })
}

test "whatever stops the page from being saved, the text and the warnings come first"
    with scenarios {
  (text, options) = each((tiny, ""), (doubtful, doubtful_options))
  (page, reason) = each(
    ("missing/out", "no such file or folder"),
    ("in/out", "it isn't a folder"),
    ("folder", "it's a folder"),
    ("locked/out", "access is denied"),
    ("x".repeat(300), "the path or the operation is invalid"),
    ("out", "the disk is full"),
  )

  with_brief(text, () => {
    plain = run_command("design in {options}")
    scenarios.write_file("folder/kept", "")
    scenarios.write_file("locked/out", "")
    scenarios.main_host().edit_disk(disk => {
      disk.denied = ["locked/out"]
      if page == "out" { disk.free_bytes = 100 }
    })

    expect plain.exit_code == 0
      and run_command("design in {options} --html {page}") == CommandResult {
        exit_code: 3,
        stdout: plain.stdout,
        stderr: "{plain.stderr}foldpic: \"{page}\": {reason}\n",
      }

    expect scenarios.read_file("in") == text
  })
}

// The kite's top right square, on the back, is the mark after a quarter turn.
test "a mark works with --add-slits" with scenarios {
  front = "+--+--+--+--+\n|.r|  |  |  |\n|rr|  |  |  |\n+══+══+══+--+\n|  |  |bb|b.|\n|  |  |b.|b#|\n+--+--+--+--+"
  with_brief("{kite("4x2", 4)}\nmark 2,1\n  bb\n  b.\n", () => {
    expect run_command("design in --add-slits 2")
      == Printed { ..slit_kite, front, has_mark: true, stderr: mark_warning }.result()
  })
}

test "a mark isn't a picture, and doesn't change the count" with scenarios {
  with_brief("sheet 2x2\nmark 1,1\n{mark_rows}", () => {
    counts = "folds  stacks\n    0  1\n    1  4\n    2  8\ntotal  13\nThat is all of them.\n"
    expect run_command("count in") == CommandResult { stdout: counts }
    expect run_command("design in")
      == CommandResult { exit_code: 2, stderr: "foldpic: the brief has no pictures\n" }
  })
}

test "a refusal that the mark may have caused says so" with scenarios {
  (text, message) = each(
    (
      "sheet 1x1\npicture a 1x1\n#.\n..\n\npicture b 1x1\n##\n..\n\nmark 0,0\n##\n#.",
      "need at least 3 faces, but the sheet has 2",
    ),
    (
      "sheet 3x1\npicture a 3x1\n#.#\n\npicture b 3x1\n...\n\nmark 1,0\n#",
      "conflict on some face, however the sheet is folded. Try --add-slits, or another size of sheet",
    ),
  )

  with_brief(text, () => {
    expect run_command("design in")
      == CommandResult { exit_code: 1, stderr: "foldpic: with the mark, the pictures {message}\n" }
  })
}

test "a bad mark is refused by its line" with scenarios {
  start = "sheet 2x2\ncolor r #e63946\n\n"
  (text, message) = each(
    (
      "sheet 3x2\nmark 0,2\n{mark_rows}",
      "line 2: the mark is off the sheet, as 0,2 isn't the top left corner of a square",
    ),
    (
      "{start}mark 1,0\n{mark_rows}\nmark 1,1\n{mark_rows}\n{arrow}",
      "line 9: the brief already has a mark",
    ),
    (
      "{start}{arrow}\nmark 1,0\n  ##\n  #.\n",
      "line 11: the mark is 2 pixels wide, but the squares of arrow are 3",
    ),
  )

  with_brief(text, () => {
    expect run_command(each("design in", "count in"))
      == CommandResult { exit_code: 2, stderr: "foldpic: {message}\n" }
  })
}

test "a copy gets the instructions of its picture, and costs no tries" with scenarios {
  text = """
    sheet 4x2
    slit 1,1 1,2
    color r #e63946
    color k #000

    picture kite 2x2
    #...
    r##r
    .r#r
    #.##

    picture copy 2x2
    k...
    rkkr
    .rkr
    k.kk

    picture boat 3x1
    rr..r.
    r#..#r
    """

  front = "+--+--+--+--+\n|#.|..|  |  |\n|r#|#r|  |  |\n+--+--+--+--+\n|.r║#r|  |  |\n|#.║##|  |  |\n+--+--+--+--+"
  back = "+--+--+--+--+\n|r#|..|  |  |\n|.r|..|  |  |\n+--+--+--+--+\n|  |  |  |rr|\n|  |  |  |r#|\n+--+--+--+--+"
  steps = """
    (1 fold)
      1. Fold away from you, from left to right.
           1 1 | . .
           1 1 | . .
      Flip it over, from left to right. Done.
    """

  boat = """
    boat (2 folds)
      1. Fold toward you, from top to bottom.
           1 1 1 1
           -------
           . . . .
      2. Fold toward you, from left to right.
           2 | . . .
      Done.
    """

  uncut = printed(front, back, ["kite {steps}", "copy {steps}", boat]).stdout
  with_brief(text, () => {
    expect run_command("design in --max-tries 99")
      == CommandResult { stdout: uncut.replace("Front\n", "Front (cut along ═ and ║)\n") }
  })
}

// Rewrites a text or a page, in which `opening` comes before each picture's name. Each picture of
// `repeated` gets the part of the first one in `plain` that looks the same, under its own name.
fn with_parts_for(repeated: Brief, plain: Brief, output: Str, opening: Str) -> Text {
  if output.is_empty() { return "" }
  var rest = output, parts = Map<Text, Text>()
  for _, picture in reverse plain.pictures {
    (before, some(part)) = rest.cut_text("{opening}{picture.name}") else panic("it's there")
    (rest, parts[picture.name]) = (before, copy part)
  }

  "{rest}"
    + repeated.pictures
      .map(picture => {
        first = plain.pictures.first_where(other => other.fragments == picture.fragments)
          else panic("it's there")
        "{opening}{picture.name}{parts[first.name]}"
      })
      .join("")
}

test "copies add their own instructions, and change nothing else" (seed: u64) with scenarios {
  var rng = random.new(seed)
  sheet = samples.random_sheet(edit rng, 8)
  var plain = Brief { sheet, colors: Map(), pictures: [], scatter: 1 + rng.below(2) }
  for picture in samples.random_pictures(edit rng, sheet) {
    if plain.pictures.all(other => other.fragments != picture.fragments) {
      plain.pictures.push(picture)
    }
  }

  if rng.below(2) == 0 { plain = samples.with_random_mark(edit rng, plain) }
  var repeated = copy plain
  for n in 0..1 + rng.below(3) {
    at = rng.below(repeated.pictures.size)
    twin = Picture { ..repeated.pictures[at], name: "copy{n}" }
    repeated.pictures.insert(at + 1 + rng.below(repeated.pictures.size - at), twin)
  }

  with_machine(() => {
    for options in [
      "",
      "--max-folds 1",
      "--max-tries 20",
      "--add-slits 1 --max-tries {rng.below(100)}",
    ] {
      Answer { command, page } = answer_to(samples.typed(plain), options)
      stdout = with_parts_for(repeated, plain, command.stdout, "\n")
      expect command.exit_code <= 1
      expect answer_to(samples.typed(repeated), options) == Answer {
        command: CommandResult { ..command, stdout },
        page: with_parts_for(repeated, plain, page, "<section class='recipe'><h2>"),
      }
    }
  })
}
