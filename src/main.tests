// These tests run the real main on a simulated machine.
import random
import server/scenarios { CommandResult, run_command }
import ./brief { Picture }
import ./brute_force
import ./command/slits { slit_kite }
import ./command/mark { doubtful, doubtful_options }
import ./plain_slits
import ./printout
import ./recipe { Recipe }
import ./samples { kite, red_and_blue, tiny, tiny_output, uncut_garden }

// The machine starts with the brief in a file called "in".
pub fn with_brief(text: Str, scene: fn()) {
  scenarios.run(main, autostart: false, files: [("in", text)], scene)
}

// It's for a scene that brings its own briefs, by `answer_to`.
pub fn with_machine(scene: fn()) { with_brief("", scene) }

// The page is empty if none was saved.
pub data Answer { command: CommandResult, page: Text }

// Replaces the brief and runs `design` on it, saving the page over an empty file.
pub fn answer_to(text: Str, options: Str = "") -> Answer {
  scenarios.write_file("in", text)
  scenarios.write_file("out", "")
  command = run_command("design in --html out {options}")
  Answer { command, page: scenarios.read_file("out") else "" }
}

test "count lists the stacks by their number of folds" with scenarios {
  with_brief("sheet 2x2", () => {
    start = "folds  stacks\n    0  1\n    1  4\n"
    expect run_command("count in")
      == CommandResult { stdout: "{start}    2  8\ntotal  13\nThat is all of them.\n" }
    expect run_command("count in --max-folds 1")
      == CommandResult { stdout: "{start}total  5\nStopped at --max-folds.\n" }
    expect run_command("count in --max-states 2").stdout.contains("5\nStopped at --max-states")
  })
}

test "bad input exits with 2" with scenarios {
  with_brief("sheet 9x9", () => {
    expect run_command("count in") == CommandResult {
      exit_code: 2,
      stderr: "foldpic: line 1: a sheet has from 1 to 64 squares\n",
    }

    expect run_command("count x")
      == CommandResult { exit_code: 2, stderr: "foldpic: \"x\": no such file or folder\n" }
    expect run_command("count in --max-states 0").stderr.contains("--max-states")
  })
}

test "design prints the sheet and the instructions" with scenarios {
  with_brief(tiny, () => {
    expect run_command("design in") == CommandResult { stdout: tiny_output }
  })
}

test "design exits with 1 if it finds nothing, and names any limit that stopped it" with scenarios {
  (text, options, message) = each(
    (tiny, "--max-folds 1", "no packet has the outline of tee, within --max-folds"),
    (tiny, "--max-states 1", "no packet has the outline of arrow, within --max-states"),
    (
      tiny,
      "--max-tries 1",
      "gave up fitting the pictures together at --max-tries, though a design may exist",
    ),
    (
      "sheet 2x2\npicture a 3x1\n#.#",
      "",
      "no packet has the outline of a, however the sheet is folded. Try --add-slits, or another size of sheet",
    ),
    (
      "sheet 3x1\nscatter 2\npicture a 2x1\n#.",
      "--max-folds 0",
      "no packet has the outline of a with scatter 2, within --max-folds",
    ),
    (
      "sheet 1x1\npicture a 1x1\n#.\n..\n\npicture b 1x1\n##\n..\n\npicture c 1x1\n##\n#.",
      "",
      "the pictures need at least 3 faces, but the sheet has 2",
    ),
    (
      "sheet 3x1\npicture a 3x1\n#..\n\npicture b 3x1\n.#.\n\npicture c 3x1\n...",
      "--max-folds 0",
      "the pictures conflict on some face, within --max-folds",
    ),
  )

  with_brief(text, () => {
    expect run_command("design in {options}")
      == CommandResult { exit_code: 1, stderr: "foldpic: {message}\n" }
  })
}

test "design needs a picture" with scenarios {
  with_brief("sheet 2x2", () => {
    expect run_command("design in")
      == CommandResult { exit_code: 2, stderr: "foldpic: the brief has no pictures\n" }
  })
}

test "--html saves a page, but never over the brief" with scenarios {
  with_brief(tiny, () => {
    expect run_command("design in --html out") == CommandResult { stdout: tiny_output }
    expect scenarios.read_file("out") is some(page) and page.starts_with("<!doctype html>")
    expect run_command("design in --html missing/out").exit_code == 3
    expect run_command("design in --html ./in")
      == CommandResult { exit_code: 2, stderr: "foldpic: --html would overwrite the brief\n" }
    expect scenarios.read_file("in") == tiny
  })
}

test "a design that's found after giving up on fewer folds comes with a warning" with scenarios {
  with_brief(uncut_garden.replace("scatter 4", "scatter 2"), () => {
    hurried = run_command("design in --max-tries 3000")
    expect hurried.exit_code == 0
    expect hurried.stderr == "foldpic: a higher --max-tries might find fewer folds\n"
    expect run_command("design in").stderr == ""
  })
}

// What `design` prints, given the two sides and the instructions.
fn printed(front: Str, back: Str, recipes: [Str]) -> CommandResult {
  sides = "Front\n{front}\n\nBack (flip the sheet from left to right)\n{back}"
  CommandResult {
    stdout: "{sides}\n\n{recipe.how_to_read(has_mark: false)}\n\n{recipes.join("\n\n")}\n",
  }
}

test "a long strip gets larger figures on the page, and the same text" with scenarios {
  edge = "{"+-".repeat(16)}+"
  front = "{edge}\n| | | | | | | | | | | | | | | | |\n{edge}"
  back = "{edge}\n| | | | | | | | |#| | | | | | | |\n{edge}"
  steps = """
    dot (4 folds)
      1. Fold toward you, from left to right.
           1 1 1 1 1 1 1 1 | . . . . . . . .
      2. Fold away from you, from left to right.
           2 2 2 2 | . . . .
      3. Fold toward you, from left to right.
           4 4 | . .
      4. Fold toward you, from left to right.
           8 | .
      Flip it over, from left to right. Done.
    """

  with_brief("sheet 16x1\n\npicture dot 1x1\n#\n", () => {
    expect run_command("design in --html out") == printed(front, back, [steps])
    page = scenarios.read_file("out") else panic("it was saved")
    expect printout.sections_of(page)[2].drawings.map(drawing => drawing.width_mm)
      == [131.24, 69.48, 40.0, 40.0, 40.0]
  })
}

test "a mistyped --html folder doesn't lose the design" with scenarios {
  with_brief(kite("4x2", 4), () => {
    expect run_command("design in --add-slits 2 --html nodir/p.html") == CommandResult {
      ..slit_kite.result(),
      exit_code: 3,
      stderr: "foldpic: \"nodir/p.html\": no such file or folder\n",
    }
  })
}

fn too_large(name: Str, demand: Str) -> CommandResult {
  reason = "{name} has as many squares as the sheet, so it can't be shown {demand}"
  CommandResult {
    exit_code: 1,
    stderr: "foldpic: {reason}, however the sheet is slit and folded\n",
  }
}

const banner = "picture banner 8x2\n#......#\n.#....#.\n"
const big = "picture big 4x4\n#...\n.#..\n..#.\n##.#\n"

test "a picture as large as the sheet is refused at once, unless it fits the flat sheet"
    with scenarios {
  (text, options, refusal) = each(
    ("sheet 2x1\nscatter 2\npicture a 2x1\n#.", "--max-folds 0", too_large("a", "with scatter 2")),
    ("sheet 4x4\n\npicture dot 1x1\n#\n\n{banner}", "--max-folds 1", too_large("banner", "as 8x2")),
    ("sheet 4x4\nscatter 2\n\n{big}", "--add-slits 4", too_large("big", "with scatter 2")),
  )

  with_brief(text, () => { expect run_command("design in {options}") == refusal })
}

// It tries each shape of picture that has as many squares as the sheet.
test "such a picture is refused just if brute force finds no slits and folds to show it"
    with scenarios {
  set_time_limit(120s)
  (columns, rows) = each((1, 1), (2, 1), (1, 4), (6, 1), (2, 2), (3, 2))
  whole = samples.uncut(columns, rows)
  sights = plain_slits.all_sets(whole, [], 4).flat_map(slits => {
    var sheet = copy whole
    for slit in slits { sheet.cut(slit) }
    brute_force.sights_of(sheet).keys()
  })

  with_machine(() => {
    for width in 1..=whole.size() {
      if whole.size() % width != 0 { continue }
      height = whole.size() / width
      pixels = "{"#".repeat(width)}\n".repeat(height)
      shown = sights.filter(seen => (seen.numbers.width, seen.numbers.height) == (width, height))
      for scatter in [1, 2, 64] {
        text = "sheet {columns}x{rows}\nscatter {scatter}\npicture p {width}x{height}\n{pixels}"
        is_possible = shown.any(seen => seen.patches >= min(scatter, whole.size()))
        demand = if shown.is_empty() { "as {width}x{height}" } else { "with scatter {scatter}" }
        for options in [
          "",
          "--max-folds 0",
          "--add-slits 4",
          "--add-slits 1 --max-sheets 1 --max-states 1",
        ] {
          answer = answer_to(text, options).command
          expect if is_possible { answer.exit_code == 0 } else { answer == too_large("p", demand) }
        }
      }
    }
  })
}

test "the first such picture is named, unless there are too many faces" with scenarios {
  options = each("", "--add-slits 2")
  start = "sheet 2x2\nkeep 1,0 1,2\nmark 0,0\n#\n\npicture dot 1x1\n.\n\n"
  pictures = "picture wide 4x1\n####\n\npicture tall 1x4\n.\n.\n.\n.\n\n"
  with_brief("{start}{pictures}", () => {
    expect run_command("design in {options}") == too_large("wide", "as 4x1")
    scenarios.write_file("in", "{start}{pictures}color r #f00\npicture red 1x1\nr\n")
    expect run_command("design in {options}") == CommandResult {
      exit_code: 1,
      stderr: "foldpic: with the mark, the pictures need at least 9 faces, but the sheet has 8\n",
    }
  })
}

test "a picture that fits the flat sheet after a turn is designed" with scenarios {
  blank = "+-+-+-+\n| | | |\n"
  steps = """
    dot (3 folds)
      1. Fold away from you, from right to left.
           . . | 1
           . . | 1
      2. Fold away from you, from top to bottom.
           1 2
           ---
           . .
      3. Fold away from you, from left to right.
           2 | .
      Flip it over, from left to right. Done.
    """

  with_brief("sheet 3x2\n\npicture tall 2x3\n#.\n..\n.#\n\npicture dot 1x1\n#\n", () => {
    expect run_command("design in --add-slits 2")
      == printed("+-+-+-+\n|.|.|#|\n+-+-+-+\n|#|.|.|\n+-+-+-+", "{blank}{blank}+-+-+-+", [
        "tall (0 folds)\n  Give it a quarter turn clockwise. Done.",
        steps,
      ])
  })
}

test "whatever stops the page from being saved, the text and the warnings come first"
    with scenarios {
  (text, options) = each((tiny, ""), (doubtful, doubtful_options))
  (page, reason) = each(
    ("missing/out", "no such file or folder"),
    ("in/out", "it isn't a folder"),
    ("folder", "it's a folder"),
    ("locked/out", "access is denied"),
    ("x".repeat(300), "the path or the operation is invalid"),
    ("out", "the disk is full"),
  )

  with_brief(text, () => {
    plain = run_command("design in {options}")
    scenarios.write_file("folder/kept", "")
    scenarios.write_file("locked/out", "")
    scenarios.main_host().edit_disk(disk => {
      disk.denied = ["locked/out"]
      if page == "out" { disk.free_bytes = 100 }
    })

    expect plain.exit_code == 0
      and run_command("design in {options} --html {page}") == CommandResult {
        exit_code: 3,
        stdout: plain.stdout,
        stderr: "{plain.stderr}foldpic: \"{page}\": {reason}\n",
      }

    expect scenarios.read_file("in") == text
  })
}

test "a copy gets the instructions of its picture, and costs no tries" with scenarios {
  text = """
    sheet 4x2
    slit 1,1 1,2
    color r #e63946
    color k #000

    picture kite 2x2
    #...
    r##r
    .r#r
    #.##

    picture copy 2x2
    k...
    rkkr
    .rkr
    k.kk

    picture boat 3x1
    rr..r.
    r#..#r
    """

  front = "+--+--+--+--+\n|#.|..|  |  |\n|r#|#r|  |  |\n+--+--+--+--+\n|.r║#r|  |  |\n|#.║##|  |  |\n+--+--+--+--+"
  back = "+--+--+--+--+\n|r#|..|  |  |\n|.r|..|  |  |\n+--+--+--+--+\n|  |  |  |rr|\n|  |  |  |r#|\n+--+--+--+--+"
  steps = """
    (1 fold)
      1. Fold away from you, from left to right.
           1 1 | . .
           1 1 | . .
      Flip it over, from left to right. Done.
    """

  boat = """
    boat (2 folds)
      1. Fold toward you, from top to bottom.
           1 1 1 1
           -------
           . . . .
      2. Fold toward you, from left to right.
           2 | . . .
      Done.
    """

  uncut = printed(front, back, ["kite {steps}", "copy {steps}", boat]).stdout
  with_brief(text, () => {
    expect run_command("design in --max-tries 99")
      == CommandResult { stdout: uncut.replace("Front\n", "Front (cut along ═ and ║)\n") }
  })
}

// Rewrites a text or a page, in which `opening` comes before each picture's name. Each picture of
// `repeated` gets the part of the first one in `plain` that looks the same, under its own name.
fn with_parts_for(repeated: Brief, plain: Brief, output: Str, opening: Str) -> Text {
  if output.is_empty() { return "" }
  var rest = output, parts = Map<Text, Text>()
  for _, picture in reverse plain.pictures {
    (before, some(part)) = rest.cut_text("{opening}{picture.name}") else panic("it's there")
    (rest, parts[picture.name]) = (before, copy part)
  }

  "{rest}"
    + repeated.pictures
      .map(picture => {
        first = plain.pictures.first_where(other => other.fragments == picture.fragments)
          else panic("it's there")
        "{opening}{picture.name}{parts[first.name]}"
      })
      .join("")
}

test "copies add their own instructions, and change nothing else" (seed: u64) with scenarios {
  var rng = random.new(seed)
  sheet = samples.random_sheet(edit rng, 8)
  var plain = Brief { sheet, colors: Map(), pictures: [], scatter: 1 + rng.below(2) }
  for picture in samples.random_pictures(edit rng, sheet) {
    if plain.pictures.all(other => other.fragments != picture.fragments) {
      plain.pictures.push(picture)
    }
  }

  if rng.below(2) == 0 { plain = samples.with_random_mark(edit rng, plain) }
  var repeated = copy plain
  for n in 0..1 + rng.below(3) {
    at = rng.below(repeated.pictures.size)
    twin = Picture { ..repeated.pictures[at], name: "copy{n}" }
    repeated.pictures.insert(at + 1 + rng.below(repeated.pictures.size - at), twin)
  }

  with_machine(() => {
    for options in [
      "",
      "--max-folds 1",
      "--max-tries 20",
      "--add-slits 1 --max-tries {rng.below(100)}",
    ] {
      Answer { command, page } = answer_to(samples.typed(plain), options)
      stdout = with_parts_for(repeated, plain, command.stdout, "\n")
      expect command.exit_code <= 1
      expect answer_to(samples.typed(repeated), options) == Answer {
        command: CommandResult { ..command, stdout },
        page: with_parts_for(repeated, plain, page, "<section class='recipe'><h2>"),
      }
    }
  })
}
