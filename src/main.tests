// These tests run the real main on a simulated machine.
import server/scenarios { CommandResult, run_command }
import ./command/slits { slit_kite }
import ./command/mark { doubtful, doubtful_options }
import ./printout
import ./recipe { Recipe }
import ./samples { kite, red_and_blue, tiny, tiny_output, uncut_garden }

// The machine starts with the brief in a file called "in".
pub fn with_brief(text: Str, scene: fn()) {
  scenarios.run(main, autostart: false, files: [("in", text)], scene)
}

// It's for a scene that brings its own briefs, by `answer_to`.
pub fn with_machine(scene: fn()) { with_brief("", scene) }

// The page is empty if none was saved.
pub data Answer { command: CommandResult, page: Text }

// Replaces the brief and runs `design` on it, saving the page over an empty file.
pub fn answer_to(text: Str, options: Str = "") -> Answer {
  scenarios.write_file("in", text)
  scenarios.write_file("out", "")
  command = run_command("design in --html out {options}")
  Answer { command, page: scenarios.read_file("out") else "" }
}

test "count lists the stacks by their number of folds" with scenarios {
  with_brief("sheet 2x2", () => {
    start = "folds  stacks\n    0  1\n    1  4\n"
    expect run_command("count in")
      == CommandResult { stdout: "{start}    2  8\ntotal  13\nThat is all of them.\n" }
    expect run_command("count in --max-folds 1")
      == CommandResult { stdout: "{start}total  5\nStopped at --max-folds.\n" }
    expect run_command("count in --max-states 2").stdout.contains("5\nStopped at --max-states")
  })
}

test "bad input exits with 2" with scenarios {
  with_brief("sheet 9x9", () => {
    expect run_command("count in") == CommandResult {
      exit_code: 2,
      stderr: "foldpic: line 1: a sheet has from 1 to 64 squares\n",
    }

    expect run_command("count x")
      == CommandResult { exit_code: 2, stderr: "foldpic: \"x\": no such file or folder\n" }
    expect run_command("count in --max-states 0").stderr.contains("--max-states")
  })
}

test "design prints the sheet and the instructions" with scenarios {
  with_brief(tiny, () => {
    expect run_command("design in") == CommandResult { stdout: tiny_output }
  })
}

test "design exits with 1 if it finds nothing, and names any limit that stopped it" with scenarios {
  (text, options, message) = each(
    (tiny, "--max-folds 1", "no packet has the outline of tee, within --max-folds"),
    (tiny, "--max-states 1", "no packet has the outline of arrow, within --max-states"),
    (
      tiny,
      "--max-tries 1",
      "gave up fitting the pictures together at --max-tries, though a design may exist",
    ),
    (
      "sheet 2x2\npicture a 3x1\n#.#",
      "",
      "no packet has the outline of a, however the sheet is folded. Try --add-slits, or another size of sheet",
    ),
    (
      "sheet 3x1\nscatter 2\npicture a 2x1\n#.",
      "--max-folds 0",
      "no packet has the outline of a with scatter 2, within --max-folds",
    ),
    (
      "sheet 1x1\npicture a 1x1\n#.\n..\n\npicture b 1x1\n##\n..\n\npicture c 1x1\n##\n#.",
      "",
      "the pictures need at least 3 faces, but the sheet has 2",
    ),
    (
      "sheet 3x1\npicture a 3x1\n#..\n\npicture b 3x1\n.#.\n\npicture c 3x1\n...",
      "--max-folds 0",
      "the pictures conflict on some face, within --max-folds",
    ),
  )

  with_brief(text, () => {
    expect run_command("design in {options}")
      == CommandResult { exit_code: 1, stderr: "foldpic: {message}\n" }
  })
}

test "design needs a picture" with scenarios {
  with_brief("sheet 2x2", () => {
    expect run_command("design in")
      == CommandResult { exit_code: 2, stderr: "foldpic: the brief has no pictures\n" }
  })
}

test "--html saves a page, but never over the brief" with scenarios {
  with_brief(tiny, () => {
    expect run_command("design in --html out") == CommandResult { stdout: tiny_output }
    expect scenarios.read_file("out") is some(page) and page.starts_with("<!doctype html>")
    expect run_command("design in --html missing/out").exit_code == 3
    expect run_command("design in --html ./in")
      == CommandResult { exit_code: 2, stderr: "foldpic: --html would overwrite the brief\n" }
    expect scenarios.read_file("in") == tiny
  })
}

test "a design that's found after giving up on fewer folds comes with a warning" with scenarios {
  with_brief(uncut_garden.replace("scatter 4", "scatter 2"), () => {
    hurried = run_command("design in --max-tries 3000")
    expect hurried.exit_code == 0
    expect hurried.stderr == "foldpic: a higher --max-tries might find fewer folds\n"
    expect run_command("design in").stderr == ""
  })
}

// What `design` prints, given the two sides and the instructions.
fn printed(front: Str, back: Str, recipes: [Str]) -> CommandResult {
  sides = "Front\n{front}\n\nBack (flip the sheet from left to right)\n{back}"
  CommandResult {
    stdout: "{sides}\n\n{recipe.how_to_read(has_mark: false)}\n\n{recipes.join("\n\n")}\n",
  }
}

test "a long strip gets larger figures on the page, and the same text" with scenarios {
  edge = "{"+-".repeat(16)}+"
  front = "{edge}\n| | | | | | | | | | | | | | | | |\n{edge}"
  back = "{edge}\n| | | | | | | | |#| | | | | | | |\n{edge}"
  steps = """
    dot (4 folds)
      1. Fold toward you, from left to right.
           1 1 1 1 1 1 1 1 | . . . . . . . .
      2. Fold away from you, from left to right.
           2 2 2 2 | . . . .
      3. Fold toward you, from left to right.
           4 4 | . .
      4. Fold toward you, from left to right.
           8 | .
      Flip it over, from left to right. Done.
    """

  with_brief("sheet 16x1\n\npicture dot 1x1\n#\n", () => {
    expect run_command("design in --html out") == printed(front, back, [steps])
    page = scenarios.read_file("out") else panic("it was saved")
    expect printout.sections_of(page)[2].drawings.map(drawing => drawing.width_mm)
      == [131.24, 69.48, 40.0, 40.0, 40.0]
  })
}

test "a mistyped --html folder doesn't lose the design" with scenarios {
  with_brief(kite("4x2", 4), () => {
    expect run_command("design in --add-slits 2 --html nodir/p.html") == CommandResult {
      ..slit_kite.result(),
      exit_code: 3,
      stderr: "foldpic: \"nodir/p.html\": no such file or folder\n",
    }
  })
}

test "whatever stops the page from being saved, the text and the warnings come first"
    with scenarios {
  (text, options) = each((tiny, ""), (doubtful, doubtful_options))
  (page, reason) = each(
    ("missing/out", "no such file or folder"),
    ("in/out", "it isn't a folder"),
    ("folder", "it's a folder"),
    ("locked/out", "access is denied"),
    ("x".repeat(300), "the path or the operation is invalid"),
    ("out", "the disk is full"),
  )

  with_brief(text, () => {
    plain = run_command("design in {options}")
    scenarios.write_file("folder/kept", "")
    scenarios.write_file("locked/out", "")
    scenarios.main_host().edit_disk(disk => {
      disk.denied = ["locked/out"]
      if page == "out" { disk.free_bytes = 100 }
    })

    expect plain.exit_code == 0
      and run_command("design in {options} --html {page}") == CommandResult {
        exit_code: 3,
        stdout: plain.stdout,
        stderr: "{plain.stderr}foldpic: \"{page}\": {reason}\n",
      }

    expect scenarios.read_file("in") == text
  })
}
