// Saving the page with --html. What the page shows is tested in printable.tests.
import server/scenarios { CommandResult, run_command }
import ../main { with_brief }
import ../printout
import ../samples { kite, tiny, tiny_output }
import ./mark { doubtful, doubtful_options, mark_warning }
import ./printed { Printed }
import ./slits { slit_kite }

test "--html saves a page, but never over the brief" with scenarios {
  with_brief(tiny, () => {
    expect run_command("design in --html out") == CommandResult { stdout: tiny_output }
    expect scenarios.read_file("out") is some(page) and page.starts_with("<!doctype html>")
    expect run_command("design in --html missing/out").exit_code == 3
    expect run_command("design in --html ./in")
      == CommandResult { exit_code: 2, stderr: "foldpic: --html would overwrite the brief\n" }
    expect scenarios.read_file("in") == tiny
  })
}

test "a long strip gets larger figures on the page, and the same text" with scenarios {
  edge = "{"+-".repeat(16)}+"
  front = "{edge}\n| | | | | | | | | | | | | | | | |\n{edge}"
  back = "{edge}\n| | | | | | | | |#| | | | | | | |\n{edge}"
  steps = """
    dot (4 folds)
      1. Fold toward you, from left to right.
           1 1 1 1 1 1 1 1 | . . . . . . . .
      2. Fold away from you, from left to right.
           2 2 2 2 | . . . .
      3. Fold toward you, from left to right.
           4 4 | . .
      4. Fold toward you, from left to right.
           8 | .
      Flip it over, from left to right. Done.
    """

  expected = Printed { front, back, recipes: [steps] }
  with_brief("sheet 16x1\n\npicture dot 1x1\n#\n", () => {
    expect run_command("design in --html out") == expected.result()
    page = scenarios.read_file("out") else panic("it was saved")
    expect printout.sections_of(page)[2].drawings.map(drawing => drawing.width_mm)
      == [131.24, 69.48, 40.0, 40.0, 40.0]
  })
}

test "a mistyped --html folder doesn't lose the design" with scenarios {
  with_brief(kite("4x2", 4), () => {
    expect run_command("design in --add-slits 2 --html nodir/p.html") == CommandResult {
      ..slit_kite.result(),
      exit_code: 3,
      stderr: "foldpic: \"nodir/p.html\": no such file or folder\n",
    }
  })
}

test "whatever stops the page from being saved, the text and the warnings come first"
    with scenarios {
  (text, options) = each((tiny, ""), (doubtful, doubtful_options))
  (page, reason) = each(
    ("missing/out", "no such file or folder"),
    ("in/out", "it isn't a folder"),
    ("folder", "it's a folder"),
    ("locked/out", "access is denied"),
    ("x".repeat(300), "the path or the operation is invalid"),
    ("out", "the disk is full"),
  )

  with_brief(text, () => {
    plain = run_command("design in {options}")
    scenarios.write_file("folder/kept", "")
    scenarios.write_file("locked/out", "")
    scenarios.main_host().edit_disk(disk => {
      disk.denied = ["locked/out"]
      if page == "out" { disk.free_bytes = 100 }
    })

    expect plain.exit_code == 0
      and run_command("design in {options} --html {page}") == CommandResult {
        exit_code: 3,
        stdout: plain.stdout,
        stderr: "{plain.stderr}foldpic: \"{page}\": {reason}\n",
      }

    expect scenarios.read_file("in") == text
  })
}

test "so they do if the page's path can't be looked up" with scenarios {
  text = """
    sheet 2x2
    slit 0,1 1,1

    picture flag 2x1
    #...
    ##.#

    picture tick 1x1
    .#
    #.

    picture again 2x1
    #...
    ##.#

    mark 1,1
    ##
    ##
    """

  front = """
    +--+--+
    |.#|  |
    |#.|  |
    +══+--+
    |  |##|
    |  |##|
    +--+--+
    """

  back = """
    +--+--+
    |.#|  |
    |..|  |
    +--+--+
    |.#|  |
    |##|  |
    +--+--+
    """

  flag = """
    (1 fold)
      1. Fold toward you, from left to right.
           1 | .
           1 | .
      Flip it over, from left to right. Give it a quarter turn clockwise. Done.
    """

  tick = """
    tick (2 folds)
      1. Fold away from you, from top to bottom.
           1 1
           ---
           . .
      2. Fold toward you, from left to right.
           2 | .
      Done.
    """

  path = "x".repeat(300)
  expected = Printed {
    has_slits: true,
    front,
    back,
    has_mark: true,
    recipes: ["flag {flag}", tick, "again {flag}"],
    stderr: "{mark_warning}foldpic: \"{path}\": the path or the operation is invalid\n",
  }

  with_brief(text, () => {
    expect run_command("design in --html {path}")
      == CommandResult { ..expected.result(), exit_code: 3 }
  })
}

test "without a design, nothing is said about the page's path" with scenarios {
  path = each("missing/out", "x".repeat(300))
  with_brief(tiny, () => {
    expect run_command("design in --max-folds 1 --html {path}") == CommandResult {
      exit_code: 1,
      stderr: "foldpic: no packet has the outline of tee, within --max-folds\n",
    }
  })
}
