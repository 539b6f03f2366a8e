// The slits that --add-slits chooses, and the keep lines that it stays off.
import server/scenarios { CommandResult, run_command }
import ../main { Answer, answer_to, with_brief, with_machine }
import ../samples { kite, red_and_blue, tiny, tiny_output, uncut_garden }
import ./printed { Printed }

// What `kite("4x2", 4)` gets with --add-slits 2.
pub const slit_kite = Printed {
  added: ["0,1 3,1"],
  has_slits: true,
  front: """
    +--+--+--+--+
    |.r|  |  |  |
    |rr|  |  |  |
    +══+══+══+--+
    |  |  |  |b.|
    |  |  |  |b#|
    +--+--+--+--+
    """,
  back: """
    +--+--+--+--+
    |  |b.|  |  |
    |  |bb|  |  |
    +--+--+--+--+
    |  |  |#r|  |
    |  |  |#.|  |
    +--+--+--+--+
    """,
  recipes: [
    """
      kite (4 folds)
        1. Fold toward you, from left to right.
             1 1 1 | .
             . . . | .
        2. Fold toward you, from left to right.
             . | . . . . .
             1 | . . . . .
        3. Fold away from you, from right to left.
             . . . | 1 1
             . . . | . .
        4. Fold toward you, from left to right.
             . | . .
             2 | . .
        Done.
      """,
  ],
}

// Returns the slits that were added and any further warning, once it has checked that the rest of
// the answer is the one for the brief with those lines pasted in.
fn added_to(text: Str, options: Str) -> (Text, Text) {
  Answer { command: chosen, page } = answer_to(text, "--add-slits 2 {options}")
  (heading, some(rest)) = chosen.stdout.cut_text("\n\n") else panic("it was designed")
  lines = heading.strip_prefix("Added slits\n") else panic("it needed slits")

  pasted = answer_to("{text}\n{lines}\n", options)
  expect chosen.exit_code == 0 and rest == pasted.command.stdout
  expect not page.is_empty() and page == pasted.page
  (lines, chosen.stderr.strip_prefix(pasted.command.stderr) else panic("it has the same warning"))
}

test "a keep that shares an edge with a slit is refused" with scenarios {
  with_brief("sheet 4x2\nslit 0,1 2,1\nkeep 1,0 1,2\nkeep 4,1 1,1\n", () => {
    expect run_command(each("count in", "design in", "design in --add-slits 1")) == CommandResult {
      exit_code: 2,
      stderr: "foldpic: line 4: a slit and a keep can't share an edge\n",
    }
  })
}

test "any other keep changes nothing, even on a crease" with scenarios {
  with_brief(tiny, () => {
    command = each("count in", "design in --html out")
    before = (run_command(command), scenarios.read_file("out"))
    scenarios.write_file("in", "{tiny}\nkeep 1,0 1,2\nkeep 1,1 2,1\n")
    expect (run_command(command), scenarios.read_file("out")) == before
  })
}

test "--add-slits takes 1 to 4, and --max-sheets does nothing without it" with scenarios {
  with_brief(tiny, () => {
    expect run_command("design in --max-sheets 1") == CommandResult { stdout: tiny_output }
    option = each("--add-slits 0", "--add-slits 5", "--max-sheets 0")
    refusal = run_command("design in {option}")
    expect refusal.exit_code == 2 and refusal.stderr.contains(option.cut(' ').0)
  })
}

test "--add-slits prints the slit that it adds above the design" with scenarios {
  with_brief(kite("4x2", 4), () => {
    expect run_command("design in --add-slits 2") == slit_kite.result()
  })
}

test "if no slit is needed, there's no heading" with scenarios {
  front = """
    +--+--+--+
    |b.|  |  |
    |bb|  |  |
    +--+--+--+
    |b.|  |  |
    |b#|  |  |
    +--+--+--+
    """

  back = """
    +--+--+--+
    |.r|  |  |
    |rr|  |  |
    +--+--+--+
    |#r|  |  |
    |#.|  |  |
    +--+--+--+
    """

  steps = """
    kite (1 fold)
      1. Fold away from you, from left to right.
           1 | . .
           1 | . .
      Flip it over, from left to right. Done.
    """

  expected = Printed { front, back, recipes: [steps] }
  with_brief(kite("3x2\nkeep 0,1 3,1", 2), () => {
    expect run_command("design in --add-slits 1") == expected.result()
  })
}

test "a lower --max-folds buys shorter instructions with more cutting" with scenarios {
  front = """
    +--+--+--+--+
    |  |  |.r║  |
    |  |  |rr║  |
    +══+══+--+--+
    |  |  |  |  |
    |  |  |  |  |
    +--+--+--+--+
    """

  back = """
    +--+--+--+--+
    |#b|  |  |b.|
    |.b|  |  |bb|
    +--+--+--+--+
    |  |  |#r|  |
    |  |  |#.|  |
    +--+--+--+--+
    """

  steps = """
    kite (3 folds)
      1. Fold toward you, from left to right.
           . . | . .
           1 1 | . .
      2. Fold toward you, from top to bottom.
           . . . 1
           -------
           . . . .
      3. Fold away from you, from left to right.
           1 1 | . .
           . . | . .
      Done.
    """

  expected = Printed {
    added: ["0,1 2,1", "3,0 3,1"],
    has_slits: true,
    front,
    back,
    recipes: [steps],
  }

  with_brief(kite("4x2", 4), () => {
    expect run_command("design in --add-slits 2 --max-folds 3") == expected.result()
  })
}

test "the last set that --max-sheets allows is tried" with scenarios {
  front = """
    +--+--+--+
    |  ║  |  |
    |  ║  |  |
    +--+--+--+
    |  |#r║  |
    |  |#.║  |
    +--+--+--+
    """

  back = """
    +--+--+--+
    |#b|  |.r|
    |.b|  |rr|
    +--+--+--+
    |bb|  |  |
    |.b|  |  |
    +--+--+--+
    """

  steps = """
    kite (3 folds)
      1. Fold away from you, from top to bottom.
           . 1 1
           -----
           . . .
      2. Fold toward you, from bottom to top.
           . . .
           -----
           . . 1
      3. Fold away from you, from left to right.
           1 | . .
           1 | . .
      Done.
    """

  expected = Printed {
    added: ["1,0 1,1", "2,1 2,2"],
    has_slits: true,
    front,
    back,
    recipes: [steps],
  }

  with_brief(kite("3x2", 3), () => {
    expect run_command("design in --add-slits 2 --max-sheets 16") == expected.result()
  })
}

test "an added slit can lengthen one of the brief's, and touch a keep" with scenarios {
  lines = "sheet 3x2\nslit 2,1 3,1\nkeep 0,1 1,1\nkeep 1,0 1,2\n"
  front = """
    +--+--+--+
    |  |  |  |
    |  |  |  |
    +--+══+══+
    |  |  |..|
    |  |  |b#|
    +--+--+--+
    """

  back = """
    +--+--+--+
    |bb|  |  |
    |..|  |  |
    +--+--+--+
    |  |  |r#|
    |  |  |bb|
    +--+--+--+
    """

  steps = """
    boat (3 folds)
      1. Fold toward you, from right to left.
           . | . .
           . | 1 1
      2. Fold toward you, from right to left.
           . . . | 1
           . . . | .
      3. Fold toward you, from top to bottom.
           . 1 2
           -----
           . . .
      Flip it over, from left to right. Done.
    """

  expected = Printed { added: ["1,1 2,1"], has_slits: true, front, back, recipes: [steps] }
  with_brief("{lines}scatter 3\n{red_and_blue}\npicture boat 3x1\n..r#..\nbbbbb#\n", () => {
    expect run_command("design in --add-slits 4") == expected.result()
  })
}

test "the rest of the answer is the one for the brief with the added slits pasted in"
    with scenarios {
  (sheet, added) = each(
    ("4x2", "slit 0,1 2,1\nslit 3,0 3,1"),
    ("4x2\nslit 3,1 3,0", "slit 0,1 2,1"),
    ("4x2\nslit 3,1 3,0\nslit 1,1 0,1", "slit 1,1 2,1"),
    ("4x2\nkeep 3,0 3,2", "slit 1,0 1,1\nslit 1,1 3,1"),
  )

  with_machine(() => {
    expect added_to(kite(sheet, 4), "--max-folds 3") == (added, "")
  })
}

test "a warning names each limit that may have cost some cutting" with scenarios {
  set_time_limit(120s)
  (options, higher) = each(
    ("--max-states 20000", "--max-states"),
    ("--max-folds 5 --max-tries 1000", "--max-tries"),
    ("--max-states 20000 --max-tries 1000", "--max-states or --max-tries"),
  )

  with_machine(() => {
    expect added_to(uncut_garden, options)
      == ("slit 0,1 3,1", "foldpic: less cutting might do, with a higher {higher}\n")
  })
}

test "if no set works, the refusal names each limit that was reached" with scenarios {
  found_none = "found no design with up to 2 added slits, within"
  (text, options, message) = each(
    (
      kite("3x2", 3),
      "1",
      "there is no design with up to 1 added slit, however the sheet is slit and folded",
    ),
    (
      kite("3x2\nkeep 1,0 1,2\nkeep 0,1 3,1", 3),
      "4",
      "there is no design with up to 4 added slits off the keep lines, however the sheet is slit and folded",
    ),
    (kite("3x2", 3), "2 --max-sheets 15", "{found_none} --max-sheets"),
    (kite("3x2", 3), "2 --max-folds 1", "{found_none} --max-folds"),
    (kite("3x2", 3), "2 --max-states 1", "{found_none} --max-states"),
    (kite("3x2", 3), "2 --max-tries 0", "{found_none} --max-tries"),
    (
      kite("3x2", 3),
      "2 --max-folds 2 --max-states 8 --max-sheets 15",
      "{found_none} --max-folds and --max-states and --max-sheets",
    ),
    (
      "sheet 2x2\npicture a 2x2\n##\n##\n\npicture b 2x2\n..\n..\n\ncolor r #f00\npicture c 1x1\nr",
      "2 --max-sheets 1",
      "the pictures need at least 9 faces, but the sheet has 8",
    ),
  )

  with_brief(text, () => {
    expect run_command("design in --html out --add-slits {options}")
      == CommandResult { exit_code: 1, stderr: "foldpic: {message}\n" }
    expect scenarios.read_file("out") is none
  })
}

// The search also stops at --max-folds, but a set's own refusal only names --max-tries.
test "that's only the limit that each set's own refusal would name" with scenarios {
  with_brief("sheet 2x1\n\npicture dot 1x1\n#\n", () => {
    expect run_command("design in --add-slits 1 --max-folds 1 --max-tries 0") == CommandResult {
      exit_code: 1,
      stderr: "foldpic: found no design with up to 1 added slit, within --max-tries\n",
    }
  })
}
