// The design command, and its limits.
import server/scenarios { CommandResult, run_command }
import ../main { with_brief }
import ../samples { tiny, tiny_output, uncut_garden }

const readme: Str = embed "../../README.md"

test "design prints the sheet and the instructions" with scenarios {
  with_brief(tiny, () => {
    expect run_command("design in") == CommandResult { stdout: tiny_output }
  })
}

test "README.md shows that brief and that answer" {
  lines = each(tiny, tiny_output).lines()
  expect readme.contains(
    lines.map(line => if line.is_empty() { "\n" } else { "    {line}\n" }).join("")
  )
}

test "design needs a picture" with scenarios {
  with_brief("sheet 2x2", () => {
    expect run_command("design in")
      == CommandResult { exit_code: 2, stderr: "foldpic: the brief has no pictures\n" }
  })
}

test "design exits with 1 if it finds nothing, and names any limit that stopped it" with scenarios {
  (text, options, message) = each(
    (tiny, "--max-folds 1", "no packet has the outline of tee, within --max-folds"),
    (tiny, "--max-states 1", "no packet has the outline of arrow, within --max-states"),
    (
      tiny,
      "--max-tries 1",
      "gave up fitting the pictures together at --max-tries, though a design may exist",
    ),
    (
      "sheet 2x2\npicture a 3x1\n#.#",
      "",
      "no packet has the outline of a, however the sheet is folded. Try --add-slits, or another size of sheet",
    ),
    (
      "sheet 3x1\nscatter 2\npicture a 2x1\n#.",
      "--max-folds 0",
      "no packet has the outline of a with scatter 2, within --max-folds",
    ),
    (
      "sheet 1x1\npicture a 1x1\n#.\n..\n\npicture b 1x1\n##\n..\n\npicture c 1x1\n##\n#.",
      "",
      "the pictures need at least 3 faces, but the sheet has 2",
    ),
    (
      "sheet 3x1\npicture a 3x1\n#..\n\npicture b 3x1\n.#.\n\npicture c 3x1\n...",
      "--max-folds 0",
      "the pictures conflict on some face, within --max-folds",
    ),
  )

  with_brief(text, () => {
    expect run_command("design in {options}")
      == CommandResult { exit_code: 1, stderr: "foldpic: {message}\n" }
  })
}

test "a design that's found after giving up on fewer folds comes with a warning" with scenarios {
  with_brief(uncut_garden.replace("scatter 4", "scatter 2"), () => {
    hurried = run_command("design in --max-tries 3000")
    expect hurried.exit_code == 0
    expect hurried.stderr == "foldpic: a higher --max-tries might find fewer folds\n"
    expect run_command("design in").stderr == ""
  })
}
