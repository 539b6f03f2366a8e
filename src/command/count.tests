// The count command.
import server/scenarios { CommandResult, run_command }
import ../main { with_brief }

test "count lists the stacks by their number of folds" with scenarios {
  with_brief("sheet 2x2", () => {
    start = "folds  stacks\n    0  1\n    1  4\n"
    expect run_command("count in")
      == CommandResult { stdout: "{start}    2  8\ntotal  13\nThat is all of them.\n" }
    expect run_command("count in --max-folds 1")
      == CommandResult { stdout: "{start}total  5\nStopped at --max-folds.\n" }
    expect run_command("count in --max-states 2").stdout.contains("5\nStopped at --max-states")
  })
}

test "count folds the flaps that a slit frees" with scenarios {
  stdout = """
    folds  stacks
        0  1
        1  14
        2  82
        3  212
    total  309
    Stopped at --max-folds.
    """

  with_brief("sheet 3x2\nslit 1,1 3,1\n", () => {
    expect run_command("count in --max-folds 3") == CommandResult { stdout: "{stdout}\n" }
  })
}

test "bad input exits with 2" with scenarios {
  with_brief("sheet 9x9", () => {
    expect run_command("count in") == CommandResult {
      exit_code: 2,
      stderr: "foldpic: line 1: a sheet has from 1 to 64 squares\n",
    }

    expect run_command("count x")
      == CommandResult { exit_code: 2, stderr: "foldpic: \"x\": no such file or folder\n" }
    expect run_command("count in --max-states 0").stderr.contains("--max-states")
  })
}
