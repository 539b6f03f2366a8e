// The command line. Nothing else uses a port.
import cli
import io
import system
import ./brief { Brief }
import ./search { Limits, Search, StateCount, Stop }

// Designs a printed sheet that folds into each of your pictures.
data Options {
  max_folds: Size?,                                    // fold at most N times
  max_states: StateCount = search.default_max_states,  // stop searching after about N stacks
  command: Command,
}

type Command =
  | count(brief: cli.File)  // count the stacks that the sheet can be folded into

Options is cli.Cli { command as "COMMAND" }

table Outcome | exit_code: u8 {
  bad_input   | 2
  output_lost | 3
}

data Failure { outcome: Outcome, message: Text }

fn read_brief(path: Path) -> Brief {
  text = io.read_text(path) catch e { fail Failure { outcome: :bad_input, message: "{e}" } }
  brief.parse(text) catch e {
    fail Failure { outcome: :bad_input, message: "line {e.line_number}: {e.message}" }
  }
}

fn print(text: Str) {
  io.write_stdout(text) catch e { fail Failure { outcome: :output_lost, message: "{e}" } }
}

table count_ending(stop: Stop) -> Str {
  :exhausted   => "That is all of them."
  :fold_limit  => "Stopped at --max-folds."
  :state_limit => "Stopped at --max-states, so the last row may be incomplete."
}

fn count_stacks(request: Brief, limits: Limits) {
  var explored = Search(request.sheet, limits)
  print("folds  stacks\n")
  loop {
    print("{"{explored.depth}".pad_start(5)}  {explored.newest_count().with_commas()}\n")
    stop = explored.advance() else continue
    print("total  {explored.state_count().with_commas()}\n{count_ending(stop)}\n")
    return
  }
}

fn run(options: Options) {
  limits = Limits { max_folds: options.max_folds, max_states: options.max_states }
  match options.command {
    :count(file) => count_stacks(read_brief(file.path()), limits)
  }
}

fn main() -> u8 {
  options = cli.read<Options>("foldpic") catch e { return cli.report(e) }
  run(options) catch e {
    return io.report(e.outcome.exit_code, "foldpic: {system.unquoted_line(e.message)}")
  }

  0
}
