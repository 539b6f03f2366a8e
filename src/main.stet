// The command line. Nothing else uses a port.
import cli
import io
import system
import ./brief { Brief }
import ./design { NoDesign }
import ./messages
import ./plain_text
import ./printable
import ./search { Limits, Search, StateCount }
import ./slit_sets { SlitCount }
import ./slitting { Allowance, Chosen, NoSlits, SheetCount }

// Designs a printed sheet that folds into each of your pictures.
data Options {
  max_folds: Size?,                                    // fold at most N times
  max_states: StateCount = search.default_max_states,  // stop searching after about N stacks
  command: Command,
}

type Command =
  | design(brief: cli.File, DesignOptions)  // print the sheet, and how to fold each picture
  | count(brief: cli.File)                  // count the stacks that the sheet can be folded into

data DesignOptions {
  html: cli.File?,  // also save it in color, as a page to print on both sides
  // compare at most N placements for each number of folds
  max_tries: Size = design.default_max_tries,
  add_slits: SlitCount?,  // add up to N slits, if the pictures need them
  // with --add-slits, try at most N sets of slits
  max_sheets: SheetCount = slitting.default_max_sheets,
}

Options is cli.Cli { command as "COMMAND" }
DesignOptions is cli.Cli

table Outcome | exit_code: u8 {
  no_design   | 1
  bad_input   | 2
  output_lost | 3
}

data Failure { outcome: Outcome, message: Text }

fn read_brief(path: Path) -> Brief {
  text = io.read_text(path) catch e { fail Failure { outcome: :bad_input, message: "{e}" } }
  brief.parse(text) catch e {
    fail Failure { outcome: :bad_input, message: messages.bad_brief(e) }
  }
}

fn print(text: Str) {
  io.write_stdout(text) catch e { fail Failure { outcome: :output_lost, message: "{e}" } }
}

fn count_stacks(request: Brief, limits: Limits) {
  var explored = Search(request.sheet, limits)
  print("folds  stacks\n")
  loop {
    print("{"{explored.depth}".pad_start(5)}  {explored.newest_count.with_commas()}\n")
    stop = explored.advance() else continue
    print("total  {explored.state_count.with_commas()}\n{messages.count_ending(stop)}\n")
    return
  }
}

fn refuse_to_overwrite(input: Path, output: Path) {
  if io.is_same_file(input, output) {
    fail Failure { outcome: :bad_input, message: messages.would_overwrite }
  }
}

fn design_sheet(input: Path, limits: Limits, options: DesignOptions) {
  // Whatever else goes wrong, a design that has been found goes to standard output.
  claim after find_design returned _ { print called }

  // A page whose path can't be looked up isn't saved, as it might be the brief.
  var unsaved: io.Error? = none
  if options.html is some(output) {
    refuse_to_overwrite(input, output.path()) catch io.Error(e) { unsaved = e }
  }

  request = read_brief(input)
  if request.pictures.is_empty() {
    fail Failure { outcome: :bad_input, message: messages.no_pictures }
  }

  chosen = find_design(request, limits, options)
  if options.html is some(output) and unsaved is none {
    page = printable.render(chosen.brief, chosen.design)
    io.save_or_print(output.path(), add => add(page.text())) catch e { unsaved = e }
  }

  present(chosen) catch e {
    if unsaved is none { fail e }
    io.print_error("foldpic: {e.message}")  // Both were lost.
  }

  if unsaved is some(e) { fail Failure { outcome: :output_lost, message: "{e}" } }
}

fn find_design(request: Brief, limits: Limits, options: DesignOptions) -> Chosen {
  if options.add_slits is some(most) { return design_with_slits(request, most, limits, options) }

  found = design.design(request, limits, options.max_tries) catch reason {
    fail Failure { outcome: :no_design, message: messages.no_design(reason, request) }
  }

  Chosen { brief: request, added: [], design: found, doubts: Set() }
}

fn design_with_slits(
  request: Brief,
  most: SlitCount,
  limits: Limits,
  options: DesignOptions,
) -> Chosen {
  allowance = Allowance { slits: most, sheets: options.max_sheets }
  slitting.choose(request, allowance, limits, options.max_tries) catch e {
    message = match e {
      NoDesign(reason) => messages.no_design(reason, request)
      NoSlits(refusal) => messages.no_slits(refusal, request, most)
    }

    fail Failure { outcome: :no_design, message }
  }
}

fn present(chosen: Chosen) {
  print(plain_text.added_slits(chosen.added) + plain_text.render(chosen.brief, chosen.design))
  for warning in messages.warnings(chosen) { io.print_error("foldpic: {warning}") }
}

fn run(options: Options) {
  limits = Limits { max_folds: options.max_folds, max_states: options.max_states }
  match options.command {
    :design(file, more) => design_sheet(file.path(), limits, more)
    :count(file) => count_stacks(read_brief(file.path()), limits)
  }
}

fn main() -> u8 {
  options = cli.read<Options>("foldpic") catch e { return cli.report(e) }
  run(options) catch e {
    return io.report(e.outcome.exit_code, "foldpic: {system.unquoted_line(e.message)}")
  }

  0
}
