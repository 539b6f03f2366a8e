// The command line. Nothing else uses a port.
import cli
import io
import system
import ./brief { Brief }
import ./design { NoDesign }
import ./messages
import ./obstacles { Obstacle }
import ./plain_text
import ./printable
import ./search { Limits, Search, StateCount }
import ./slit_sets { SlitCount }
import ./slitting { Allowance, Chosen, NoSlits, SheetCount }

// Designs a printed sheet that folds into each of your pictures.
data Options {
  max_folds: Size?,                                    // fold at most N times
  max_states: StateCount = search.default_max_states,  // stop searching after about N stacks
  command: Command,
}

type Command =
  | design(brief: cli.File, DesignOptions)  // print the sheet, and how to fold each picture
  | count(brief: cli.File)                  // count the stacks that the sheet can be folded into

data DesignOptions {
  html: cli.File?,  // also save it in color, as a page to print on both sides
  // compare at most N placements for each number of folds
  max_tries: Size = design.default_max_tries,
  add_slits: SlitCount?,  // add up to N slits, if the pictures need them
  // with --add-slits, try at most N sets of slits
  max_sheets: SheetCount = slitting.default_max_sheets,
}

Options is cli.Cli { command as "COMMAND" }
DesignOptions is cli.Cli

table Outcome | exit_code: u8 {
  no_design   | 1
  bad_input   | 2
  output_lost | 3
}

// Each reason gets a line on standard error.
data Failure { outcome: Outcome, reasons: List<Text> }

fn failure(outcome: Outcome, reason: Str) -> Failure { Failure { outcome, reasons: [reason] } }

// What --html asks for. A path that can't be looked up isn't written, as it might be the brief's.
type PageTarget = unwanted | file(Path) | unusable(io.Error)

fn tell(message: Str) { Log.line("foldpic: {system.unquoted_line(message)}") }

fn print(text: Str) {
  io.write_stdout(text) catch e { fail failure(:output_lost, "{e}") }
}

fn read_brief(path: Path) -> Brief {
  text = io.read_text(path) catch e { fail failure(:bad_input, "{e}") }
  brief.parse(text) catch e { fail failure(:bad_input, messages.bad_brief(e)) }
}

fn count_stacks(request: Brief, limits: Limits) {
  var explored = Search(request.sheet, limits)
  print("folds  stacks\n")
  loop {
    print("{"{explored.depth}".pad_start(5)}  {explored.newest_count.with_commas()}\n")
    stop = explored.advance() else continue
    print("total  {explored.state_count.with_commas()}\n{messages.count_ending(stop)}\n")
    return
  }
}

fn design_sheet(input: Path, limits: Limits, options: DesignOptions) {
  // Whatever else goes wrong, a design that has been found goes to standard output.
  claim after find_design returned _ { print called }

  target = page_target(input, options.html)
  request = read_brief(input)
  if request.pictures.is_empty() { fail failure(:bad_input, messages.no_pictures) }
  deliver(find_design(request, limits, options), target)
}

fn page_target(input: Path, html: cli.File?) -> PageTarget {
  output = html?.path() else return :unwanted
  is_brief = io.is_same_file(input, output) catch e { return :unusable(e) }
  if is_brief { fail failure(:bad_input, messages.would_overwrite) }
  :file(output)
}

fn find_design(request: Brief, limits: Limits, options: DesignOptions) -> Chosen {
  choose_design(request, limits, options) catch e {
    reason = match e {
      Obstacle(obstacle) => messages.impossible(obstacle, request)
      NoDesign(refusal) => messages.no_design(refusal, request)
      NoSlits(refusal) => messages.no_slits(refusal, request)
    }

    fail failure(:no_design, reason)
  }
}

fn choose_design(request: Brief, limits: Limits, options: DesignOptions) -> Chosen {
  if options.add_slits is some(most) {
    allowance = Allowance { slits: most, sheets: options.max_sheets }
    return slitting.choose(request, allowance, limits, options.max_tries)
  }

  found = design.design(request, limits, options.max_tries)
  Chosen { brief: request, added: [], design: found, doubts: Set() }
}

// The page goes out first, then the text and its warnings. Losing one doesn't cost the other, and
// what was lost is reported last.
fn deliver(chosen: Chosen, target: PageTarget) {
  var page_lost = List<Text>(), text_lost = List<Text>()
  save_page(chosen, target) catch e { page_lost = e.reasons }
  print_with_warnings(chosen) catch e { text_lost = e.reasons }

  reasons = text_lost + page_lost
  if not reasons.is_empty() { fail Failure { outcome: :output_lost, reasons } }
}

fn save_page(chosen: Chosen, target: PageTarget) {
  match target {
    :unwanted => {}
    :unusable(e) => fail failure(:output_lost, "{e}")
    :file(path) => {
      page = printable.render(chosen.brief, chosen.design)
      io.save_or_print(path, add => add(page.text())) catch e { fail failure(:output_lost, "{e}") }
    }
  }
}

// If the text can't be written, there are no warnings.
fn print_with_warnings(chosen: Chosen) {
  print(plain_text.added_slits(chosen.added) + plain_text.render(chosen.brief, chosen.design))
  for warning in messages.warnings(chosen) { tell(warning) }
}

fn run(options: Options) {
  limits = Limits { max_folds: options.max_folds, max_states: options.max_states }
  match options.command {
    :design(file, more) => design_sheet(file.path(), limits, more)
    :count(file) => count_stacks(read_brief(file.path()), limits)
  }
}

fn main() -> u8 {
  options = cli.read<Options>("foldpic") catch e { return cli.report(e) }
  run(options) catch e {
    for reason in e.reasons { tell(reason) }
    return e.outcome.exit_code
  }

  0
}
