// The command line. Nothing else uses a port.
import cli
import io
import system
import ./brief { Brief }
import ./design { NoDesign }
import ./plain_text
import ./printable
import ./search { Limits, Search, StateCount, Stop }
import ./slit_sets { SlitCount }
import ./slitting { Allowance, Chosen, Limit, NoSlits, SheetCount }

// Designs a printed sheet that folds into each of your pictures.
data Options {
  max_folds: Size?,                                    // fold at most N times
  max_states: StateCount = search.default_max_states,  // stop searching after about N stacks
  command: Command,
}

type Command =
  | design(brief: cli.File, DesignOptions)  // print the sheet, and how to fold each picture
  | count(brief: cli.File)                  // count the stacks that the sheet can be folded into

data DesignOptions {
  html: cli.File?,  // also save it in color, as a page to print on both sides
  // compare at most N placements for each number of folds
  max_tries: Size = design.default_max_tries,
  add_slits: SlitCount?,  // add up to N slits, if the pictures need them
  // with --add-slits, try at most N sets of slits
  max_sheets: SheetCount = slitting.default_max_sheets,
}

Options is cli.Cli { command as "COMMAND" }
DesignOptions is cli.Cli

table Outcome | exit_code: u8 {
  no_design   | 1
  bad_input   | 2
  output_lost | 3
}

data Failure { outcome: Outcome, message: Text }

fn read_brief(path: Path) -> Brief {
  text = io.read_text(path) catch e { fail Failure { outcome: :bad_input, message: "{e}" } }
  brief.parse(text) catch e {
    fail Failure { outcome: :bad_input, message: "line {e.line_number}: {e.message}" }
  }
}

fn print(text: Str) {
  io.write_stdout(text) catch e { fail Failure { outcome: :output_lost, message: "{e}" } }
}

table count_ending(stop: Stop) -> Str {
  :exhausted   => "That is all of them."
  :fold_limit  => "Stopped at --max-folds."
  :state_limit => "Stopped at --max-states, so the last row may be incomplete."
}

fn count_stacks(request: Brief, limits: Limits) {
  var explored = Search(request.sheet, limits)
  print("folds  stacks\n")
  loop {
    print("{"{explored.depth}".pad_start(5)}  {explored.newest_count.with_commas()}\n")
    stop = explored.advance() else continue
    print("total  {explored.state_count.with_commas()}\n{count_ending(stop)}\n")
    return
  }
}

table failure_ending(stop: Stop) -> Str {
  :exhausted   => "however the sheet is folded. Try --add-slits, or another size of sheet"
  :fold_limit  => "within --max-folds"
  :state_limit => "within --max-states"
}

fn explain(reason: NoDesign, request: Brief) -> Text {
  pictures = if request.mark is none { "the pictures" } else { "with the mark, the pictures" }
  match reason {
    :too_many_fragments(needed) =>
      "{pictures} need at least {needed} faces, but the sheet has {2 * request.sheet.size()}"
    :fills_sheet(position) => {
      picture = request.pictures[position]
      demand = if picture.has_shape_of(request.sheet) {
        "with scatter {request.scatter}"
      } else {
        "as {picture.fragments.width}x{picture.fragments.height}"
      }

      "{picture.name} has as many squares as the sheet, so it can't be shown {demand}, however the sheet is slit and folded"
    }
    :no_outline(picture, stop) => {
      scatter = if request.scatter > 1 { " with scatter {request.scatter}" } else { "" }
      "no packet has the outline of {picture}{scatter}, {failure_ending(stop)}"
    }
    :always_conflicts(stop) => "{pictures} conflict on some face, {failure_ending(stop)}"
    :out_of_tries =>
      "gave up fitting the pictures together at --max-tries, though a design may exist"
  }
}

fn options_for(limits: Set<Limit>) -> List<Str> {
  Limit.all.filter(limit => limits.has(limit)).map(limit => limit.option)
}

fn explain_slits(refusal: NoSlits, request: Brief, most: SlitCount) -> Text {
  keeps = if request.sheet.kept.is_empty() { "" } else { " off the keep lines" }
  wanted = "design with up to {most.with_noun("added slit", "added slits")}{keeps}"
  if refusal.reached.is_empty() {
    "there is no {wanted}, however the sheet is slit and folded"
  } else {
    "found no {wanted}, within {options_for(refusal.reached).join(" and ")}"
  }
}

fn refuse_to_overwrite(input: Path, output: Path) {
  if io.is_same_file(input, output) {
    fail Failure { outcome: :bad_input, message: "--html would overwrite the brief" }
  }
}

fn design_sheet(input: Path, limits: Limits, options: DesignOptions) {
  // Whatever else goes wrong, a design that has been found goes to standard output.
  claim after find_design returned _ { print called }

  // A page whose path can't be looked up isn't saved, as it might be the brief.
  var unsaved: io.Error? = none
  if options.html is some(output) {
    refuse_to_overwrite(input, output.path()) catch io.Error(e) { unsaved = e }
  }

  request = read_brief(input)
  if request.pictures.is_empty() {
    fail Failure { outcome: :bad_input, message: "the brief has no pictures" }
  }

  chosen = find_design(request, limits, options)
  if options.html is some(output) and unsaved is none {
    page = printable.render(chosen.brief, chosen.design)
    io.save_or_print(output.path(), add => add(page.text())) catch e { unsaved = e }
  }

  present(chosen) catch e {
    if unsaved is none { fail e }
    io.print_error("foldpic: {e.message}")  // Both were lost.
  }

  if unsaved is some(e) { fail Failure { outcome: :output_lost, message: "{e}" } }
}

fn find_design(request: Brief, limits: Limits, options: DesignOptions) -> Chosen {
  if options.add_slits is some(most) { return design_with_slits(request, most, limits, options) }

  found = design.design(request, limits, options.max_tries) catch reason {
    fail Failure { outcome: :no_design, message: explain(reason, request) }
  }

  Chosen { brief: request, added: [], design: found, doubts: Set() }
}

fn design_with_slits(
  request: Brief,
  most: SlitCount,
  limits: Limits,
  options: DesignOptions,
) -> Chosen {
  allowance = Allowance { slits: most, sheets: options.max_sheets }
  slitting.choose(request, allowance, limits, options.max_tries) catch e {
    message = match e {
      NoDesign(reason) => explain(reason, request)
      NoSlits(refusal) => explain_slits(refusal, request, most)
    }

    fail Failure { outcome: :no_design, message }
  }
}

fn warnings_for(chosen: Chosen) -> List<Text> {
  var warnings = List<Text>()
  if not chosen.design.is_shortest { warnings.push("a higher --max-tries might find fewer folds") }
  if not chosen.doubts.is_empty() {
    higher = options_for(chosen.doubts).join(" or ")
    warnings.push("less cutting might do, with a higher {higher}")
  }

  if chosen.brief.mark is some(mark) and chosen.design.pages.is_misleading(mark.fragment) {
    warnings.push(
      "the mark is upright in more than one way of holding the sheet, so draw a different one"
    )
  }

  warnings
}

fn present(chosen: Chosen) {
  print(plain_text.added_slits(chosen.added) + plain_text.render(chosen.brief, chosen.design))
  for warning in warnings_for(chosen) { io.print_error("foldpic: {warning}") }
}

fn run(options: Options) {
  limits = Limits { max_folds: options.max_folds, max_states: options.max_states }
  match options.command {
    :design(file, more) => design_sheet(file.path(), limits, more)
    :count(file) => count_stacks(read_brief(file.path()), limits)
  }
}

fn main() -> u8 {
  options = cli.read<Options>("foldpic") catch e { return cli.report(e) }
  run(options) catch e {
    return io.report(e.outcome.exit_code, "foldpic: {system.unquoted_line(e.message)}")
  }

  0
}
