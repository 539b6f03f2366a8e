// A design as text, for the terminal.
import ./brief { Brief, Pixels }
import ./design { Design }
import ./recipe { Step, how_to_read }
import ./sheet { Sheet, Slit }

// This goes above the design. Its lines can be pasted into a brief.
pub fn added_slits(added: [Slit]) -> Text {
  if added.is_empty() { return "" }
  lines = added.map(slit => "slit {slit.from.x},{slit.from.y} {slit.to.x},{slit.to.y}\n")
  "Added slits\n{lines.join("")}\n"
}

pub fn render(brief: Brief, design: Design) -> Text {
  legend = if brief.sheet.slits.is_empty() { "" } else { " (cut along ═ and ║)" }
  var out = "Front{legend}\n{page(design.pages.front, brief.sheet, true)}\n"
  out += "Back (flip the sheet from left to right)\n{page(design.pages.back, brief.sheet, false)}\n"
  out += "{how_to_read(has_mark: brief.mark is not none)}\n"
  for i, recipe in design.recipes {
    out += "\n{brief.pictures[i].name} ({recipe.steps.size.with_noun("fold", "folds")})\n"
    for n, step in recipe.steps { out += "  {n + 1}. {step.sentence()}\n{diagram(step)}" }
    out += "  {recipe.last_sentence()}\n"
  }

  out
}

fn page(pixels: Pixels, sheet: Sheet, shows_slits: Bool) -> Text {
  side = pixels.width / sheet.columns
  var out = "+{"{"-".repeat(side)}+".repeat(sheet.columns)}\n"
  for row in 0..sheet.rows {
    for y in row * side..(row + 1) * side {
      out += "|"
      for column in 0..sheet.columns {
        out += pixels.row(y)[column * side..(column + 1) * side].utf8_lossy()
        out += if shows_slits and sheet.is_slit_right_of(column, row) { "║" } else { "|" }
      }

      out += "\n"
    }

    for column in 0..sheet.columns {
      edge = if shows_slits and sheet.is_slit_below(column, row) { "═" } else { "-" }
      out += "+{edge.repeat(side)}"
    }

    out += "+\n"
  }

  out
}

fn diagram(step: Step) -> Text {
  digits = if step.layers.cells.any(count => count > 9) { 2 } else { 1 }
  var lines = List.filled_by(step.layers.height, y => {
    var cells =
      step.layers.row(y).map(count => (if count == 0 { "." } else { "{count}" }).pad_start(digits))
    if step.toward.is_sideways { cells.insert(step.line, "|") }
    cells.join(" ")
  })

  if not step.toward.is_sideways { lines.insert(step.line, "-".repeat(lines[0].size)) }
  lines.map(line => "       {line}\n").join("")
}
