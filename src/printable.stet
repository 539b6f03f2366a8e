// A design as a web page to print: the front, the back, and illustrated instructions.
import markup
import ./artwork { Side, blank }
import ./brief { Brief, Pixels }
import ./design { Design }
import ./paper { Paper }
import ./recipe { Recipe, Step, how_to_read }
import ./sheet { Slit }

const style: Html = embed "printable.html"

// The side of a square, in the units of the drawings.
const unit = 100

// This fits on both A4 and Letter paper, with room for the border of a side.
const largest_mm = 170.0

// The size of a line on a side. It's in `units`, so that it stays in proportion to the very large
// squares of a small sheet, unless that would print at less than `least_pt`.
data LineSize { units: F64, least_pt: F64 }

// These have to print at 0.5, 1.5 and 4 pt, and rounding a drawing's size can shrink them a little.
const crease_width = LineSize { units: 0.2, least_pt: 0.6 }
const slit_width = LineSize { units: 1.0, least_pt: 1.6 }
const dash_length = LineSize { units: 4.0, least_pt: 4.2 }

// A figure has this size unless its layer counts need more. It's also the style sheet's width.
const diagram_mm = 40.0

// The size of a layer count's type, in the units of the drawings.
const count_size = 32

// In a square of this size, that type is 7 pt. It's rounded up to the two places that are printed.
const readable_square_mm = (7.0 / 72.0 * 25.4 * F64(unit) / F64(count_size) * 100.0).ceil() / 100.0

pub fn render(brief: Brief, design: Design) -> Html {
  recipes = List.filled_by(design.recipes.size, i => {
    instructions(brief, design, brief.pictures[i].name, design.recipes[i])
  })

  """
    <!doctype html>
    <meta charset="utf-8">
    <title>Fold to the Picture</title>
    {style}
    <section class="side">
    <header><h2>Front</h2>Cut around the sheet, and along any thick dashed lines. Crease the thin ones.</header>
    {side_drawing(brief, design.pages.front, :front)}
    </section>
    <section class="side">
    <header><h2>Back</h2>Print on both sides of the paper, flipping on the long edge.</header>
    {side_drawing(brief, design.pages.back, :back)}
    </section>
    <h1>How to fold it</h1>
    <p>{how_to_read(has_mark: brief.mark is not none)}</p>
    {recipes}
    """
}

fn side_drawing(brief: Brief, pixels: Pixels, side: Side) -> Html {
  (columns, rows) = (brief.sheet.columns, brief.sheet.rows)
  canvas = Canvas { columns, rows, margin: 2, size_mm: largest_mm }
  crease = canvas.units_for(crease_width)
  var parts: List<Html> = [painted(brief, pixels, 0, 0)]
  for square in 0..columns * rows {
    parts.push(outline(square % columns, square / columns, crease))
  }

  if side is :front { parts.extend(slit_lines(brief.sheet.slits, canvas)) }

  // Half of the border lies outside the sheet.
  border = crease.ceil().to_int() else panic("it's a few units")
  drawing(canvas.with_margin(max(canvas.margin, border)), parts)
}

// The halos come first, so that none covers a dash where slits meet.
fn slit_lines(slits: [Slit], canvas: Canvas) -> List<Html> {
  width = canvas.units_for(slit_width)
  shortest_dash = canvas.units_for(dash_length)
  var halos = List<Html>(), lines = List<Html>()
  for slit in slits {
    (from, to) = (slit.from, slit.to)
    path = "M{unit * from.x} {unit * from.y}L{unit * to.x} {unit * to.y}"
    length = unit * ((to.x - from.x).abs() + (to.y - from.y).abs())
    halos.push(halo(path, width))
    lines.push(black_line(path, width, dashes_along(F64(length), shortest_dash)))
  }

  halos + lines
}

// Stretches the dashes, and gaps of 3/4 of a dash, so that a line ends with a whole one.
fn dashes_along(length: F64, shortest_dash: F64) -> Text {
  gaps = ((length / shortest_dash - 1.0) / 1.75).floor()
  dash = length / (1.0 + 1.75 * gaps)
  "{dash.to_fixed(3)} {(0.75 * dash).to_fixed(3)}"
}

fn instructions(brief: Brief, design: Design, name: Str, recipe: Recipe) -> Html {
  var paper = Paper.flat(brief.sheet), figures = List<Html>()
  for n, step in recipe.steps {
    figures.push(figure(brief, design, paper, fold_annotations(step), "{n + 1}. {step.sentence()}"))
    paper = paper.folded(step) catch _ { panic("the design was checked") }
  }

  finished = Paper.following(brief.sheet, recipe) catch _ { panic("the design was checked") }
  figures.push(figure(brief, design, finished, [], recipe.last_sentence()))
  "<section class='recipe'><h2>{name}</h2>\n{figures}</section>\n"
}

fn figure(brief: Brief, design: Design, paper: Paper, annotations: [Html], caption: Str) -> Html {
  surface = paper.surface(design.pages)
  var parts = List<Html>()
  for y in 0..surface.height {
    for x, cell in surface.row(y) {
      if cell is some(fragment) {
        parts.extend([painted(brief, fragment, x, y), outline(x, y, 1.5)])
      }
    }
  }

  parts.extend(annotations)
  canvas = figure_canvas(surface.width, surface.height, has_counts: not annotations.is_empty())
  content: Html = "{drawing(canvas, parts)}<figcaption>{caption}</figcaption>"
  width_mm = (canvas.to_mm(canvas.width()) * 100.0).round() / 100.0
  if width_mm <= diagram_mm { return "<figure>{content}</figure>\n" }
  "<figure style='width: {width_mm}mm'>{content}</figure>\n"
}

// There's a margin of half a square all around, for the arrow.
fn figure_canvas(columns: Int, rows: Int, has_counts: Bool) -> Canvas {
  readable_mm = F64(max(columns, rows) + 1) * readable_square_mm
  size_mm = if has_counts { readable_mm.clamp(diagram_mm, largest_mm) } else { diagram_mm }
  Canvas { columns, rows, margin: unit / 2, size_mm }
}

// The numbers of layers, the crease, and an arrow that crosses it just outside the packet.
fn fold_annotations(step: Step) -> List<Html> {
  var annotations = List<Html>()
  for row in 0..step.layers.height {
    for column, count in step.layers.row(row) {
      if count == 0 { continue }
      (x, y) = (unit * column + unit / 2, unit * row + unit / 2)
      annotations.push(
        "<circle cx='{x}' cy='{y}' r='24' fill='white' stroke='black' stroke-width='2'/>"
      )
      annotations.push(
        "<text x='{x}' y='{y + 11}' font-size='{count_size}' text-anchor='middle'>{count}</text>"
      )
    }
  }

  length = unit * if step.toward.is_sideways { step.layers.height } else { step.layers.width }

  // As in origami diagrams, a valley fold is dashed, and a mountain fold has dots as well.
  dashes = if step.swing is :forward { "16 10" } else { "28 8 5 8 5 8" }
  annotations.push(
    haloed("M{near_crease(step, 0, -10)}L{near_crease(step, 0, length + 10)}", 5.0, dashes)
  )

  shaft = "M{near_crease(step, -40, -28)}L{near_crease(step, 40, -28)}"
  head = "M{near_crease(step, 24, -41)}L{near_crease(step, 40, -28)}L{near_crease(step, 24, -15)}"
  annotations.push(haloed(shaft + head, 5.0, "none"))
  annotations
}

// The point that's `past` the crease in the direction of the fold, and `along` it from its start.
fn near_crease(step: Step, past: Int, along: Int) -> Text {
  across = unit * step.line + if step.toward.is_increasing { past } else { -past }
  if step.toward.is_sideways { "{across} {along}" } else { "{along} {across}" }
}

// A black line with a white border, which shows on any picture.
fn haloed(path: Str, width: F64, dashes: Str) -> Html {
  "{halo(path, width)}\n{black_line(path, width, dashes)}"
}

fn halo(path: Str, line_width: F64) -> Html {
  "<path d='{path}' fill='none' stroke='white' stroke-width='{2.0 * line_width}'/>"
}

fn black_line(path: Str, width: F64, dashes: Str) -> Html {
  "<path d='{path}' fill='none' stroke='black' stroke-width='{width}' stroke-dasharray='{dashes}'/>"
}

fn outline(column: Int, row: Int, width: F64) -> Html {
  path = "M{unit * column} {unit * row}h{unit}v{unit}h-{unit}z"
  "<path d='{path}' fill='none' stroke='#888' stroke-width='{width}'/>"
}

// Draws pixels from the corner of a square, as one path for each color, made of runs along rows.
fn painted(brief: Brief, pixels: Pixels, column: Int, row: Int) -> Html {
  var runs = Map<u8, Text>()
  for y in 0..pixels.height {
    var x = 0
    for run in pixels.row(y).chunks_by(pixel => pixel) {
      if run[0] != blank {
        runs.get_or_insert(run[0], "").add("M{x} {y}h{run.size}v1h-{run.size}z")
      }

      x += run.size
    }
  }

  var paths = List<Html>()
  for pixel, path in runs {
    paths.push("<path fill='{brief.colors[pixel]}' d='{path}'/>")
  }

  scale = F64(unit) / F64(brief.pictures[0].resolution())
  transform = "translate({unit * column} {unit * row}) scale({scale})"
  "<g transform='{transform}' shape-rendering='crispEdges'>{paths}</g>"
}

// The longer side of a drawing, with its margins, is `size_mm`.
data Canvas { columns: Int, rows: Int, margin: Int, size_mm: F64 }

fn Canvas.width(self) -> Int { unit * @columns + 2 * @margin }

fn Canvas.height(self) -> Int { unit * @rows + 2 * @margin }

fn Canvas.to_mm(self, units: Int) -> F64 { F64(units) * (@size_mm / F64(max(@width(), @height()))) }

// The least size is rounded up to two places.
fn Canvas.units_for(self, size: LineSize) -> F64 {
  least_units = (size.least_pt / 72.0 * 25.4 / @to_mm(1) * 100.0).ceil() / 100.0
  max(size.units, least_units)
}

// The squares keep their size.
fn Canvas.with_margin(self, margin: Int) -> Canvas {
  Canvas { ..self, margin, size_mm: @size_mm + @to_mm(2 * (margin - @margin)) }
}

fn drawing(canvas: Canvas, parts: List<Html>) -> Html {
  (width, height) = (canvas.width(), canvas.height())
  (width_mm, height_mm) = (canvas.to_mm(width).to_fixed(2), canvas.to_mm(height).to_fixed(2))
  bounds = "{-canvas.margin} {-canvas.margin} {width} {height}"
  "<svg width='{width_mm}mm' height='{height_mm}mm' viewBox='{bounds}'>{parts}</svg>"
}
