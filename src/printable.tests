import random
import ./artwork { Artwork, Pages }
import ./grid { Grid, Point }
import ./printout { Drawing, Place, mm_per_pt, read_ending, sections_of }
import ./recipe { Direction }
import ./samples { garden, tiny }
import ./search { Limits }
import ./sheet { Sheet, Slit }

test "pixels become runs of color, and blank faces get no ink" {
  drawn = painted(brief.parse(tiny), samples.drawing("rr#/  r"), 1, 2).into_text()
  expect drawn.contains("translate(100 200)")
  expect drawn.ends_with(
    "><path fill='#e63946' d='M0 0h2v1h-2zM2 1h1v1h-1z'/><path fill='#000000' d='M2 0h1v1h-1z'/></g>"
  )
}

test "the arrow points the way that the flap goes" {
  layers = Grid.filled_by(2, 2, (_, _) => 0)
  tips = Direction.all.map(
    toward => near_crease(Step { toward, swing: :forward, line: 1, layers }, 40, -28)
  )
  expect tips == ["140 -28", "60 -28", "-28 140", "-28 60"]
}

test "the page has the front with its slit, then the back, then a figure for each step and result" {
  request = brief.parse(tiny.replace("tee", "<b>"))
  found = design.design(request, Limits {}, 1000)
  page = render(request, found).into_text()
  sections = page.split_text("<section").map(section => copy section)
  expect sections[1].contains(painted(request, found.pages.front, 0, 0).text())
  expect sections[2].contains(painted(request, found.pages.back, 0, 0).text())
  expect sections[1].contains("M0 100L100 100") and not sections[2].contains("dasharray")
  expect sections[3..].map(section => section.count("<figure>")) == [2, 3]
  expect sections[4].contains("<h2>&lt;b&gt;</h2>")
}

// The squares of a drawing, as measured from their gray outlines.
data Lattice { corner: Place, side: F64, columns: Size, rows: Size }

fn lattice_of(drawing: Drawing) -> Lattice {
  outlines = drawing.strokes.filter(stroke => stroke.color == "#888")
  (xs, ys) = (
    outlines.flat_map(stroke => stroke.points.map(point => point.x)).sorted_by(x => x),
    outlines.flat_map(stroke => stroke.points.map(point => point.y)).sorted_by(y => y),
  )

  (corner, side) = (Place { x: xs[0], y: ys[0] }, outlines[0].points[1].x - outlines[0].points[0].x)
  end = Lattice { corner, side, columns: 0, rows: 0 }.nearest_corner(Place {
    x: xs[xs.size - 1],
    y: ys[ys.size - 1],
  })

  Lattice { corner, side, columns: end.x, rows: end.y }
}

fn Lattice.nearest_corner(self, at: Place) -> Point {
  Point {
    x: ((at.x - @corner.x) / @side).round().to_int_clamped(-64, 64),
    y: ((at.y - @corner.y) / @side).round().to_int_clamped(-64, 64),
  }
}

// Reads each pixel near all four of its corners, so that a drawing can't be far out of line.
fn Lattice.pixels(self, request: Brief, color_at: fn(Place) -> Text?) -> Pixels {
  resolution = request.pictures[0].resolution()
  step = @side / F64(resolution)
  Grid.filled_by(@columns * resolution, @rows * resolution, (x, y) => {
    colors = [(0.02, 0.02), (0.98, 0.02), (0.02, 0.98), (0.98, 0.98)].map(((dx, dy)) => {
      color_at(Place { x: @corner.x + (F64(x) + dx) * step, y: @corner.y + (F64(y) + dy) * step })
    })

    expect colors.all(color => color == colors[0])
    color = colors[0] else return blank
    request.colors.keys().first_where(symbol => request.colors[symbol] == color)
      else panic("the brief has the color")
  })
}

// Cuts the sheet out along the lines on its front. The back is whatever was printed behind that.
fn cut_out(request: Brief, front: Drawing, back: Drawing) -> (Sheet, Pages) {
  lattice = lattice_of(front)
  expect (lattice.side * F64(lattice.columns)) < 180.0
    and (lattice.side * F64(lattice.rows)) < 180.0
  var sheet = samples.uncut(lattice.columns, lattice.rows)
  for stroke in front.strokes.filter(stroke => not stroke.dashes_pt.is_empty()) {
    [from, to] =
      stroke.points.map(point => lattice.nearest_corner(point)) else panic("it's straight")
    sheet.cut(Slit { from, to })
  }

  // Flipping an upright page on its long edge swaps left and right.
  behind = lattice.pixels(request, at => back.color_at(Place { ..at, x: -at.x }))
  (
    sheet,
    Pages { front: lattice.pixels(request, at => front.color_at(at)), back: behind.mirrored() },
  )
}

// Goes by the crease, the arrow and the numbers alone.
fn drawn_step(drawing: Drawing) -> Step {
  lattice = lattice_of(drawing)
  [crease, shaft, head] = drawing.strokes.filter(stroke => stroke.color == "black")
    else panic("there's a crease and an arrow")
  (tail, tip) = (shaft.points[0], shaft.points[1])
  expect head.points[1] == tip
  toward: Direction = if tip.y == tail.y {
    if tip.x > tail.x { :right } else { :left }
  } else {
    if tip.y > tail.y { :down } else { :up }
  }

  (start, end) =
    (lattice.nearest_corner(crease.points[0]), lattice.nearest_corner(crease.points[1]))
  expect (start, end)
    == if toward.is_sideways {
      (Point { ..start, y: 0 }, Point { ..start, y: lattice.rows })
    } else {
      (Point { ..start, x: 0 }, Point { ..start, x: lattice.columns })
    }

  layers = Grid.filled_by(lattice.columns, lattice.rows, (x, y) => {
    half = lattice.side / 2.0
    label = drawing.labels.first_where(each => {
      lattice.nearest_corner(Place { x: each.at.x - half, y: each.at.y - half }) == Point { x, y }
    }) else return 0

    label.text.to_int() else panic("it's a number")
  })

  Step {
    toward,
    swing: if crease.dashes_pt.size == 2 { :forward } else { :backward },
    line: if toward.is_sideways { start.x } else { start.y },
    layers,
  }
}

fn expect_likeness(request: Brief, drawing: Drawing, surface: Grid<Pixels?>) {
  side = request.pictures[0].resolution()
  expected = Grid.filled_by(surface.width * side, surface.height * side, (x, y) => {
    surface.at(x / side, y / side)?.at(x % side, y % side) else blank
  })

  expect lattice_of(drawing).pixels(request, at => drawing.color_at(at)) == expected
}

// A figure is just as large as its counts need, and stays inside its own box and the page.
fn expect_readable(drawing: Drawing) {
  lattice = lattice_of(drawing)
  (length, size_mm) = (max(lattice.columns, lattice.rows), max(drawing.width_mm, drawing.height_mm))
  expect 40.0 <= size_mm <= 170.0
  expect (drawing.box_mm else 40.0) == max(drawing.width_mm, 40.0)
  if drawing.labels.is_empty() { expect size_mm == 40.0 }
  for label in drawing.labels {
    if length <= 21 {
      expect label.points() >= 7.0
      expect size_mm == 40.0 or label.points() < 7.01
    } else {
      expect size_mm == 170.0
    }

    // The digits of a wide sans-serif font are 0.64 of its size across.
    reach = 0.64 * label.size_mm * F64(label.text.size) / 2.0
    (x, y) = (label.at.x - lattice.corner.x, label.at.y - lattice.corner.y)
    expect ((x - reach) / lattice.side).floor() == ((x + reach) / lattice.side).floor()
    expect ((y - label.size_mm) / lattice.side).floor() == (y / lattice.side).floor()
  }
}

fn expect_foldable(request: Brief) {
  found = design.design(request, Limits {}, design.default_max_tries)
  sections = sections_of(render(request, found).text())
  expect sections.map(section => section.title)
    == ["Front", "Back"] + request.pictures.map(picture => picture.name)
  (sheet, pages) = cut_out(request, sections[0].drawings[0], sections[1].drawings[0])
  expect sheet.hinges == request.sheet.hinges
  if request.mark is some(mark) {
    expect Paper.flat(sheet).surface(pages).at(mark.corner.x, mark.corner.y) == mark.fragment
  }

  for i, picture in request.pictures {
    figures = sections[2 + i].drawings
    for drawing in figures { expect_readable(drawing) }

    var paper = Paper.flat(sheet)
    for n, drawing in figures[..figures.size - 1] {
      expect_likeness(request, drawing, paper.surface(pages))
      step = drawn_step(drawing)
      expect drawing.caption == "{n + 1}. {step.sentence()}"
      paper = paper.folded(step)
    }

    last = figures[figures.size - 1]
    ending = read_ending(last.caption)
    if ending.turns_over { paper = paper.turned_over() }
    paper = paper.turned(ending.turns)
    expect paper.seen(pages) == picture.fragments
    expect_likeness(request, last, paper.surface(pages))
  }
}

test "someone who has only the page, printed on both sides, can fold each picture" {
  expect_foldable(brief.parse(each(tiny, garden)))
}

// Each figure is compared with the paper that was cut out, so it has to show the mark when that
// does.
test "so can someone whose sheet has a mark, on any square" {
  (x, y) = (each(0..2), each(0..2))
  expect_foldable(brief.parse("{tiny}\nmark {x},{y}\n.#r\n###\n#..\n"))
}

test "so can someone whose sheet has any shape and any slits" (seed: u64) {
  var rng = random.new(seed)
  sheet = samples.random_sheet(edit rng, 12)
  colors = Map.of_pairs(List.filled_by(6, i => (u8('!' + i), "#{i}00")))
  expect_foldable(Brief { sheet, colors, pictures: samples.shown_pictures(edit rng, sheet, 6).0 })
}

// They share so many fragments that it takes millions of tries.
test "so can someone whose pictures are hard to fit together" {
  pictures = [
    "ad/bc bf/ee df/de ee/ae fd/ec ee/ac",
    "ff/fc db/cf df/de cd/be bf/ee df/de ee/ae",
    "ee/ae fc/ad bd/fc fc/ad fe/bb ed/ff da/cb ac/fb dd/ea fd/ec ee/ac cc/ad",
    "bf/ee df/de ae/dd ff/bc dd/ea fd/ec ee/ac cc/ad",
    "ff/fc db/cf df/de cd/be be/ef be/af be/ea",
  ].map(column => {
    fragments = column.words().map(fragment => samples.drawing(fragment))
    brief.Picture {
      name: column,
      fragments: Grid.filled_by(1, fragments.size, (_, y) => fragments[y]),
    }
  })

  colors = Map.of_pairs(List.filled_by(6, i => (u8('a' + i), "#{i}00")))
  expect_foldable(Brief { sheet: samples.uncut(1, 12), colors, pictures })
}

test "the layer counts for a long strip can be read in every step" {
  request = brief.parse("sheet 16x1\n\npicture dot 1x1\n#\n")
  page = render(request, design.design(request, Limits {}, design.default_max_tries))
  figures = sections_of(page.text())[2].drawings
  expect figures.map(drawing => drawing.labels.size) == [8, 4, 2, 1, 0]
  for label in figures.flat_map(drawing => drawing.labels) { expect label.points() >= 7.0 }
}

// Folds the whole packet in half, or nearly, until it's one square.
fn halving(sheet: Sheet) -> Recipe {
  var paper = Paper.flat(sheet), steps = List<Step>()
  while paper.piles.cells.size > 1 {
    (width, height) = (paper.piles.width, paper.piles.height)
    (toward, line) = if width > 1 {
      (Direction.right, width / 2)
    } else {
      (Direction.down, height / 2)
    }

    layers = Grid.filled_by(width, height, (x, y) => {
      if (if toward.is_sideways { x } else { y }) < line {
        Int(paper.piles.at(x, y).size)
      } else {
        0
      }
    })

    step = Step { toward, swing: :forward, line, layers }
    paper = paper.folded(step)
    steps.push(step)
  }

  Recipe { steps }
}

test "the figures can be read and fit on the page, for every size of sheet" {
  columns = each(1..=64)
  for rows in 1..=64 / columns {
    request = brief.parse("sheet {columns}x{rows}\npicture dot 1x1\n#")
    recipe = halving(request.sheet)
    found = Design {
      pages: Artwork().pages(request.sheet, 1),
      recipes: [recipe],
      is_shortest: false,
    }

    figures = sections_of(instructions(request, found, "dot", recipe).text())[0].drawings
    expect figures.map(drawing => drawing.labels.is_empty())
      == List.filled(recipe.steps.size, false) + [true]
    for drawing in figures { expect_readable(drawing) }

    // The last has no counts, even if it's the whole sheet.
    expect_readable(
      sections_of(instructions(request, found, "all", Recipe {}).text())[0].drawings[0]
    )
  }
}

// The front and the back of a brief's page, with nothing printed on their squares.
fn bare_sides(request: Brief) -> List<Drawing> {
  found = Design { pages: Artwork().pages(request.sheet, 1), recipes: [], is_shortest: false }
  sections_of(render(request, found).text()).map(section => section.drawings[0])
}

test "the lines on a large sheet are wide enough to print" {
  lines = each("sheet 8x8\nslit 2,0 2,4", "sheet 32x2\nslit 3,1 9,1")
  front = bare_sides(brief.parse("{lines}\npicture dot 1x1\n#"))[0]
  slit = front.strokes.last() else panic("it has lines")
  expect front.strokes[0].color == "#888" and front.strokes[0].width_pt >= 0.5
  expect slit.color == "black" and slit.width_pt >= 1.5 and slit.dashes_pt[0] >= 4.0
}

// Each square has an outline that's wide enough, and wholly inside the drawing.
fn expect_clear_lines(side: Drawing, sheet: Sheet) {
  outlines = side.strokes.filter(stroke => stroke.color == "#888")
  expect outlines.size == sheet.size()
  for stroke in outlines {
    expect stroke.width_pt >= 0.5
    reach = stroke.width_pt * mm_per_pt / 2.0
    for point in stroke.points {
      expect point.x.abs() + reach <= side.width_mm / 2.0
      expect reach <= point.y <= side.height_mm - reach
    }
  }
}

// Each slit is on a wider white line, and nothing covers a dash or cuts the last one short.
fn expect_clear_slits(front: Drawing, sheet: Sheet) {
  (under, slits) = (
    front.strokes[..front.strokes.size - sheet.slits.size],
    front.strokes.last_items(sheet.slits.size),
  )

  for slit in slits {
    ([from, to], [dash, gap]) = (slit.points, slit.dashes_pt) else panic("it's straight and dashed")
    length = ((to.x - from.x).abs() + (to.y - from.y).abs()) / mm_per_pt
    last_dash = length - (length / (dash + gap)).floor() * (dash + gap)
    expect slit.color == "black" and slit.width_pt >= 1.5
    expect dash >= 4.0 and last_dash >= 4.0 and gap >= 1.5 and length > dash + gap
    expect under.any(halo => {
      halo.color == "white" and halo.points == slit.points and halo.width_pt >= slit.width_pt + 1.0
    })
  }
}

test "the lines to cut and crease can be seen, for every size of sheet" {
  columns = each(1..=64)
  var rng = random.new(u64(columns))
  for rows in 1..=64 / columns {
    var request = brief.parse("sheet {columns}x{rows}\npicture dot 1x1\n#")
    for _ in 0..12 {
      (x, y) = (rng.below(columns), rng.below(rows))
      (across, down) = (rng.below(columns + 1), rng.below(rows + 1))
      request.sheet.cut(samples.slit(x, y, across, y)) catch _ {}  // It stays as it was.
      request.sheet.cut(samples.slit(x, y, x, down)) catch _ {}
    }

    [front, back] = bare_sides(request) else panic("it has two sides")
    for side in [front, back] { expect_clear_lines(side, request.sheet) }
    expect_clear_slits(front, request.sheet)

    // The squares keep their size, and each is behind its own front.
    lattice = lattice_of(front)
    expect (lattice.side - 170.0 / (F64(max(columns, rows)) + 0.04)).abs() < 0.005
    expect (lattice.corner.x + lattice.side * F64(columns) / 2.0).abs() < 0.001
    expect lattice_of(back) == lattice and max(front.width_mm, front.height_mm) < 180.0
  }
}

// The tests that measure figures take this for granted.
test "the style sets figures side by side, with room for the widest between the margins" {
  rules = style.text().lines().map(line => line.trim())
  expect rules.any(rule => rule.starts_with("body") and rule.contains("max-width: 180mm;"))
  expect rules.filter(rule => rule.starts_with("figure"))
    == ["figure \{ display: inline-block; vertical-align: top; width: 40mm; margin: 0 3mm 3mm 0 }"]
}

// The tests that cut the sheet out take this for granted.
test "the style puts both sides in the middle of upright pages, at one height" {
  rules = style.text().lines().map(line => line.trim())
  expect rules.has("@page \{ size: portrait; margin: 12mm }")
  expect rules.any(rule => rule.starts_with("body") and rule.ends_with("margin: 0 auto }"))
  expect rules.has("svg \{ display: block }")
  expect rules.filter(rule => rule.starts_with(".side")) == [
    ".side \{ break-after: page }",
    ".side header \{ height: 26mm; overflow: hidden; text-align: center }",
    ".side svg \{ margin: 0 auto }",
  ]

  expect render(brief.parse(tiny), design.design(brief.parse(tiny), Limits {}, 1000))
      .text()
      .split_text(`<section class="side">`)
      .map(part => part.starts_with("\n<header>") and part.contains("</header>\n<svg "))
    == [false, true, true]
}
