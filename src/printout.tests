// Reads the page back as a printer would draw it, and the sides and a recipe's ending from the
// text, using none of the code that wrote them.
import html
import ./grid { Grid, Turns }
import ./recipe { Recipe }

pub fn printed_side(paragraph: Str) -> Grid<u8> {
  rows = paragraph.lines()
    .filter(line => line.starts_with("|"))
    .map(line => line.replace("|", "").replace("║", ""))
  Grid.filled_by(rows[0].size, rows.size, (x, y) => rows[y][x])
}

// Returns a recipe that has no steps, and ends as these words say.
pub fn read_ending(words: Str) -> Recipe {
  after_flip = words.strip_prefix("Flip it over, from left to right. ")
  turns: Turns = match after_flip else words {
    "Done." => 0
    "Give it a quarter turn clockwise. Done." => 1
    "Give it a half turn clockwise. Done." => 2
    "Give it a quarter turn counterclockwise. Done." => 3
    else => panic("it's an ending")
  }

  Recipe { turns_over: after_flip is not none, turns }
}

// A place on the paper, in millimeters to the right of the middle of the page, and below the top of
// its drawing.
pub data Place { x: F64, y: F64 }

// `dashes_pt` has the lengths of the dashes and the gaps in turn, and is empty for a solid line.
pub data Stroke { points: List<Place>, color: Text, width_pt: F64, dashes_pt: List<F64> }

pub const mm_per_pt = 25.4 / 72.0

// `at` is the middle of its baseline.
pub data Label { text: Text, at: Place, size_mm: F64 }

pub fn Label.points(self) -> F64 { @size_mm / 25.4 * 72.0 }

data Blot { from: Place, to: Place, color: Text }

pub data Drawing {
  width_mm: F64,
  height_mm: F64,
  box_mm: F64?,  // This is the width of its figure, if that overrides the style sheet's.
  strokes: List<Stroke> = [],
  labels: List<Label> = [],
  caption: Text = "",
  blots: List<Blot> = [],
}

pub data Section { title: Text = "", drawings: List<Drawing> = [] }

// Where the origin of some units is, and how long one of them is.
data Frame { origin: Place = Place { x: 0.0, y: 0.0 }, across: F64 = 1.0, down: F64 = 1.0 }

fn Frame.place(self, x: F64, y: F64) -> Place {
  Place { x: @origin.x + x * @across, y: @origin.y + y * @down }
}

// A drawing keeps its shape, so if its two scales differ, it's printed at the smaller.
fn Frame.scale(self) -> F64 { min(@across, @down) }

fn numbers_in(text: Str) -> List<F64> {
  spaced = text.bytes.map(c => if c is '0'..='9' | '.' | '-' { c } else { ' ' })
  spaced.words().map(word => word.to_float() else panic("it's a number"))
}

fn numbers(tag: html.Tag, name: Str) -> List<F64> { numbers_in(tag.get(name) else "") }

// Returns the points of each part of a path.
fn traced(path: Str, frame: Frame) -> List<List<Place>> {
  var parts = List<List<Place>>(), x = 0.0, y = 0.0, rest = path
  while not rest.is_empty() {
    end = 1 + (rest.bytes[1..].find_where(c => c.is_letter()) else rest.size - 1)
    (command, values) = (rest[0], numbers_in(rest[1..end]))
    rest = rest[end..]
    match command {
      'M' | 'L' => (x, y) = (values[0], values[1])
      'h' => x += values[0]
      'v' => y += values[0]
      'z' => continue
      else => panic("this reader knows the command")
    }

    if command == 'M' { parts.push([]) }
    parts[parts.size - 1].push(frame.place(x, y))
  }

  parts
}

fn Drawing.add_path(edit self, tag: html.Tag, frame: Frame) {
  for points in traced(tag.get("d") else "", frame) {
    if tag.get("stroke") is some(color) {
      unit_pt = frame.scale() / mm_per_pt
      width_pt = numbers(tag, "stroke-width")[0] * unit_pt
      dashes_pt = numbers(tag, "stroke-dasharray").map(length => length * unit_pt)
      @strokes.push(Stroke { points, color, width_pt, dashes_pt })
    }

    if tag.get("fill") is some(color) and color != "none" {
      [from, right, to, below] = points else panic("only rectangles are filled")
      expect (right.x, right.y, below.x, below.y) == (to.x, from.y, from.x, to.y)
      @blots.push(Blot { from, to, color })
    }
  }
}

// Returns the color that was printed last at a place, if any was.
pub fn Drawing.color_at(self, at: Place) -> Text? {
  blot =
    try @blots.last_where(each => each.from.x < at.x < each.to.x and each.from.y < at.y < each.to.y)
  blot.color
}

// The style centers each side's drawing below a header of one height, which printable.tests checks.
fn frame_of(svg: html.Tag) -> Frame {
  [left, top, width, height] = numbers(svg, "viewbox") else panic("a drawing has bounds")
  (width_mm, height_mm) = (numbers(svg, "width")[0], numbers(svg, "height")[0])
  (across, down) = (width_mm / width, height_mm / height)
  Frame { origin: Place { x: -width_mm / 2.0 - left * across, y: -top * down }, across, down }
}

fn label_of(tag: html.Tag, text: Str, frame: Frame) -> Label {
  Label {
    text,
    at: frame.place(numbers(tag, "x")[0], numbers(tag, "y")[0]),
    size_mm: numbers(tag, "font-size")[0] * frame.scale(),
  }
}

fn box_of(figure: html.Tag) -> F64? {
  style = try figure.get("style")
  style.strip_prefix("width: ")?.strip_suffix("mm")?.to_float() else panic("it only has a width")
}

pub fn sections_of(page: Str) -> List<Section> {
  var sections = List<Section>(), frames = List<Frame>(), last = html.Tag { name: "" }
  for token in html.tokens(page) {
    if token is :start(tag) and tag.name == "section" { sections.push(Section {}) }
    edit section = sections.last() else continue
    match token {
      :start(tag) => {
        if tag.name == "svg" {
          section.drawings.push(Drawing {
            width_mm: numbers(tag, "width")[0],
            height_mm: numbers(tag, "height")[0],
            box_mm: if last.name == "figure" { box_of(last) } else { none },
          })

          frames = [frame_of(tag)]
        } else if tag.name == "g" {
          [x, y, scale] = numbers(tag, "transform") else panic("it's moved and then scaled")
          outer = copy frames[frames.size - 1]
          frames.push(Frame {
            origin: outer.place(x, y),
            across: outer.across * scale,
            down: outer.down * scale,
          })
        } else if tag.name == "path" {
          section.drawings[section.drawings.size - 1].add_path(tag, frames[frames.size - 1])
        }

        last = tag
      }
      :end(name) => {
        if name == "g" { _ = frames.pop() }
        last = html.Tag { name: "" }
      }
      :text(text) => {
        if last.name == "h2" { section.title += text }
        edit drawing = section.drawings.last() else continue
        if last.name == "figcaption" { drawing.caption += text }
        if last.name == "text" { drawing.labels.push(label_of(last, text, frames[0])) }
      }
      :comment(_) => {}
    }
  }

  sections
}
