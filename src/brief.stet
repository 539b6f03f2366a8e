// Reads what the designer asks for. README.md describes the format.
import ./grid { Grid, Point }
import ./palette { Palette }
import ./sheet { Length, Sheet, Slit, SlitError, max_squares }

// Each pixel is the first character that the pictures or the mark use for its color, so pixels are
// equal just if they look the same.
pub type Pixels = Grid<u8>

// The pixels of one square of a picture.
pub type Fragment = Pixels

pub data Picture { name: Text, fragments: Grid<Fragment> }

// The number of pixels along a square.
pub fn Picture.resolution(self) -> Size { @fragments.at(0, 0).width }

// Either way up will do.
pub fn Picture.has_shape_of(self, sheet: Sheet) -> Bool {
  size = (@fragments.width, @fragments.height)
  size == (sheet.columns, sheet.rows) or size == (sheet.rows, sheet.columns)
}

// It shows how to hold the sheet, and is printed on the front of the square that has this top left
// corner.
pub data SheetMark { corner: Point, fragment: Fragment }

// Every pixel has a color, such as "#ff8800", and all of the pictures and any mark have the same
// resolution.
pub data Brief {
  sheet: Sheet,
  colors: Map<u8, Text>,
  pictures: List<Picture>,
  // A picture is printed in at least this many patches, or one for each square.
  scatter: Length = 1,
  mark: SheetMark? = none,
}

// A copy has the size and colors of an earlier picture, pixel for pixel and the same way up.
pub spec fn Brief.has_no_copies(self) -> Bool {
  every i, picture in @pictures {
    every j in 0..i { @pictures[j].fragments != picture.fragments }
  }
}

// Also returns where each of this brief's pictures, or the one that it's a copy of, is in that one.
pub fn Brief.without_copies(self) -> (Brief, List<Size>) {
  claim result.0.has_no_copies() and result.1.size == @pictures.size
  claim every i, at in result.1 {
    at < result.0.pictures.size and result.0.pictures[at].fragments == @pictures[i].fragments
  }

  // It keeps the first of each, in their order.
  claim every at, kept in result.0.pictures {
    any i, picture in @pictures {
      identical(kept, picture) and every j in 0..i { result.1[j] < at }
    }
  }

  var pictures = List<Picture>(), positions = List<Size>()
  for picture in @pictures {
    at = pictures.find_where(earlier => earlier.fragments == picture.fragments) else pictures.size
    if at == pictures.size { pictures.push(picture) }
    positions.push(at)
  }

  (Brief { ..self, pictures }, positions)
}

pub data BriefError { line_number: Int, message: Text }

// A BriefError whose line is the one that was read last.
data Mistake { message: Text }

fn mistake(message: Str) -> Mistake { Mistake { message } }

type Reader { lines: List<Str>, line_number: Size = 0, palette: Palette }

pub fn parse(text: Str) -> Brief {
  var reader = Reader { lines: text.trim_prefix("\u{feff}").lines(), palette: Palette() }
  reader.read_brief() catch Mistake(e) {
    fail BriefError { line_number: max(reader.line_number, 1), message: e.message }
  }
}

fn Reader.read_brief(edit self) -> Brief {
  some(["sheet", size]) = @read_words() else fail mistake("begin with a line like: sheet 4x4")
  (columns, rows) = parse_pair(size, 'x') else fail mistake("expected a size like 4x4")
  var sheet =
    Sheet.uncut(columns, rows) else fail mistake("a sheet has from 1 to {max_squares} squares")

  var pictures = List<Picture>(), scatter: Length? = none, mark: SheetMark? = none
  while @read_words() is some(words) {
    match words[0] {
      "slit" => sheet.cut(parse_slit(words)) catch SlitError(e) { fail mistake(e.message("slit")) }
      "keep" => sheet.keep(parse_slit(words)) catch SlitError(e) { fail mistake(e.message("keep")) }
      "color" => {
        (symbol, color) =
          parse_color(words) else fail mistake("expected a line like: color r #dd3333")
        if not @palette.define(symbol, color) {
          fail mistake("{Char(symbol)} already has the color {@palette.colors[symbol]}")
        }
      }
      "scatter" => {
        count =
          parse_scatter(words) else fail mistake("scatter takes a number from 1 to {max_squares}")
        if scatter is some(given) and given != count { fail mistake("scatter is already {given}") }
        scatter = count
      }
      "mark" => {
        if mark is not none { fail mistake("the brief already has a mark") }
        mark = @read_mark(words, sheet)
      }
      "picture" => pictures.push(@read_picture(words, sheet, pictures))
      else => fail mistake("expected slit, keep, color, scatter, mark or picture")
    }

    // Either of these can come first.
    if mark is some(given) and pictures.first() is some(first) { compare_sizes(given, first) }
  }

  Brief { sheet, colors: @palette.colors, pictures, scatter: scatter else 1, mark }
}

// Skips blank lines and comments.
fn Reader.read_words(edit self) -> List<Text>? {
  loop {
    line = (try @lines.get(@line_number)).trim()
    @line_number += 1
    if not line.is_empty() and not line.starts_with("#") {
      return line.words().map(word => copy word)
    }
  }
}

fn Reader.read_picture(edit self, words: [Text], sheet: Sheet, earlier: [Picture]) -> Picture {
  [_, name, size] = words else fail mistake("expected a line like: picture heart 2x2")
  (width, height) = parse_pair(size, 'x') else fail mistake("expected a size like 2x2")
  if width < 1 or height < 1 or width > sheet.size() / height {
    fail mistake("a picture has from 1 square to as many as the sheet has")
  }

  if name.chars.any(c => c.is_unsafe_to_print()) { fail mistake("the name can't be printed") }
  if earlier.any(other => other.name == name) { fail mistake("two pictures are called {name}") }

  rows = @read_pixel_rows("picture")
  side = rows.size / height
  if side == 0 or rows.size != side * height or rows[0].size != side * width {
    fail mistake("the pixels of {name} don't divide into {width}x{height} equal squares")
  }

  if earlier.first() is some(first) and first.resolution() != side {
    fail mistake(
      "the squares of {name} are {side} pixels wide, but those of {first.name} are {first.resolution()}"
    )
  }

  fragments = Grid.filled_by(width, height, (column, row) => {
    Grid.filled_by(side, side, (x, y) => rows[row * side + y][column * side + x])
  })

  Picture { name, fragments }
}

fn Reader.read_mark(edit self, words: [Text], sheet: Sheet) -> SheetMark {
  claim if succeeds {
    0 <= result.corner.x < sheet.columns and 0 <= result.corner.y < sheet.rows
  }

  usage = mistake("expected a line like: mark 1,0")
  [_, corner] = words else fail usage
  (column, row) = parse_pair(corner, ',') else fail usage
  if not (0 <= column < sheet.columns and 0 <= row < sheet.rows) {
    fail mistake("the mark is off the sheet, as {corner} isn't the top left corner of a square")
  }

  rows = @read_pixel_rows("mark")
  if rows.is_empty() {
    fail mistake("the mark needs rows of pixels, just below this line")
  }

  if rows[0].size != rows.size { fail mistake("the pixels of the mark don't make a square") }
  fragment = Grid.filled_by(rows.size, rows.size, (x, y) => rows[y][x])
  SheetMark { corner: Point { x: column, y: row }, fragment }
}

fn compare_sizes(mark: SheetMark, picture: Picture) {
  if mark.fragment.width != picture.resolution() {
    fail mistake(
      "the mark is {mark.fragment.width} pixels wide, but the squares of {picture.name} are {picture.resolution()}"
    )
  }
}

// Reads up to a blank line, or the end. `noun` is "picture" or "mark".
fn Reader.read_pixel_rows(edit self, noun: Str) -> List<List<u8>> {
  var rows = List<List<u8>>()
  while @lines.get(@line_number) is some(line) and not line.is_blank() {
    row = line.trim()
    @line_number += 1
    if not row.bytes.all(is_symbol) {
      fail mistake("a pixel is a visible ASCII character, and a blank line has to end the {noun}")
    }

    pixels = row.bytes.map(symbol => {
      @palette.draw(symbol) else fail mistake("{Char(symbol)} needs a color line above this {noun}")
    })

    if rows.size > 0 and row.size != rows[0].size {
      fail mistake("this row has {row.size} pixels, but the first has {rows[0].size}")
    }

    rows.push(pixels)
  }

  rows
}

fn is_symbol(byte: u8) -> Bool { byte is '!'..='~' }

fn parse_pair(word: Str, separator: u8) -> (Int, Int)? {
  (first, second) = word.bytes.cut(separator)
  (try first.to_int(), try (try second).to_int())
}

fn parse_slit(words: [Text]) -> Slit {
  usage = mistake("expected a line like: {words[0]} 1,2 3,2")
  [_, from, to] = words else fail usage
  (some((x1, y1)), some((x2, y2))) = (parse_pair(from, ','), parse_pair(to, ',')) else fail usage
  Slit { from: Point { x: x1, y: y1 }, to: Point { x: x2, y: y2 } }
}

fn parse_scatter(words: [Text]) -> Length? {
  [_, count] = words else return none
  Length.of(try count.to_int())
}

fn parse_color(words: [Text]) -> (u8, Text)? {
  [_, symbol, color] = words else return none
  digits = try color.strip_prefix("#")
  if symbol.size != 1 or not is_symbol(symbol[0]) { return none }
  if digits.size is not 3 | 6 or digits.parse_digits(16) is none { return none }
  (symbol[0], color)
}
