import random
import ./samples { drawing, slit }

const sample = """
  # A comment
  sheet 3x2
  slit 1,1 2,1
  color r #d33

  picture flag 2x1
    #r..
    ..r#

  picture dot 1x1
    r.
    ..
  """

test "a brief is read, and its pictures are cut into fragments" {
  brief = parse(each(copy sample, "\u{feff}" + sample.replace("\n", "\r\n")))
  expect brief.sheet.columns == 3 and brief.sheet.rows == 2
  expect brief.sheet.slits == [slit(1, 1, 2, 1)]
  expect brief.colors['r'] == "#d33"
  expect brief.pictures.map(picture => picture.name) == ["flag", "dot"]
  expect brief.pictures[0].fragments.row(0) == [drawing("#r/.."), drawing("../r#")]
}

test "a mark is read, above the pictures or below them" {
  mark = "\nmark 2,1\n  #r\n  ..\n\n"
  brief = parse(each("{sample}\n{mark}", sample.replace("\npicture flag", "{mark}picture flag")))
  expect brief.mark == SheetMark { corner: Point { x: 2, y: 1 }, fragment: drawing("#r/..") }
  expect brief.pictures == parse(sample).pictures and parse(sample).mark is none
}

test "a mark's characters and a picture's count alike, in the order of the brief" {
  (start, mark, picture) = ("sheet 1x1\ncolor k #000\n", "mark 0,0\nk\n\n", "picture a 1x1\n#\n\n")
  (text, pixel) = each((start + mark + picture, "k"), (start + picture + mark, "#"))
  brief = parse(text)
  expect brief.mark?.fragment == drawing(pixel)
  expect brief.pictures[0].fragments.cells == [drawing(pixel)]
}

test "a mistake is reported with its line" {
  (text, line_number, words) = each(
    ("", 1, "begin with"),
    ("\nslit 1,1 2,1", 2, "begin with"),
    ("sheet four", 1, "a size like"),
    ("sheet 9x8", 1, "1 to 64 squares"),
    ("sheet 2x2\nsheet 2x2", 2, "expected slit"),
    ("sheet 2x2\nslit 1,1", 2, "slit 1,2 3,2"),
    ("sheet 2x2\nslit 0,1 2,1", 2, "into pieces"),
    ("sheet 2x2\nkeep 1,1", 2, "keep 1,2 3,2"),
    ("sheet 2x2\nkeep 1,0 1,3", 2, "the keep goes off the sheet"),
    ("sheet 2x2\nkeep 0,0 1,1", 2, "a keep has to run along one grid line"),
    ("sheet 2x2\nkeep 1,1 1,1", 2, "two different corners"),
    ("sheet 2x2\nkeep 0,2 2,2", 2, "the keep runs along the border"),
    ("sheet 3x2\nkeep 1,1 3,1\n\nslit 2,1 0,1", 4, "can't share an edge"),
    ("sheet 3x2\nslit 2,1 0,1\n\nkeep 1,1 3,1", 4, "can't share an edge"),
    ("sheet 2x2\ncolor r red", 2, "color r #"),
    ("sheet 2x2\ncolor r #12345", 2, "color r #"),
    ("sheet 2x2\nscatter 0", 2, "from 1 to 64"),
    ("sheet 2x2\npicture a", 2, "picture heart"),
    ("sheet 2x2\npicture a 1x0", 2, "from 1 square"),
    ("sheet 2x2\npicture a 9223372036854775807x2", 2, "from 1 square"),
    ("sheet 2x2\npicture a\u{1b} 1x1\n#", 2, "can't be printed"),
    ("sheet 2x2\npicture a 1x1", 2, "equal squares"),
    ("sheet 2x2\npicture a 1x1\n##", 3, "equal squares"),
    ("sheet 2x2\npicture a 1x1\n##\n#", 4, "this row has 1"),
    ("sheet 2x2\npicture a 1x1\nq", 3, "q needs a color"),
    ("sheet 2x2\npicture a 1x1\n#\npicture b 1x1", 4, "a blank line"),
    ("sheet 2x2\npicture a 1x1\n#\n\npicture a 1x1\n#", 5, "two pictures"),
    ("sheet 2x2\npicture a 1x1\n#\n\npicture b 1x1\n##\n##", 7, "2 pixels wide"),
    ("sheet 2x2\nmarks 0,0", 2, "expected slit, keep, color, scatter, mark or picture"),
    ("mark 0,0\n#\n\nsheet 2x2", 1, "begin with"),
    ("sheet 2x2\nmark\n#", 2, "mark 1,0"),
    ("sheet 2x2\nmark 1x0\n#", 2, "mark 1,0"),
    ("sheet 2x2\nmark 1,0 2,1\n#", 2, "mark 1,0"),
    ("sheet 3x2\nmark 3,0\n#", 2, "off the sheet"),
    ("sheet 3x2\nmark 0,2\n#", 2, "off the sheet"),
    ("sheet 3x2\nmark -1,1\n#", 2, "off the sheet"),
    ("sheet 3x2\nmark 1,-1\n#", 2, "off the sheet"),
    ("sheet 2x2\nmark 0,0\n#\n\nmark 0,0\n#", 5, "already has a mark"),
    ("sheet 2x2\nmark 0,0", 2, "needs rows of pixels"),
    ("sheet 2x2\nmark 0,0\n\n#", 2, "needs rows of pixels"),
    ("sheet 2x2\nmark 0,0\n##", 3, "don't make a square"),
    ("sheet 2x2\nmark 0,0\n#\n#", 4, "don't make a square"),
    ("sheet 2x2\nmark 0,0\n##\n#", 4, "this row has 1"),
    ("sheet 2x2\nmark 0,0\nq", 3, "q needs a color line above this mark"),
    ("sheet 2x2\nmark 0,0\n#\npicture a 1x1\n#", 4, "a blank line has to end the mark"),
    ("sheet 2x2\nmark 0,0\n#\n\ncolor # #00f", 5, "# already has the color"),
    ("sheet 2x2\nmark 0,0\n##\n##\n\npicture a 1x1\n#", 7, "the mark is 2 pixels wide"),
    ("sheet 2x2\npicture a 1x1\n#\n\nmark 0,0\n##\n##", 7, "the mark is 2 pixels wide"),
  )

  _ = parse(text) catch e {
    expect e.line_number == line_number and e.message.contains(words)
    return
  }

  panic("it was accepted")
}

test "damaged input is read or refused, without a panic" (position: u16, new_byte: u8?) {
  var input = concat([sample, each("", "\n\nmark 2,1\n#r\n..")])
  index = Int(position) % input.size
  if new_byte is some(byte) { input[index] = byte } else { input.truncate(index) }
  _ = parse(input.utf8_lossy()) catch _ {}
}

// A shade is a position in this list, which spells each color in two ways.
const spellings = [
  ["#ffffff", "#FFF"],
  ["#000000", "#000"],
  ["#F00", "#ff0000"],
  ["#000f00", "#000F00"],
  ["#aBc", "#AAbbcc"],
]

fn shade_of(color: Str) -> Int {
  spellings.find_where(pair => pair.has(color)) else panic("the brief gave this color")
}

// A brief that's written an entry at a time, and what its writer takes it to mean so far.
data Draft {
  text: Text = "sheet 2x2\n",
  shades: Map<u8, Int> = Map(),    // These are fixed.
  pictures: List<List<Int>> = [],  // Each has its pixels' shades, in reading order.
  typed: List<u8> = [],            // These are the characters of all those pixels.
  scatter: Int? = none,
}

fn Draft.expect_refused(self, line: Str, message: Str) {
  _ = parse(@text + line) catch e {
    expect e.line_number == @text.count("\n") + 1 and e.message.starts_with(message)
    return
  }

  panic("it was accepted")
}

fn Draft.add_color(edit self, symbol: u8, color: Str) {
  line = "color {Char(symbol)} {color}\n"
  if @shades.get_or_insert(symbol, shade_of(color)) == shade_of(color) {
    @text += line
  } else {
    @expect_refused(line, "{Char(symbol)} already has the color")
  }
}

fn Draft.add_scatter(edit self, count: Int) {
  line = "scatter {count}\n"
  if @scatter is some(given) and given != count {
    @expect_refused(line, "scatter is already {given}")
  } else {
    @text += line
    @scatter = count
  }
}

// It's two squares wide, so reading it by rows isn't the same as reading it by squares.
fn Draft.add_picture(edit self, edit rng: random.Rng) {
  known = ".#ab".bytes.filter(symbol => @shades.has(symbol) or symbol is '.' | '#')
  symbols = known.filter(_ => rng.below(2) == 0)
  if symbols.is_empty() { return }
  pixels = List.filled_by(8, _ => symbols[rng.below(symbols.size)])
  @text += "picture p{@pictures.size} 2x1\n{pixels[..4].utf8_lossy()}\n{pixels[4..].utf8_lossy()}\n\n"
  for symbol in pixels {
    if not @shades.has(symbol) {
      @shades[symbol] = shade_of(if symbol == '.' { "#FFF" } else { "#000" })
    }
  }

  @typed.extend(pixels)
  @pictures.push(pixels.map(symbol => @shades[symbol]))
}

fn Draft.add_any(edit self, edit rng: random.Rng) {
  match rng.below(5) {
    0 => @add_scatter(1 + rng.below(2))
    1 | 2 => @add_picture(edit rng)
    else => @add_color(".#ab"[rng.below(4)], spellings[rng.below(spellings.size)][rng.below(2)])
  }
}

fn in_reading_order(picture: Picture) -> List<u8> {
  List.filled_by(8, i => picture.fragments.at(i % 4 / 2, 0).at(i % 2, i / 4))
}

test "whatever follows, a picture keeps the colors that it was drawn in" (seed: u64) {
  var rng = random.new(seed), draft = Draft {}
  for _ in 0..16 {
    draft.add_any(edit rng)
    brief = parse(draft.text)
    expect brief.scatter == (draft.scatter else 1)
    expect draft.pictures == brief.pictures.map(picture => {
      in_reading_order(picture).map(pixel => shade_of(brief.colors[pixel]))
    })
  }
}

test "each pixel is the first character that was drawn in its color" (seed: u64) {
  var rng = random.new(seed), draft = Draft {}
  for _ in 0..16 { draft.add_any(edit rng) }

  expected = draft.typed.filter_map(symbol => {
    draft.typed.first_where(other => draft.shades[other] == draft.shades[symbol])
  })

  expect parse(draft.text).pictures.flat_map(in_reading_order) == expected
}
