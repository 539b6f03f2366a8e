// Briefs, sheets and pictures for the tests of several modules.
import random
import ./artwork { Pages }
import ./brief { Brief, Picture, SheetMark }
import ./flaps { folds_of }
import ./grid { Grid, Point }
import ./paper { Paper }
import ./recipe { Recipe, Step }
import ./sheet { Length, Sheet, Slit }
import ./stack { Stack }

pub const tiny: Str = embed "../examples/tiny.fold"
pub const tiny_output: Str = embed "../examples/tiny.txt"
pub const garden: Str = embed "../examples/garden.fold"
pub const uncut_garden: Text = garden.replace("\nslit", "\n# slit")

pub const red_and_blue = "color r #e63946\ncolor b #1d4e89\n"

// A brief with one 2x2 picture. `sheet` is a size, and any lines of slits or keeps below it.
pub fn kite(sheet: Str, scatter: Int) -> Text {
  "sheet {sheet}\nscatter {scatter}\n{red_and_blue}\npicture kite 2x2\n.rb.\nrrbb\n#rb.\n#.b#\n"
}

pub fn uncut(columns: Int, rows: Int) -> Sheet {
  Sheet.uncut(columns, rows) else panic("a valid size")
}

pub fn slit(x1: Int, y1: Int, x2: Int, y2: Int) -> Slit {
  Slit { from: Point { x: x1, y: y1 }, to: Point { x: x2, y: y2 } }
}

// Reads rows that are separated by slashes, as in "ab/cd".
pub fn drawing(text: Str) -> Grid<u8> {
  rows = text.split('/').list()
  Grid.filled_by(rows[0].size, rows.size, (x, y) => rows[y][x])
}

// A sheet of at most `largest` squares, which usually has slits.
pub fn random_sheet(edit rng: random.Rng, largest: Int) -> Sheet {
  short = 1 + rng.below(largest.isqrt())
  long = largest / short - rng.below((largest / short).ceil_div(2))
  var sheet = if rng.below(2) == 0 { uncut(short, long) } else { uncut(long, short) }
  for _ in 0..rng.below(2 * sheet.size()) {
    (x, y, across) = (rng.below(sheet.columns), rng.below(sheet.rows), rng.below(2))
    sheet.cut(slit(x, y, x + across, y + 1 - across)) catch _ {}  // It stays as it was.
  }

  sheet
}

// The same, but its slits are repeated by a mirror or a turn, or it has none.
pub fn symmetric_sheet(edit rng: random.Rng, largest: Int) -> Sheet {
  side = 1 + rng.below(largest.isqrt())
  other = if rng.below(2) == 0 { side } else { 1 + rng.below(largest / side) }
  var sheet = if rng.below(2) == 0 { uncut(side, other) } else { uncut(other, side) }
  (width, height, kind) = (sheet.columns, sheet.rows, rng.below(5))
  for _ in 0..rng.below(4) {
    (x, y, across) = (rng.below(width), rng.below(height), rng.below(2))
    var ends = [(x, y), (x + across, y + 1 - across)]
    for _ in 0..4 {
      sheet.cut(slit(ends[0].0, ends[0].1, ends[1].0, ends[1].1)) catch _ {}
      for edit end in ends {
        end = [
          (width - end.0, end.1),
          (end.0, height - end.1),
          (width - end.0, height - end.1),
          (end.1, end.0),
          (height - end.1, end.0),
        ][kind]
      }
    }
  }

  sheet
}

// A picture that's one square high, with a drawing for each square.
pub fn strip_picture(name: Str, fragments: [Str]) -> Picture {
  Picture { name, fragments: Grid.filled_by(fragments.size, 1, (x, _) => drawing(fragments[x])) }
}

// It has no colors, which only matter to the page.
pub fn brief_of(sheet: Sheet, pictures: [Picture], scatter: Length = 1) -> Brief {
  Brief { sheet, colors: Map(), pictures, scatter }
}

// A fragment whose pixels are any of the first `colors` bytes.
fn noise(edit rng: random.Rng, colors: Int) -> Grid<u8> {
  Grid.filled_by(2, 2, (_, _) => u8(rng.below(colors)))
}

// Each fragment is noise, in one of these numbers of colors. With few colors, many fragments are
// motifs, and many are symmetric.
pub fn random_picture(edit rng: random.Rng, width: Size, height: Size, colors: [Int]) -> Picture {
  fragments = Grid.filled_by(width, height, (_, _) => {
    count = if colors is [only] { only } else { colors[rng.below(colors.size)] }
    noise(edit rng, count)
  })

  Picture { name: "", fragments }
}

// What `random_pictures` draws from.
pub data Mix {
  drawings: List<Text>,
  fewest_pictures: Int,  // There are up to two more.
  has_noise: Bool,       // A quarter to all of the fragments are noise, which can't be typed.
  is_turned: Bool,       // A picture may only fit on the sheet after a turn.
}

pub const typable = Mix {
  drawings: ["ab/cd", "ab/bb", "aa/bb", "cd/cc", "ab/ba", "aa/aa"],
  fewest_pictures: 1,
  has_noise: false,
  is_turned: false,
}

pub const crowded = Mix {
  drawings: ["aa/aa", "ab/ba", "ab/bb", "cc/cc", "cd/cc", "ee/ff"],
  fewest_pictures: 2,
  has_noise: true,
  is_turned: true,
}

// A few fragments, some of them symmetric, are used again and again at any angle.
pub fn random_pictures(edit rng: random.Rng, sheet: Sheet, mix: Mix) -> List<Picture> {
  drawings = mix.drawings.first_items(1 + rng.below(mix.drawings.size))
  rarity = if mix.has_noise { 1 + rng.below(4) } else { 0 }
  List.filled_by(mix.fewest_pictures + rng.below(3), i => {
    outline = Grid.filled_by(1 + rng.below(sheet.columns), 1 + rng.below(sheet.rows), (_, _) => {
      if mix.has_noise and rng.below(rarity) == 0 { return noise(edit rng, 256) }
      drawing(drawings[rng.below(drawings.size)]).turned(rng.below(4))
    })

    Picture {
      name: "p{i}",
      fragments: outline.turned(if mix.is_turned { rng.below(4) } else { 0 }),
    }
  })
}

fn typed_rows(fragments: Grid<Grid<u8>>) -> Text {
  var text = ""
  for row in 0..fragments.height {
    for y in 0..fragments.at(0, 0).height {
      for fragment in fragments.row(row) { text += fragment.row(y).utf8_lossy() }
      text += "\n"
    }
  }

  text
}

// Writes a brief as a designer would, giving each character of these samples a color of its own.
pub fn typed(brief: Brief) -> Text {
  var text = "sheet {brief.sheet.columns}x{brief.sheet.rows}\nscatter {brief.scatter}\n"
  for cut in brief.sheet.slits {
    text += "slit {cut.from.x},{cut.from.y} {cut.to.x},{cut.to.y}\n"
  }

  for i, symbol in "abcd!#$%".bytes { text += "color {Char(symbol)} #{i}00\n" }
  if brief.mark is some(mark) {
    rows = typed_rows(Grid.filled_by(1, 1, (_, _) => mark.fragment))
    text += "\nmark {mark.corner.x},{mark.corner.y}\n{rows}"
  }

  for picture in brief.pictures {
    fragments = picture.fragments
    text += "\npicture {picture.name} {fragments.width}x{fragments.height}\n{typed_rows(fragments)}"
  }

  text
}

// Adds a mark of 2 by 2 pixels, which is usually one of the pictures' fragments at some angle.
pub fn with_random_mark(edit rng: random.Rng, brief: Brief) -> Brief {
  fragments = brief.pictures.flat_map(picture => copy picture.fragments.cells)
  fragment = if rng.below(4) == 0 {
    drawing("!#/$%")
  } else {
    fragments[rng.below(fragments.size)].turned(rng.below(4))
  }

  corner = Point { x: rng.below(brief.sheet.columns), y: rng.below(brief.sheet.rows) }
  Brief { ..brief, mark: SheetMark { corner, fragment } }
}

// Prints a sheet at random, in colors from '!' up, and folds it at random. Returns five pictures
// that it showed, and the most folds that one of them took.
pub fn shown_pictures(edit rng: random.Rng, sheet: Sheet, colors: Int) -> (List<Picture>, Int) {
  var pictures = List<Picture>(), longest = 0
  sides = List.filled_by(2, _ => {
    Grid.filled_by(2 * sheet.columns, 2 * sheet.rows, (_, _) => u8('!' + rng.below(colors)))
  })

  while pictures.size < 5 {
    var stack = Stack.flat(sheet), steps = List<Step>()
    for _ in 0..rng.below(4) {
      fold = rng.choice(folds_of(sheet, stack)) else panic("a fold can always be opened")
      steps.push(stack.step(fold))
      stack = stack.folded(fold)
    }

    paper = Paper.following(sheet, Recipe { steps })
    fragments = paper.seen(Pages { front: sides[0], back: sides[1] }) else continue
    pictures.push(Picture { name: "{pictures.size}", fragments })
    longest = max(longest, steps.size)
  }

  (pictures, longest)
}
