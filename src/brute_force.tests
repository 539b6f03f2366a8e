// Finds stacks and designs by trying everything on the paper model. It's written from NOTES.md, and
// shares no code with the search, the catalog or the matcher, or with their plain versions.
import ./artwork { Pages }
import ./brief { Brief, Picture }
import ./grid { Grid }
import ./paper { Paper }
import ./recipe { Direction, Step, Swing }
import ./samples { slit, uncut }
import ./sheet { Sheet }

// These have groups of 2, 4, 8 and 16 symmetries.
pub fn small_sheets() -> List<Sheet> {
  var sheets: List<Sheet> = [uncut(1, 1), uncut(4, 1), uncut(1, 5), uncut(2, 2), uncut(3, 2)]
  for (columns, rows, cut) in [
    (2, 2, slit(0, 1, 1, 1)),
    (2, 3, slit(0, 1, 1, 1)),
    (3, 2, slit(1, 1, 2, 1)),
  ] {
    var sheet = uncut(columns, rows)
    sheet.cut(cut)
    sheets.push(sheet)
  }

  sheets
}

// The same for a packet however it's flipped.
pub fn name_of(paper: Paper) -> Text {
  ways = [paper, paper.turned(2), paper.turned_over(), paper.turned_over().turned(2)]
  names = ways.map(way => {
    "{way.piles.width} {way.piles.cells.map(pile => pile.map(leaf => (leaf.square, leaf.corners.at(0, 0))))}"
  })

  names.sorted()[0]
}

// Tries every number of layers from every pile, on every line, and keeps what doesn't tear.
pub fn valid_steps(paper: Paper) -> List<Step> {
  (width, height) = (paper.piles.width, paper.piles.height)
  var choices: List<List<Int>> = [[]], steps = List<Step>()
  for pile in paper.piles.cells {
    choices = choices.flat_map(counts => List.filled_by(pile.size + 1, count => counts + [count]))
  }

  for counts in choices {
    layers = Grid.filled_by(width, height, (x, y) => counts[y * width + x])
    for toward in Direction.all {
      for line in 0..=if toward.is_sideways { width } else { height } {
        for swing in Swing.all {
          step = Step { toward, swing, line, layers }
          _ = paper.folded(step) catch _ { continue }
          steps.push(step)
        }
      }
    }
  }

  steps
}

// Whether a step takes all that it could, or is the least that lifts some layer of some pile.
fn is_one_step(step: Step, valid: [Step]) -> Bool {
  rivals = valid
    .filter(other => Step { ..other, layers: step.layers } == step)
    .map(other => copy other.layers.cells)
  own = step.layers.cells
  piles = List.filled_by(own.size, pile => pile)
  rivals.all(other => other.sum() <= own.sum()) or piles.any(pile => {
    own[pile] > 0 and rivals.all(other => other[pile] < own[pile] or other.sum() >= own.sum())
  })
}

pub fn packets_by_depth(sheet: Sheet) -> List<List<Paper>> {
  var layers = List<List<Paper>>(), newest: List<Paper> = [Paper.flat(sheet)]
  var seen = Set.of([name_of(newest[0])])
  while not newest.is_empty() {
    layers.push(newest)
    newest = []
    for paper in layers[layers.size - 1] {
      valid = valid_steps(paper)
      for step in valid.filter(each => is_one_step(each, valid)) {
        next = paper.folded(step)
        if seen.add(name_of(next)) { newest.push(next) }
      }
    }
  }

  layers
}

// What a packet shows if each pixel of the sheet is printed with its own number.
pub data Sight { numbers: Grid<Grid<u8>>, patches: Int }

// Each sight that the sheet can give, at two pixels to a square, with the fewest folds for it.
pub fn sights_of(sheet: Sheet) -> Map<Sight, Int> {
  (width, height) = (2 * sheet.columns, 2 * sheet.rows)
  pages = Pages {
    front: Grid.filled_by(width, height, (x, y) => u8(y * width + x)),
    back: Grid.filled_by(width, height, (x, y) => u8((height + y) * width + x)),
  }

  var sights = Map<Sight, Int>()
  for depth, layer in packets_by_depth(sheet) {
    for paper in layer.flat_map(packet => [packet, packet.turned_over()]) {
      for turns in 0..4 {
        numbers = paper.turned(turns).seen(pages) else continue
        _ = sights.get_or_insert(Sight { numbers, patches: paper.patch_count() }, depth)
      }
    }
  }

  sights
}

// The color that each numbered pixel needs.
type Printing = Map<u8, u8>

fn printing_for(picture: Picture, sight: Sight) -> Printing {
  var printing = Printing()
  for at, fragment in picture.fragments.cells {
    for k, pixel in fragment.cells { printing[sight.numbers.cells[at].cells[k]] = pixel }
  }

  printing
}

// The mark is on its own square of the front, upright.
fn printing_for_mark(brief: Brief) -> Printing {
  var printing = Printing()
  mark = brief.mark else return printing
  for k, pixel in mark.fragment.cells {
    (x, y) = (2 * mark.corner.x + k % 2, 2 * mark.corner.y + k / 2)
    printing[u8(y * 2 * brief.sheet.columns + x)] = pixel
  }

  printing
}

// There's a list of options for each picture.
fn can_print(options: [List<Printing>]) -> Bool {
  if options.is_empty() { return true }
  if options.any(list => list.is_empty()) { return false }
  options[0].any(chosen => can_print(options[1..].map(list => {
    list.filter(other => other.all((number, pixel) => (chosen.get(number) else pixel) == pixel))
  })))
}

// The fewest folds that the longest instructions can have, or none if there's no design.
pub fn fewest_folds(brief: Brief, sights: Map<Sight, Int>) -> Int? {
  for folds in 0..=(sights.values().max() else 0) {
    options = brief.pictures.map(picture => {
      (width, height) = (picture.fragments.width, picture.fragments.height)
      sights.keys()
        .filter(
          sight => sights[sight] <= folds and sight.patches >= min(brief.scatter, width * height)
        )
        .filter(sight => (sight.numbers.width, sight.numbers.height) == (width, height))
        .map(sight => printing_for(picture, sight))
    })

    if can_print([[printing_for_mark(brief)]] + options) { return folds }
  }

  none
}
