// Lists the sets of slits that can be added to a sheet, by trying every way to cut its edges. It's
// written from the rules for --add-slits, and uses neither slit_sets.stet nor `Sheet.cut`.
import ./grid { Point }
import ./samples { slit }
import ./sheet { Sheet, Slit }

// An edge is a slit of length 1, with its top or left end first.
pub fn edges_of(line: Slit) -> List<Slit> {
  var edges = List<Slit>()
  (from, to) = (line.from, line.to)
  for x in min(from.x, to.x)..max(from.x, to.x) { edges.push(slit(x, from.y, x + 1, from.y)) }
  for y in min(from.y, to.y)..max(from.y, to.y) { edges.push(slit(from.x, y, from.x, y + 1)) }
  edges
}

pub fn inner_edges(sheet: Sheet) -> List<Slit> {
  var edges = List<Slit>()
  for x in 1..sheet.columns { edges.extend(edges_of(slit(x, 0, x, sheet.rows))) }
  for y in 1..sheet.rows { edges.extend(edges_of(slit(0, y, sheet.columns, y))) }
  edges
}

// Walks over the edges that aren't cut. A square is named by its top left corner.
fn is_in_one_piece(sheet: Sheet, cut: [Slit]) -> Bool {
  joined = inner_edges(sheet).filter(edge => not cut.has(edge))
  var reached = Set.of([Point { x: 0, y: 0 }]), known = 0
  while reached.size > known {
    known = reached.size
    for edge in joined {
      sides = [edge.from, Point { x: edge.to.x - 1, y: edge.to.y - 1 }]
      if sides.any(square => reached.has(square)) { reached.extend(sides) }
    }
  }

  reached.size == sheet.size()
}

fn numbers_of(line: Slit) -> List<Int> { [line.from.x, line.from.y, line.to.x, line.to.y] }

// Edges that meet end to end on one line are one slit. They have to be in order along each line.
fn as_slits(edges: [Slit]) -> List<Slit> {
  var slits = List<Slit>()
  for edge in edges {
    if edit slits.last() is some(last)
        and last.to == edge.from
        and (last.from.x == last.to.x) == (edge.from.x == edge.to.x) {
      last.to = edge.to
    } else {
      slits.push(edge)
    }
  }

  slits.sorted_by(numbers_of)
}

// Sets are taken in the order of this key.
pub fn rank_of(set: [Slit]) -> (Int, Int, List<Int>) {
  (set.size, set.flat_map(edges_of).size, set.flat_map(numbers_of))
}

pub fn all_sets(sheet: Sheet, keeps: [Slit], most: Int) -> List<List<Slit>> {
  (cut, kept) = (sheet.slits.flat_map(edges_of), keeps.flat_map(edges_of))
  var choices: List<List<Slit>> = [[]]
  for edge in inner_edges(sheet) {
    if cut.has(edge) or kept.has(edge) { continue }
    choices += choices.map(edges => edges + [edge])
  }

  choices
    .filter(edges => as_slits(edges).size <= most and is_in_one_piece(sheet, cut + edges))
    .map(edges => as_slits(edges))
    .sorted_by(set => rank_of(set))
}
