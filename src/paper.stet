// A slow, plain model of real paper, which follows instructions as a person would.
//
// It's the judge of the packed search, so it shares none of that code. It has no facings or layer
// numbers: it moves leaves between piles, and tracks where each corner of each square goes.
import ./artwork { Face, Pages }
import ./brief { Fragment }
import ./grid { Grid, Point, Turns }
import ./recipe { Recipe, Step }
import ./sheet { Sheet, has }

// One square of paper. `corners` is 2 by 2, and says which point of the flat sheet lies at each
// corner of the pile.
pub data Leaf { square: Int, corners: Grid<Point> }

// Each pile lists its leaves from the farthest to the nearest.
pub type Paper { sheet: Sheet, pub readonly piles: Grid<List<Leaf>> }

pub type Mishap = no_such_flap | torn

pub fn Paper.flat(sheet: Sheet) -> Paper {
  piles = Grid.filled_by(sheet.columns, sheet.rows, (x, y) => {
    corners = Grid.filled_by(2, 2, (right, down) => Point { x: x + right, y: y + down })
    List.filled(1, Leaf { square: y * sheet.columns + x, corners })
  })

  Paper { sheet, piles }
}

pub fn Paper.following(sheet: Sheet, recipe: Recipe) -> Paper {
  var paper = Paper.flat(sheet)
  for step in recipe.steps { paper = paper.folded(step) }
  if recipe.turns_over { paper = paper.turned_over() }
  paper.turned(recipe.turns)
}

// A flap can only leave from the outside of a pile and land on the outside of another, so there's
// never any paper in its way.
pub fn Paper.folded(self, step: Step) -> Paper {
  claim if succeeds { not result.is_torn() }

  if step.layers.width != @piles.width or step.layers.height != @piles.height {
    fail Mishap.no_such_flap
  }

  var piles = Map<Point, List<Leaf>>(), lifted = List<(Point, List<Leaf>)>()
  for y in 0..@piles.height {
    for x in 0..@piles.width {
      (place, pile, count) = (Point { x, y }, @piles.at(x, y), step.layers.at(x, y))
      if not 0 <= count <= pile.size { fail Mishap.no_such_flap }
      if count > 0 and not is_on_flap_side(step, place) { fail Mishap.no_such_flap }
      (flap, rest) = match step.swing {
        :forward => (pile[pile.size - count..], pile[..pile.size - count])
        :backward => (pile[..count], pile[count..])
      }

      if not rest.is_empty() { piles[place] = copy rest }
      if not flap.is_empty() { lifted.push((landing_place(step, place), copy flap)) }
    }
  }

  for (place, flap) in lifted {
    landed = if step.toward.is_sideways { flipped(flap) } else { rotated(flipped(flap), 2) }
    edit pile = piles.get_or_insert(place, [])
    pile = if step.swing is :forward { pile + landed } else { landed + pile }
  }

  paper = Paper { sheet: copy @sheet, piles: cropped(piles) }
  if paper.is_torn() { fail Mishap.torn }
  paper
}

// From left to right.
pub fn Paper.turned_over(self) -> Paper {
  Paper { sheet: copy @sheet, piles: @piles.mirrored().map(pile => flipped(pile)) }
}

pub fn Paper.turned(self, turns: Turns) -> Paper {
  Paper { sheet: copy @sheet, piles: @piles.turned(turns).map(pile => rotated(pile, turns)) }
}

// Returns what a person sees on each pile, if the sheet is printed with these pages.
pub fn Paper.surface(self, pages: Pages) -> Grid<Fragment?> {
  @piles.map(pile => pile.last().map(leaf => leaf.seen(pages, pages.front.width / @sheet.columns)))
}

// Returns the picture that's showing, or none if there's a gap in the packet.
pub fn Paper.seen(self, pages: Pages) -> Grid<Fragment>? {
  surface = @surface(pages)
  if surface.cells.any(fragment => fragment is none) { return none }
  surface.map(fragment => fragment else panic("there's no gap"))
}

// The number of separate patches that the faces on show make on the flat sheet.
pub fn Paper.patch_count(self) -> Size {
  var patches = List<List<Face>>()
  for face in @piles.cells.filter_map(pile => pile.last().map(leaf => leaf.face())) {
    met = patches.filter(patch => patch.any(other => @are_side_by_side(face, other)))
    patches.retain(patch => not met.has(patch))
    patches.push(met.flatten() + [face])
  }

  patches.size
}

fn Paper.are_side_by_side(self, a: Face, b: Face) -> Bool {
  across = a.square % @sheet.columns - b.square % @sheet.columns
  down = a.square / @sheet.columns - b.square / @sheet.columns
  a.side == b.side and across.abs() + down.abs() == 1
}

// The ways on the flat sheet that lead to the right of the pile, and down it.
fn Leaf.axes(self) -> (Point, Point) {
  (origin, right, below) = (@corners.at(0, 0), @corners.at(1, 0), @corners.at(0, 1))
  (
    Point { x: right.x - origin.x, y: right.y - origin.y },
    Point { x: below.x - origin.x, y: below.y - origin.y },
  )
}

// The face that looks toward the viewer.
fn Leaf.face(self) -> Face {
  (across, down) = @axes()
  Face { square: @square, side: if across.x * down.y > across.y * down.x { :front } else { :back } }
}

fn Leaf.seen(self, pages: Pages, resolution: Size) -> Fragment {
  (origin, (across, down)) = (@corners.at(0, 0), @axes())
  shows_front = @face().side is :front
  Grid.filled_by(resolution, resolution, (x, y) => {
    // Follow the middle of the pixel back to the flat sheet, in half pixels.
    sheet_x = (2 * resolution * origin.x + (2 * x + 1) * across.x + (2 * y + 1) * down.x) / 2
    sheet_y = (2 * resolution * origin.y + (2 * x + 1) * across.y + (2 * y + 1) * down.y) / 2
    if shows_front { return pages.front.at(sheet_x, sheet_y) }
    pages.back.at(pages.back.width - 1 - sheet_x, sheet_y)
  })
}

// Two joined squares share two points of the sheet, and have to agree on where both of them are.
pub fn Paper.is_torn(self) -> Bool {
  var places = List.filled(@sheet.size(), List<(Point, Point)>())
  for i, pile in @piles.cells {
    for leaf in pile {
      for k, point in leaf.corners.cells {
        place = Point { x: i % @piles.width + k % 2, y: i / @piles.width + k / 2 }
        places[leaf.square].push((point, place))
      }
    }
  }

  @joins().any(((a, b)) => places[a].count(corner => places[b].has(corner)) != 2)
}

// The pairs of squares that are joined on the sheet.
pub fn Paper.joins(self) -> List<(Int, Int)> {
  var joins = List<(Int, Int)>()
  for square in 0..@sheet.size() {
    if has(@sheet.hinges.east, square) { joins.push((square, square + 1)) }
    if has(@sheet.hinges.south, square) { joins.push((square, square + @sheet.columns)) }
  }

  joins
}

fn is_on_flap_side(step: Step, place: Point) -> Bool {
  match step.toward {
    :right => place.x < step.line
    :left => place.x >= step.line
    :down => place.y < step.line
    :up => place.y >= step.line
  }
}

fn landing_place(step: Step, place: Point) -> Point {
  match step.toward {
    :right | :left => Point { ..place, x: 2 * step.line - 1 - place.x }
    :down | :up => Point { ..place, y: 2 * step.line - 1 - place.y }
  }
}

fn flipped(pile: [Leaf]) -> List<Leaf> {
  pile.reversed().map(leaf => Leaf { ..leaf, corners: leaf.corners.mirrored() })
}

fn rotated(pile: [Leaf], turns: Turns) -> List<Leaf> {
  pile.map(leaf => Leaf { ..leaf, corners: leaf.corners.turned(turns) })
}

// Returns the smallest grid that holds all of the piles.
fn cropped(piles: Map<Point, List<Leaf>>) -> Grid<List<Leaf>> {
  xs = piles.map((place, _) => place.x).sorted()
  ys = piles.map((place, _) => place.y).sorted()
  Grid.filled_by(xs[xs.size - 1] - xs[0] + 1, ys[ys.size - 1] - ys[0] + 1, (x, y) => {
    piles.get(Point { x: xs[0] + x, y: ys[0] + y }) else List<Leaf>()
  })
}
