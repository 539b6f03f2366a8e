// A slow, plain model of real paper, which follows instructions as a person would.
//
// It's the judge of the packed search, so it shares none of that code. It has no facings or layer
// numbers: it moves leaves between piles, and tracks where each corner of each square goes.
part proofs/paper

import ./artwork { Face, Pages }
import ./brief { Fragment }
import ./grid { Grid, Point, Turns }
import ./recipe { Recipe, Step }
import ./rules { Folding, Hold, Lie, Turn, is_untorn, keeps_rules }
import ./sheet { Sheet, Square, Squares, has, max_squares, only }

// One square of paper. `corners` is 2 by 2, and says which point of the flat sheet lies at each
// corner of the pile.
pub data Leaf { square: Square, corners: Grid<Point> }
  where corners.width == 2 and corners.height == 2

// Each pile lists its leaves from the farthest to the nearest.
pub type Paper { sheet: Sheet, pub readonly piles: Grid<List<Leaf>> }

pub type Mishap = no_such_flap | torn

// Whether the piles hold each square once, just where these lies say, and the same way round.
pub spec fn Paper.lies_as(self, lies: [Lie]) -> Bool {
  lies.size == @sheet.size()
    and (every lie in lies { 0 <= lie.x < @piles.width and 0 <= lie.y < @piles.height })
    and every y in 0..@piles.height {
      every x in 0..@piles.width { is_pile_of(@pile(x, y), x, y, @sheet, lies) }
    }
}

// Whether it keeps rules 1 to 3.
pub spec fn Paper.is_real(self) -> Bool {
  opaque
  any folding: Folding { keeps_rules(@sheet, folding.lies) and @lies_as(folding.lies) }
}

pub fn Paper.flat(sheet: Sheet) -> Paper {
  claim result.is_real()

  piles = Grid.filled_by(sheet.columns, sheet.rows, (x, y) => flat_pile(sheet, x, y))
  paper = Paper { sheet, piles }
  proof flat_paper_is_real(paper)
  paper
}

fn flat_pile(sheet: Sheet, x: Int, y: Int) -> List<Leaf> {
  claim is_flat_pile(result, sheet, x, y)

  corners = Grid.filled_by(2, 2, (right, down) => Point { x: x + right, y: y + down })
  [Leaf { square: y * sheet.columns + x, corners }]
}

// Outside the packet, the piles are empty.
fn Paper.pile(self, x: Int, y: Int) -> [Leaf] {
  if 0 <= x < @piles.width and 0 <= y < @piles.height { @piles.at(x, y) } else { [] }
}

pub fn Paper.following(sheet: Sheet, recipe: Recipe) -> Paper {
  var paper = Paper.after(sheet, recipe.steps)
  if recipe.turns_over { paper = paper.turned_over() }
  paper.turned(recipe.turns)
}

fn Paper.after(sheet: Sheet, steps: [Step]) -> Paper {
  claim if succeeds { result.is_real() }

  var paper = Paper.flat(sheet)
  for step in steps { paper = paper.folded(step) }

  paper
}

// A flap can only leave from the outside of a pile and land on the outside of another, so there's
// never any paper in its way.
pub fn Paper.folded(self, step: Step) -> Paper {
  require @piles.width <= max_squares, @piles.height <= max_squares
  proved require @is_real()
  claim never panics
  claim (fails Mishap.no_such_flap) == not @has_flap(step)
  claim if fails Mishap.torn { @would_tear(step) }
  claim if succeeds { @folds_into(step, result) and result.is_real() }

  if not @has_flap(step) { fail Mishap.no_such_flap }
  (first, last) = @bounds_after(step)
  proof some_paper_is_left(self, step, first, last)
  prove every y in -128..=128 {
    every x in -128..=128 { @can_lift(step, x, y) }
  }

  piles = Grid.filled_by(last.x - first.x + 1, last.y - first.y + 1, (x, y) => {
    @pile_after(step, first.x + x, first.y + y)
  })

  paper = Paper { sheet: copy @sheet, piles }
  is_torn = paper.is_torn()
  proof step_is_followed(self, step, paper, first, last, is_torn)
  if is_torn { fail Mishap.torn }
  paper
}

// Whether the crease is on the packet, and the layers are there to take, on their own side of it.
fn Paper.has_flap(self, step: Step) -> Bool {
  claim result == @is_flap(step)

  if step.layers.width != @piles.width or step.layers.height != @piles.height { return false }
  if not 0 <= step.line <= if step.toward.is_sideways { @piles.width } else { @piles.height } {
    return false
  }

  for y in 0..@piles.height {
    for x in 0..@piles.width {
      if not @can_lift(step, x, y) { return false }
    }
  }

  true
}

fn Paper.can_lift(self, step: Step, x: Int, y: Int) -> Bool {
  count = layers_at(step, x, y)
  is_before = (if step.toward.is_sideways { x } else { y }) < step.line
  count == 0 or (0 < count <= @pile(x, y).size and is_before == step.toward.is_increasing)
}

fn layers_at(step: Step, x: Int, y: Int) -> Int {
  if 0 <= x < step.layers.width and 0 <= y < step.layers.height { step.layers.at(x, y) } else { 0 }
}

fn landing_place(step: Step, x: Int, y: Int) -> Point {
  if step.toward.is_sideways {
    Point { x: 2 * step.line - 1 - x, y }
  } else {
    Point { x, y: 2 * step.line - 1 - y }
  }
}

// The top left and bottom right places that have paper after a step.
fn Paper.bounds_after(self, step: Step) -> (Point, Point) {
  require 0 <= step.line <= max_squares, @piles.width <= max_squares, @piles.height <= max_squares
  claim is_near(result.0, result.1)
  claim every y in 0..@piles.height {
    every x in 0..@piles.width { @ends_within(step, x, y, result.0, result.1) }
  }

  var first = Point { x: Int.max_value(), y: Int.max_value() }
  var last = Point { x: Int.min_value(), y: Int.min_value() }
  for y in 0..@piles.height {
    for x in 0..@piles.width {
      count = layers_at(step, x, y)
      if count < @pile(x, y).size { stretch(edit first, edit last, Point { x, y }) }
      if count > 0 { stretch(edit first, edit last, landing_place(step, x, y)) }
    }
  }

  (first, last)
}

fn stretch(edit first: Point, edit last: Point, place: Point) {
  first = Point { x: min(first.x, place.x), y: min(first.y, place.y) }
  last = Point { x: max(last.x, place.x), y: max(last.y, place.y) }
}

// What stays at a place, and what lands there from the other side of the crease.
fn Paper.pile_after(self, step: Step, x: Int, y: Int) -> List<Leaf> {
  require @can_lift(step, x, y),
    @can_lift(step, landing_place(step, x, y).x, landing_place(step, x, y).y)
  claim @is_pile_after(result, step, x, y)

  from = landing_place(step, x, y)
  (own, leaving) = (@pile(x, y), layers_at(step, x, y))
  (other, landing) = (@pile(from.x, from.y), layers_at(step, from.x, from.y))
  is_sideways = step.toward.is_sideways
  match step.swing {
    :forward => own[..own.size - leaving] + flipped(other[other.size - landing..], is_sideways)
    :backward => flipped(other[..landing], is_sideways) + own[leaving..]
  }
}

// From left to right.
pub fn Paper.turned_over(self) -> Paper {
  Paper { sheet: copy @sheet, piles: @piles.mirrored().map(pile => flipped(pile, true)) }
}

pub fn Paper.turned(self, turns: Turns) -> Paper {
  Paper { sheet: copy @sheet, piles: @piles.turned(turns).map(pile => rotated(pile, turns)) }
}

// Returns what a person sees on each pile, if the sheet is printed with these pages.
pub fn Paper.surface(self, pages: Pages) -> Grid<Fragment?> {
  @piles.map(pile => pile.last().map(leaf => leaf.seen(pages, pages.front.width / @sheet.columns)))
}

// Returns the picture that's showing, or none if there's a gap in the packet.
pub fn Paper.seen(self, pages: Pages) -> Grid<Fragment>? {
  surface = @surface(pages)
  if surface.cells.any(fragment => fragment is none) { return none }
  surface.map(fragment => fragment else panic("there's no gap"))
}

// The number of separate patches that the faces on show make on the flat sheet.
pub fn Paper.patch_count(self) -> Size {
  var patches = List<List<Face>>()
  for face in @piles.cells.filter_map(pile => pile.last().map(leaf => leaf.face())) {
    met = patches.filter(patch => patch.any(other => @are_side_by_side(face, other)))
    patches.retain(patch => not met.has(patch))
    patches.push(met.flatten() + [face])
  }

  patches.size
}

fn Paper.are_side_by_side(self, a: Face, b: Face) -> Bool {
  across = a.square % @sheet.columns - b.square % @sheet.columns
  down = a.square / @sheet.columns - b.square / @sheet.columns
  a.side == b.side and across.abs() + down.abs() == 1
}

// The ways on the flat sheet that lead to the right of the pile, and down it.
fn Leaf.axes(self) -> (Point, Point) {
  (origin, right, below) = (@corners.at(0, 0), @corners.at(1, 0), @corners.at(0, 1))
  (
    Point { x: right.x - origin.x, y: right.y - origin.y },
    Point { x: below.x - origin.x, y: below.y - origin.y },
  )
}

// The face that looks toward the viewer.
fn Leaf.face(self) -> Face {
  (across, down) = @axes()
  Face { square: @square, side: if across.x * down.y > across.y * down.x { :front } else { :back } }
}

fn Leaf.seen(self, pages: Pages, resolution: Size) -> Fragment {
  (origin, (across, down)) = (@corners.at(0, 0), @axes())
  shows_front = @face().side is :front
  Grid.filled_by(resolution, resolution, (x, y) => {
    // Follow the middle of the pixel back to the flat sheet, in half pixels.
    sheet_x = (2 * resolution * origin.x + (2 * x + 1) * across.x + (2 * y + 1) * down.x) / 2
    sheet_y = (2 * resolution * origin.y + (2 * x + 1) * across.y + (2 * y + 1) * down.y) / 2
    if shows_front { return pages.front.at(sheet_x, sheet_y) }
    pages.back.at(pages.back.width - 1 - sheet_x, sheet_y)
  })
}

// Two joined squares share two points of the sheet, and have to agree on where both of them are.
pub fn Paper.is_torn(self) -> Bool {
  claim every folding: Folding {
    if @lies_as(folding.lies) { result == not is_untorn(@sheet, folding.lies) }
  }

  for square in 0..@sheet.size() {
    invariant every folding: Folding {
      if @lies_as(folding.lies) {
        every k in 0..square { holds_on(@sheet, folding.lies, k) }
      }
    }

    if @is_loose(square) { return true }
  }

  false
}

// Whether a square has come away from the one on its right, or from the one below it.
fn Paper.is_loose(self, square: Square) -> Bool {
  claim every folding: Folding {
    if @lies_as(folding.lies) and square < @sheet.size() {
      result == not holds_on(@sheet, folding.lies, square)
    }
  }

  (x, y) = (square % @sheet.columns, square / @sheet.columns)
  (right, below, far) = (Point { x: x + 1, y }, Point { x, y: y + 1 }, Point { x: x + 1, y: y + 1 })
  (has(@sheet.hinges.east, square) and not @agree_on(square, square + 1, right, far))
    or (has(@sheet.hinges.south, square)
      and not @agree_on(square, square + @sheet.columns, below, far))
}

fn Paper.agree_on(self, a: Square, b: Square, first: Point, second: Point) -> Bool {
  @place_of(a, first) == @place_of(b, first) and @place_of(a, second) == @place_of(b, second)
}

// Where on the table a square has put one of its points.
fn Paper.place_of(self, square: Square, point: Point) -> Point? {
  claim every folding: Folding {
    if @lies_as(folding.lies) and square < @sheet.size() {
      is_place_of(result, @sheet, square, folding.lies[square], point)
    }
  }

  for y in 0..@piles.height {
    for x in 0..@piles.width {
      invariant every column in 0..x { lacks(@pile(column, y), square) }

      leaf = @pile(x, y).first_where(each => each.square == square) else continue
      proof leaf_lies_there(self, x, y, leaf)
      corner = leaf.corner_with(point)
      place = corner.map(offset => Point { x: x + offset.x, y: y + offset.y })
      prove every folding: Folding {
        if @lies_as(folding.lies) {
          is_place_of(place, @sheet, square, folding.lies[square], point)
        }
      } by {
        spec lie = folding.lies[square]
        spec (right, down) = (point.x - square % @sheet.columns, point.y - square / @sheet.columns)
        unfold has_corners_of(leaf, @sheet, lie)
        prove if 0 <= right < 2 and 0 <= down < 2 {
          leaf.corners.at(
            if lie.mirrors_x { 1 - right } else { right },
            if lie.mirrors_y { 1 - down } else { down },
          ) == point
        }
      }

      return place
    }
  }

  prove every folding: Folding {
    if @lies_as(folding.lies) and square < @sheet.size() { false }
  } by {
    spec lie = folding.lies[square]
    prove if @lies_as(folding.lies) and square < @sheet.size() {
      is_pile_of(@pile(lie.x, lie.y), lie.x, lie.y, @sheet, folding.lies)
        and lacks(@pile(lie.x, lie.y), square)
    }
  }

  none
}

fn Leaf.corner_with(self, point: Point) -> Point? {
  claim if result is some(corner) {
    0 <= corner.x < 2 and 0 <= corner.y < 2 and @corners.at(corner.x, corner.y) == point
  } else {
    every down in 0..2 {
      every right in 0..2 { @corners.at(right, down) != point }
    }
  }

  at = try @corners.cells.find(point)
  Point { x: at % 2, y: at / 2 }
}

// Turns a pile over, from left to right if `is_sideways`, and otherwise from top to bottom.
fn flipped(pile: [Leaf], is_sideways: Bool) -> List<Leaf> {
  claim result.size == pile.size
  claim every i in 0..pile.size {
    is_mirror_image(result[i], pile[pile.size - 1 - i], is_sideways)
  }

  pile.reversed().map(leaf => leaf.mirrored(is_sideways))
}

fn Leaf.mirrored(self, is_sideways: Bool) -> Leaf {
  claim is_mirror_image(result, self, is_sideways)

  corners = Grid.filled_by(2, 2, (right, down) => {
    if is_sideways { @corners.at(1 - right, down) } else { @corners.at(right, 1 - down) }
  })

  Leaf { square: @square, corners }
}

fn rotated(pile: [Leaf], turns: Turns) -> List<Leaf> {
  pile.map(leaf => Leaf { ..leaf, corners: leaf.corners.turned(turns) })
}
