// Why the paper model's piles follow a permitted fold.
part of paper

spec fn has_corners_of(leaf: Leaf, sheet: Sheet, lie: Lie) -> Bool {
  opaque
  every down in 0..2 {
    every right in 0..2 {
      leaf.corners.at(right, down).x
          == leaf.square % sheet.columns + (if lie.mirrors_x { 1 - right } else { right })
        and leaf.corners.at(right, down).y
          == leaf.square / sheet.columns + if lie.mirrors_y { 1 - down } else { down }
    }
  }
}

// The pile has just the squares that lie at a place, from the lowest up.
spec fn is_pile_of(pile: [Leaf], x: Int, y: Int, sheet: Sheet, lies: [Lie]) -> Bool {
  (every leaf in pile {
    leaf.square < lies.size
      and lies[leaf.square].x == x
      and lies[leaf.square].y == y
      and has_corners_of(leaf, sheet, lies[leaf.square])
  })
    and (every i, low in pile {
      every j, high in pile {
        if i < j { lies[low.square].height < lies[high.square].height }
      }
    })
    and every k, lie in lies {
      if lie.x == x and lie.y == y { not lacks(pile, k) }
    }
}

spec fn lacks(pile: [Leaf], square: Int) -> Bool {
  every leaf in pile { leaf.square != square }
}

spec fn is_flat_pile(pile: [Leaf], sheet: Sheet, x: Int, y: Int) -> Bool {
  pile.size == 1 and pile[0].square == y * sheet.columns + x and every down in 0..2 {
    every right in 0..2 {
      pile[0].corners.at(right, down).x == x + right
        and pile[0].corners.at(right, down).y == y + down
    }
  }
}

proof fn flat_paper_is_real(paper: Paper) {
  spec sheet = paper.sheet

  require paper.piles.width == sheet.columns, paper.piles.height == sheet.rows
  require every y in 0..sheet.rows {
    every x in 0..sheet.columns { is_flat_pile(paper.pile(x, y), sheet, x, y) }
  }

  claim paper.is_real()

  spec lies = rules.flat(sheet)
  rules.flat_sheet_keeps_rules(sheet)
  prove every lie in lies { 0 <= lie.x < sheet.columns and 0 <= lie.y < sheet.rows }
}

// A square still meets the one on its right and the one below it, if it's joined to them.
spec fn holds_on(sheet: Sheet, lies: [Lie], square: Int) -> Bool {
  require lies.size == sheet.size()

  (if sheet.joins(square, square + 1, true) { lies[square].meets(lies[square + 1], true) })
    and (if sheet.joins(square, square + sheet.columns, false) {
      lies[square].meets(lies[square + sheet.columns], false)
    })
}

spec fn is_place_of(place: Point?, sheet: Sheet, square: Square, lie: Lie, point: Point) -> Bool {
  (right, down) = (point.x - square % sheet.columns, point.y - square / sheet.columns)
  if 0 <= right < 2 and 0 <= down < 2 {
    place is some(found)
      and found.x == (if right == 0 { lie.start(true) } else { lie.end(true) })
      and found.y == if down == 0 { lie.start(false) } else { lie.end(false) }
  }
}

proof fn leaf_lies_there(paper: Paper, x: Int, y: Int, leaf: Leaf) {
  require 0 <= x < paper.piles.width, 0 <= y < paper.piles.height, paper.pile(x, y).has(leaf)
  claim every folding: Folding {
    if paper.lies_as(folding.lies) {
      leaf.square < folding.lies.size
        and folding.lies[leaf.square].x == x
        and folding.lies[leaf.square].y == y
        and has_corners_of(leaf, paper.sheet, folding.lies[leaf.square])
    }
  }
}

spec fn Paper.is_flap(self, step: Step) -> Bool {
  step.layers.width == @piles.width
    and step.layers.height == @piles.height
    and 0 <= step.line <= (if step.toward.is_sideways { @piles.width } else { @piles.height })
    and every y in 0..@piles.height {
      every x in 0..@piles.width { @can_lift(step, x, y) }
    }
}

spec fn is_between(x: Int, y: Int, first: Point, last: Point) -> Bool {
  first.x <= x <= last.x and first.y <= y <= last.y
}

spec fn across_x(step: Step, x: Int) -> Int {
  if step.toward.is_sideways { 2 * step.line - 1 - x } else { x }
}

spec fn across_y(step: Step, y: Int) -> Int {
  if step.toward.is_sideways { y } else { 2 * step.line - 1 - y }
}

spec fn Paper.ends_within(self, step: Step, x: Int, y: Int, first: Point, last: Point) -> Bool {
  (if layers_at(step, x, y) < @pile(x, y).size { is_between(x, y, first, last) })
    and (if layers_at(step, x, y) > 0 {
      is_between(across_x(step, x), across_y(step, y), first, last)
    })
}

spec fn is_near(first: Point, last: Point) -> Bool {
  min(first.x, first.y) >= -max_squares and max(last.x, last.y) < 2 * max_squares
}

proof fn some_paper_is_left(paper: Paper, step: Step, first: Point, last: Point) {
  require paper.is_real()
  require every y in 0..paper.piles.height {
    every x in 0..paper.piles.width { paper.ends_within(step, x, y, first, last) }
  }

  claim first.x <= last.x and first.y <= last.y

  prove every folding: Folding {
    if paper.lies_as(folding.lies) { first.x <= last.x and first.y <= last.y }
  } by {
    spec (x, y) = (folding.lies[0].x, folding.lies[0].y)
    prove is_pile_of(paper.pile(x, y), x, y, paper.sheet, folding.lies)
    prove paper.pile(x, y).size > 0 and paper.ends_within(step, x, y, first, last)
  }
}

spec fn is_mirror_image(image: Leaf, leaf: Leaf, is_sideways: Bool) -> Bool {
  image.square == leaf.square and every down in 0..2 {
    every right in 0..2 {
      image.corners.at(right, down)
        == if is_sideways {
          leaf.corners.at(1 - right, down)
        } else {
          leaf.corners.at(right, 1 - down)
        }
    }
  }
}

// `after` has what's left of `own`, with the outer layers of `other` turned over on the outside.
spec fn is_joined(
  after: [Leaf],
  own: [Leaf],
  leaving: Int,
  other: [Leaf],
  landing: Int,
  step: Step,
) -> Bool {
  kept = own.size - leaving
  0 <= leaving <= own.size
    and 0 <= landing <= other.size
    and after.size == kept + landing
    and every i, leaf in after {
      if step.swing is :forward {
        if i < kept {
          leaf == own[i]
        } else {
          is_mirror_image(leaf, other[other.size - 1 - (i - kept)], step.toward.is_sideways)
        }
      } else {
        if i >= landing {
          leaf == own[i - landing + leaving]
        } else {
          is_mirror_image(leaf, other[landing - 1 - i], step.toward.is_sideways)
        }
      }
    }
}

spec fn Paper.is_pile_after(self, after: [Leaf], step: Step, x: Int, y: Int) -> Bool {
  (from_x, from_y) = (across_x(step, x), across_y(step, y))
  Int.min_value() <= min(from_x, from_y)
    and max(from_x, from_y) <= Int.max_value()
    and is_joined(
      after,
      @pile(x, y),
      layers_at(step, x, y),
      @pile(from_x, from_y),
      layers_at(step, from_x, from_y),
      step,
    )
}

spec fn is_lifted(step: Step, pile: [Leaf], count: Int, layer: Int) -> Bool {
  if step.swing is :forward { layer >= pile.size - count } else { layer < count }
}

spec fn moves_just(turn: Turn, step: Step, pile: [Leaf], count: Int) -> Bool {
  every layer, leaf in pile {
    turn.moves(leaf.square) == is_lifted(step, pile, count, layer)
  }
}

// The turn has the step's crease and swing, and its flap is just the layers that the step takes.
spec fn Paper.lifts(self, step: Step, turn: Turn) -> Bool {
  turn.is_sideways == step.toward.is_sideways
    and turn.line == step.line
    and turn.is_forward == (step.swing is :forward)
    and every y in 0..@piles.height {
      every x in 0..@piles.width { moves_just(turn, step, @pile(x, y), layers_at(step, x, y)) }
    }
}

spec fn Paper.is_step(self, step: Step, lies: [Lie], turn: Turn) -> Bool {
  keeps_rules(@sheet, lies) and @lies_as(lies) and @lifts(step, turn)
}

// A hinge that isn't on the crease joins the step's flap to the rest.
spec fn Paper.would_tear(self, step: Step) -> Bool {
  opaque
  any folding: Folding {
    any turn: Turn {
      @is_step(step, folding.lies, turn) and not turn.tears_nothing(@sheet, folding.lies)
    }
  }
}

// The step is a permitted fold, and `after` is what that leaves, once it's slid into the corner.
spec fn Paper.folds_into(self, step: Step, after: Paper) -> Bool {
  opaque
  any folding: Folding {
    any turn: Turn {
      any slide: Hold { @is_fold(step, after, folding.lies, turn, slide) }
    }
  }
}

spec fn Paper.is_fold(
  self,
  step: Step,
  after: Paper,
  lies: [Lie],
  turn: Turn,
  slide: Hold,
) -> Bool {
  @is_step(step, lies, turn)
    and turn.is_permitted(@sheet, lies)
    and not slide.flips_x
    and not slide.flips_y
    and after.sheet == @sheet
    and after.lies_as(slide.applied(turn.applied(lies)))
}

spec fn Paper.takes(self, step: Step, lie: Lie, square: Int) -> Bool {
  0 <= lie.x < @piles.width
    and 0 <= lie.y < @piles.height
    and any layer, leaf in @pile(lie.x, lie.y) {
      leaf.square == square
        and is_lifted(step, @pile(lie.x, lie.y), layers_at(step, lie.x, lie.y), layer)
    }
}

// Those of the first `count` squares that a step takes.
spec fn Paper.taken(self, step: Step, lies: [Lie], count: Int) -> Squares {
  require 0 <= count <= lies.size <= max_squares
  claim every k in 0..max_squares {
    has_bit(result, k) == (k < count and @takes(step, lies[k], k))
  }

  if count == 0 { return 0 }
  earlier = @taken(step, lies, count - 1)
  if @takes(step, lies[count - 1], count - 1) { earlier | only(count - 1) } else { earlier }
}

proof fn step_is_a_turn(paper: Paper, step: Step, lies: [Lie], turn: Turn) {
  require paper.lies_as(lies), lies.size <= max_squares
  require turn.flap == paper.taken(step, lies, lies.size)
  claim every y in 0..paper.piles.height {
    every x in 0..paper.piles.width {
      moves_just(turn, step, paper.pile(x, y), layers_at(step, x, y))
    }
  } by {
    prove is_pile_of(paper.pile(x, y), x, y, paper.sheet, lies)
  }
}

// What's known of each pile holds outside the packet too.
proof fn pile_is_known(paper: Paper, step: Step, lies: [Lie], turn: Turn, x: Int, y: Int) {
  require paper.lies_as(lies), paper.lifts(step, turn), paper.is_flap(step)
  require Int.min_value() <= min(x, y), max(x, y) <= Int.max_value()
  claim is_pile_of(paper.pile(x, y), x, y, paper.sheet, lies)
  claim moves_just(turn, step, paper.pile(x, y), layers_at(step, x, y))
  claim paper.can_lift(step, x, y)
}

proof fn flap_is_outermost(paper: Paper, step: Step, lies: [Lie], turn: Turn) {
  require paper.lies_as(lies), paper.lifts(step, turn), paper.is_flap(step)
  claim turn.is_on_one_side(lies) and turn.is_free(lies)

  prove every k, lie in lies {
    if turn.moves(k) {
      (lie.along(turn.is_sideways) < turn.line) == step.toward.is_increasing
    }
  } by {
    pile_is_known(paper, step, lies, turn, lie.x, lie.y)
  }

  prove every a, first in lies {
    every b, second in lies {
      if turn.moves(a) and second.is_over(first, turn.is_forward) { turn.moves(b) }
    }
  } by {
    pile_is_known(paper, step, lies, turn, first.x, first.y)
  }
}

proof fn corners_follow(
  sheet: Sheet,
  leaf: Leaf,
  lie: Lie,
  after: Leaf,
  lie_after: Lie,
  is_moved: Bool,
  is_sideways: Bool,
) {
  require has_corners_of(leaf, sheet, lie)
  require if is_moved { is_mirror_image(after, leaf, is_sideways) } else { after == leaf }
  require lie_after.mirrors_x == (lie.mirrors_x != (is_moved and is_sideways))
  require lie_after.mirrors_y == (lie.mirrors_y != (is_moved and not is_sideways))
  claim has_corners_of(after, sheet, lie_after)
}

proof fn pile_is_folded(
  sheet: Sheet,
  lies: [Lie],
  step: Step,
  turn: Turn,
  x: Int,
  y: Int,
  after: [Leaf],
  own: [Leaf],
  leaving: Int,
  other: [Leaf],
  landing: Int,
) {
  require turn.is_sideways == step.toward.is_sideways,
    turn.line == step.line,
    turn.is_forward == (step.swing is :forward)
  require is_joined(after, own, leaving, other, landing, step)
  require is_pile_of(own, x, y, sheet, lies), moves_just(turn, step, own, leaving)
  require is_pile_of(other, across_x(step, x), across_y(step, y), sheet, lies),
    moves_just(turn, step, other, landing)
  claim is_pile_of(after, x, y, sheet, turn.applied(lies))

  spec moved = turn.applied(lies)
  spec kept = own.size - leaving
  prove every i, leaf in after {
    leaf.square < lies.size
      and moved[leaf.square].x == x
      and moved[leaf.square].y == y
      and has_corners_of(leaf, sheet, moved[leaf.square])
  } by {
    spec is_moved = is_lifted(step, after, landing, i)
    spec source = if turn.is_forward {
      if is_moved { other[other.size - 1 - (i - kept)] } else { own[i] }
    } else {
      if is_moved { other[landing - 1 - i] } else { own[i - landing + leaving] }
    }

    corners_follow(
      sheet,
      source,
      lies[leaf.square],
      leaf,
      moved[leaf.square],
      is_moved,
      turn.is_sideways,
    )
  }

  prove every k, lie in moved {
    if lie.x == x and lie.y == y { not lacks(after, k) }
  } by {
    prove not lacks(if turn.moves(k) { other } else { own }, k)
  }
}

proof fn pile_is_slid(sheet: Sheet, pile: [Leaf], x: Int, y: Int, lies: [Lie], slide: Hold) {
  require is_pile_of(pile, x, y, sheet, lies), not slide.flips_x, not slide.flips_y
  claim is_pile_of(pile, x + slide.right, y + slide.down, sheet, slide.applied(lies))
}

// `after` has all the piles that a step leaves, which are from `first` to `last`.
spec fn Paper.is_moved_to(self, step: Step, after: Paper, first: Point, last: Point) -> Bool {
  after.sheet == @sheet
    and after.piles.width == last.x - first.x + 1
    and after.piles.height == last.y - first.y + 1
    and (every y in 0..@piles.height {
      every x in 0..@piles.width { @ends_within(step, x, y, first, last) }
    })
    and every y in 0..after.piles.height {
      every x in 0..after.piles.width {
        @is_pile_after(after.pile(x, y), step, first.x + x, first.y + y)
      }
    }
}

proof fn paper_is_folded(
  paper: Paper,
  step: Step,
  after: Paper,
  first: Point,
  last: Point,
  lies: [Lie],
  turn: Turn,
) {
  require paper.lies_as(lies),
    paper.lifts(step, turn),
    paper.is_flap(step),
    paper.is_moved_to(step, after, first, last)

  spec slide = Hold { right: -first.x, down: -first.y }
  claim after.lies_as(slide.applied(turn.applied(lies)))

  spec moved = turn.applied(lies)
  prove every k, lie in lies { is_between(moved[k].x, moved[k].y, first, last) } by {
    pile_is_known(paper, step, lies, turn, lie.x, lie.y)
    prove paper.ends_within(step, lie.x, lie.y, first, last)
  }

  prove every y in 0..after.piles.height {
    every x in 0..after.piles.width {
      is_pile_of(after.pile(x, y), x, y, paper.sheet, slide.applied(moved))
    }
  } by {
    spec (to_x, to_y) = (first.x + x, first.y + y)
    spec (from_x, from_y) = (across_x(step, to_x), across_y(step, to_y))
    prove paper.is_pile_after(after.pile(x, y), step, to_x, to_y)
    pile_is_known(paper, step, lies, turn, to_x, to_y)
    pile_is_known(paper, step, lies, turn, from_x, from_y)
    pile_is_folded(
      paper.sheet,
      lies,
      step,
      turn,
      to_x,
      to_y,
      after.pile(x, y),
      paper.pile(to_x, to_y),
      layers_at(step, to_x, to_y),
      paper.pile(from_x, from_y),
      layers_at(step, from_x, from_y),
    )
    pile_is_slid(paper.sheet, after.pile(x, y), to_x, to_y, moved, slide)
  }
}

proof fn tearing_shows(sheet: Sheet, lies: [Lie], turn: Turn, slide: Hold) {
  require lies.size == sheet.size(), is_untorn(sheet, lies), not slide.flips_x, not slide.flips_y
  claim if is_untorn(sheet, slide.applied(turn.applied(lies))) { turn.tears_nothing(sheet, lies) }
}

proof fn step_is_followed(
  paper: Paper,
  step: Step,
  after: Paper,
  first: Point,
  last: Point,
  is_torn: Bool,
) {
  require paper.is_real(), paper.is_flap(step), paper.is_moved_to(step, after, first, last)
  require every folding: Folding {
    if after.lies_as(folding.lies) { is_torn == not is_untorn(after.sheet, folding.lies) }
  }

  spec goal = if is_torn {
    paper.would_tear(step)
  } else {
    paper.folds_into(step, after) and after.is_real()
  }

  claim goal

  prove every folding: Folding {
    if keeps_rules(paper.sheet, folding.lies) and paper.lies_as(folding.lies) { goal }
  } by {
    spec lies = folding.lies
    spec turn = Turn {
      flap: paper.taken(step, lies, lies.size),
      is_sideways: step.toward.is_sideways,
      line: step.line,
      is_forward: step.swing is :forward,
    }

    spec slide = Hold { right: -first.x, down: -first.y }
    spec ending = Folding { lies: slide.applied(turn.applied(lies)) }
    step_is_a_turn(paper, step, lies, turn)
    flap_is_outermost(paper, step, lies, turn)
    paper_is_folded(paper, step, after, first, last, lies, turn)
    tearing_shows(paper.sheet, lies, turn, slide)
    prove is_torn == not is_untorn(after.sheet, ending.lies)
    if turn.tears_nothing(paper.sheet, lies) {
      rules.permitted_folds_keep_rules(paper.sheet, lies, turn)
      rules.holds_keep_rules(paper.sheet, turn.applied(lies), slide)
    }
  }
}
