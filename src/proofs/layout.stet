// Why adding up the hinges on the way to square 0 gives a square's location and facing.
part of contacts

spec fn hangs(sheet: Sheet, square: Int, parent: Int, step_x: u8, step_y: u8) -> Bool {
  (sheet.joins(parent, square, true) and step_x == 1 and step_y == 0)
    or (sheet.joins(square, parent, true) and step_x == 255 and step_y == 0)
    or (sheet.joins(parent, square, false) and step_x == 0 and step_y == 1)
    or (sheet.joins(square, parent, false) and step_x == 0 and step_y == 255)
}

spec fn are_hung(sheet: Sheet, squares: Squares, parents: Row, steps_x: Row, steps_y: Row) -> Bool {
  has_bit(squares, 0) and every k in 0..max_squares {
    if k > 0 and has_bit(squares, k) {
      hangs(sheet, k, parents[k], steps_x[k], steps_y[k])
    } else {
      parents[k] == 0 and steps_x[k] == 0 and steps_y[k] == 0
    }
  }
}

spec fn is_doubled(higher: Row, lower: Row) -> Bool {
  every k in 0..max_squares { higher[k] == lower[lower[k] % 64] }
}

spec fn are_doubled(ancestors: [Row]) -> Bool {
  every round in 1..ancestors.size { is_doubled(ancestors[round], ancestors[round - 1]) }
}

spec fn Tree.spans(self, sheet: Sheet) -> Bool {
  opaque
  top = @ancestors[@ancestors.size - 1]
  are_hung(sheet, sheet.squares(), @ancestors[0], @steps_x, @steps_y)
    and are_doubled(@ancestors)
    and every k in 0..max_squares { top[top[k] % 64] == 0 }
}

// The square that's 2^rounds steps up.
spec fn Tree.above(self, square: Square, rounds: Int) -> Square {
  if 0 <= rounds < @ancestors.size { @ancestors[rounds][square] % 64 } else { 0 }
}

proof fn strides_double(sheet: Sheet, tree: Tree, square: Square, rounds: Int) {
  require tree.spans(sheet), 0 < rounds <= tree.ancestors.size
  claim tree.above(square, rounds) == tree.above(tree.above(square, rounds - 1), rounds - 1)
}

// Whether an odd number of the 2^rounds hinges above a square are folded along one axis.
spec fn Tree.is_flipped(
  self,
  is_sideways: Bool,
  folded: Squares,
  rounds: Int,
  square: Square,
) -> Bool {
  decreases rounds

  if rounds <= 0 {
    return has_bit(folded, square)
      and (if is_sideways { @steps_x } else { @steps_y })[square] % 2 == 1
  }

  @is_flipped(is_sideways, folded, rounds - 1, square)
    != @is_flipped(is_sideways, folded, rounds - 1, @above(square, rounds - 1))
}

spec fn Tree.are_mirrored(self, squares: Squares, is_sideways: Bool, folded: Squares) -> Bool {
  every k in 0..max_squares {
    has_bit(squares, k) == @is_flipped(is_sideways, folded, @ancestors.size, k)
  }
}

spec fn are_flat_steps(moves: Row, steps: Row, folded: Squares, mirrored: Squares) -> Bool {
  every k in 0..max_squares {
    moves[k]
      == if has_bit(folded, k) {
        0
      } else if has_bit(mirrored, k) {
        0 -% steps[k]
      } else {
        steps[k]
      }
  }
}

spec fn Tree.path_sum(self, steps: Row, rounds: Int, square: Square) -> u8 {
  decreases rounds

  if rounds <= 0 { return steps[square] }
  @path_sum(steps, rounds - 1, square) +% @path_sum(steps, rounds - 1, @above(square, rounds - 1))
}

spec fn Tree.are_sums(self, sums: Row, steps: Row, rounds: Int) -> Bool {
  every k in 0..max_squares { sums[k] == @path_sum(steps, rounds, k) }
}

spec fn is_shifted(places: Row, span: Int, offsets: Row) -> Bool {
  every k in 0..max_squares {
    places[k] < span and places[k] - places[0] == Int(offsets[k] +% 64) - Int(offsets[0] +% 64)
  }
}

// The rest of a row is treated as square 0 is.
spec fn lie_of(lies: [Lie], square: Square) -> Lie {
  require lies.size > 0

  if square < lies.size { lies[square] } else { lies[0] }
}

spec fn Tree.is_folded_as(self, folded: Squares, lies: [Lie]) -> Bool {
  0 < lies.size <= max_squares and every k in 0..lies.size {
    has_bit(folded, k) == lies[k].shares_pile(lie_of(lies, @above(k, 0)))
  }
}

// One hinge's part in a square's facing and in its location.
proof fn step_is_right(
  sheet: Sheet,
  tree: Tree,
  lies: [Lie],
  folded: Squares,
  is_sideways: Bool,
  square: Square,
) {
  require tree.spans(sheet),
    lies.size == sheet.size(),
    is_untorn(sheet, lies),
    tree.is_folded_as(folded, lies)

  spec own = lie_of(lies, square)
  spec parent = lie_of(lies, tree.above(square, 0))
  spec step = (if is_sideways { tree.steps_x } else { tree.steps_y })[square]
  claim tree.is_flipped(is_sideways, folded, 0, square)
    == (own.is_mirrored(is_sideways) != parent.is_mirrored(is_sideways))
  claim step == 0 or step == 1 or step == 255
  claim own.along(is_sideways) - parent.along(is_sideways)
    == if has_bit(folded, square) or step == 0 {
      0
    } else if own.is_mirrored(is_sideways) == (step == 1) {
      -1
    } else {
      1
    }

  if 0 < square < lies.size { prove tree.ancestors[0][square] < lies.size }
}

proof fn flips_add_up(
  sheet: Sheet,
  tree: Tree,
  lies: [Lie],
  folded: Squares,
  is_sideways: Bool,
  rounds: Int,
  square: Square,
) {
  require tree.spans(sheet),
    lies.size == sheet.size(),
    is_untorn(sheet, lies),
    tree.is_folded_as(folded, lies)
  require 0 <= rounds <= tree.ancestors.size
  decreases rounds
  claim tree.is_flipped(is_sideways, folded, rounds, square)
    == (lie_of(lies, square).is_mirrored(is_sideways)
      != lie_of(lies, tree.above(square, rounds)).is_mirrored(is_sideways))

  if rounds == 0 {
    step_is_right(sheet, tree, lies, folded, is_sideways, square)
  } else {
    flips_add_up(sheet, tree, lies, folded, is_sideways, rounds - 1, square)
    flips_add_up(sheet, tree, lies, folded, is_sideways, rounds - 1, tree.above(square, rounds - 1))
  }
}

// The distance to a square from the one that's 2^rounds steps up is at most that, and is the sum.
spec fn Tree.is_summed(
  self,
  steps: Row,
  lies: [Lie],
  is_sideways: Bool,
  rounds: Int,
  square: Square,
) -> Bool {
  require lies.size > 0, rounds >= 0

  distance = lie_of(lies, square).along(is_sideways)
    - lie_of(lies, @above(square, rounds)).along(is_sideways)
  -(1 << rounds) <= distance <= 1 << rounds
    and @path_sum(steps, rounds, square) == if distance < 0 { distance + 256 } else { distance }
}

proof fn steps_add_up(
  sheet: Sheet,
  tree: Tree,
  steps: Row,
  lies: [Lie],
  is_sideways: Bool,
  rounds: Int,
  square: Square,
) {
  require tree.spans(sheet), lies.size > 0, 0 <= rounds <= tree.ancestors.size
  require every k in 0..max_squares { tree.is_summed(steps, lies, is_sideways, 0, k) }
  decreases rounds
  claim tree.is_summed(steps, lies, is_sideways, rounds, square)

  if rounds > 0 {
    strides_double(sheet, tree, square, rounds)
    steps_add_up(sheet, tree, steps, lies, is_sideways, rounds - 1, square)
    steps_add_up(sheet, tree, steps, lies, is_sideways, rounds - 1, tree.above(square, rounds - 1))
  }
}

// One axis of a layout. It may be moved from where the lies are.
pub spec fn is_axis_of(
  places: Row,
  span: Int,
  mirrored: Squares,
  lies: [Lie],
  is_sideways: Bool,
) -> Bool {
  lies.size <= max_squares and every k, lie in lies {
    places[k] < span
      and places[k] - places[0] == lie.along(is_sideways) - lies[0].along(is_sideways)
      and has_bit(mirrored, k) == lie.is_mirrored(is_sideways)
  }
}

proof fn axis_is_right(
  sheet: Sheet,
  tree: Tree,
  lies: [Lie],
  folded: Squares,
  is_sideways: Bool,
  mirrored: Squares,
  steps: Row,
  offsets: Row,
  places: Row,
  span: Int,
) {
  require tree.spans(sheet),
    lies.size == sheet.size(),
    is_untorn(sheet, lies),
    tree.is_folded_as(folded, lies)
  require not lies[0].is_mirrored(is_sideways), tree.are_mirrored(mirrored, is_sideways, folded)
  require are_flat_steps(
    steps,
    if is_sideways { tree.steps_x } else { tree.steps_y },
    folded,
    mirrored,
  )
  require tree.are_sums(offsets, steps, tree.ancestors.size), is_shifted(places, span, offsets)
  claim is_axis_of(places, span, mirrored, lies, is_sideways)

  prove every k in 0..max_squares {
    has_bit(mirrored, k) == lie_of(lies, k).is_mirrored(is_sideways)
  } by {
    flips_add_up(sheet, tree, lies, folded, is_sideways, tree.ancestors.size, k)
  }

  prove every k in 0..max_squares { tree.is_summed(steps, lies, is_sideways, 0, k) } by {
    step_is_right(sheet, tree, lies, folded, is_sideways, k)
  }

  prove every k in 0..max_squares {
    Int(offsets[k] +% 64) == 64 + lie_of(lies, k).along(is_sideways) - lies[0].along(is_sideways)
  } by {
    steps_add_up(sheet, tree, steps, lies, is_sideways, tree.ancestors.size, k)
    prove 1 << tree.ancestors.size <= 64
  }
}

pub spec fn Codec.lays_out(self, layout: Layout, dark: Row, lies: [Lie]) -> Bool {
  @are_outermost(layout.piles, dark, lies)
    and is_axis_of(layout.xs, layout.width, layout.mirrored_x, lies, true)
    and is_axis_of(layout.ys, layout.height, layout.mirrored_y, lies, false)
    and every k, lie in lies { has_bit(layout.dark_near, k) == @is_dark_near(k, lie) }
}

// The layout has the locations and facings of any untorn sheet that has these contacts, if that's
// held with square 0 front up and upright.
pub spec fn Codec.is_layout_of(self, layout: Layout, dark: Row) -> Bool {
  opaque
  every folding: Folding {
    if @describes(dark, true, folding.lies)
        and is_untorn(@sheet, folding.lies)
        and not folding.lies[0].mirrors_x
        and not folding.lies[0].mirrors_y {
      @lays_out(layout, dark, folding.lies)
    }
  }
}

proof fn layout_is_right(
  codec: Codec,
  dark: Row,
  layout: Layout,
  folded: Squares,
  steps: (Row, Row),
  offsets: (Row, Row),
) {
  spec tree = codec.tree

  require codec.are_ends(layout.piles, dark)
  require every k in 0..max_squares {
    has_bit(folded, k) == (layout.piles[k] == layout.piles[tree.above(k, 0)])
  }

  require tree.are_mirrored(layout.mirrored_x, true, folded),
    tree.are_mirrored(layout.mirrored_y, false, folded)
  require are_flat_steps(steps.0, tree.steps_x, folded, layout.mirrored_x),
    are_flat_steps(steps.1, tree.steps_y, folded, layout.mirrored_y)
  require tree.are_sums(offsets.0, steps.0, tree.ancestors.size),
    tree.are_sums(offsets.1, steps.1, tree.ancestors.size)
  require is_shifted(layout.xs, layout.width, offsets.0),
    is_shifted(layout.ys, layout.height, offsets.1)
  require layout.dark_near == codec.dark_fronts ^ layout.mirrored_x ^ layout.mirrored_y

  claim codec.is_layout_of(layout, dark)

  prove every k in 0..max_squares { tree.above(k, 0) < codec.size }

  prove every folding: Folding {
    if codec.describes(dark, true, folding.lies)
        and is_untorn(codec.sheet, folding.lies)
        and not folding.lies[0].mirrors_x
        and not folding.lies[0].mirrors_y {
      codec.lays_out(layout, dark, folding.lies)
    }
  } by {
    spec lies = folding.lies
    ends_are_outermost(codec, layout.piles, dark, true, lies)
    pile_has_one_end(codec, dark, true, lies)
    axis_is_right(
      codec.sheet, tree, lies, folded, true, layout.mirrored_x, steps.0, offsets.0, layout.xs,
      layout.width,
    )
    axis_is_right(
      codec.sheet, tree, lies, folded, false, layout.mirrored_y, steps.1, offsets.1, layout.ys,
      layout.height,
    )
  }
}
