// The first three rules of NOTES.md, in the words that claims use, and why folding keeps them.
// Nothing here is ever run.
part proofs/rules

import ./sheet { Hinges, Sheet, Squares }

// Where one square lies. Of two in one pile, the higher is nearer to the viewer.
pub spec data Lie { x: Int, y: Int, height: Int, mirrors_x: Bool, mirrors_y: Bool }

// A folded sheet, with a lie for each square.
pub spec data Folding { lies: List<Lie> }

// These two go across the table if `is_sideways`, and otherwise down it.
pub spec fn Lie.along(self, is_sideways: Bool) -> Int {
  if is_sideways { @x } else { @y }
}

pub spec fn Lie.is_mirrored(self, is_sideways: Bool) -> Bool {
  if is_sideways { @mirrors_x } else { @mirrors_y }
}

// The grid line under the edge that was the square's left or top on the flat sheet.
pub spec fn Lie.start(self, is_sideways: Bool) -> Int {
  @along(is_sideways) + if @is_mirrored(is_sideways) { 1 } else { 0 }
}

// The same for its right or bottom edge.
pub spec fn Lie.end(self, is_sideways: Bool) -> Int {
  @along(is_sideways) + if @is_mirrored(is_sideways) { 0 } else { 1 }
}

pub spec fn Lie.shares_pile(self, other: Lie) -> Bool { @x == other.x and @y == other.y }

pub spec fn Lie.is_beyond(self, other: Lie, is_nearer: Bool) -> Bool {
  if is_nearer { @height > other.height } else { @height < other.height }
}

pub spec fn Lie.is_over(self, other: Lie, is_nearer: Bool) -> Bool {
  @shares_pile(other) and @is_beyond(other, is_nearer)
}

// This square's right or bottom edge is on the next one's left or top edge, the same way round.
pub spec fn Lie.meets(self, next: Lie, is_sideways: Bool) -> Bool {
  @end(is_sideways) == next.start(is_sideways)
    and @start(not is_sideways) == next.start(not is_sideways)
    and @end(not is_sideways) == next.end(not is_sideways)
}

// Rule 1.
pub spec fn is_untorn(sheet: Sheet, lies: [Lie]) -> Bool {
  every a, first in lies {
    every b, second in lies {
      every is_sideways: Bool {
        if sheet.joins(a, b, is_sideways) { first.meets(second, is_sideways) }
      }
    }
  }
}

// Seen end on, the squares that have an edge on a line stand around it like spokes. Their order
// goes up the pile that's before the line, and then down the one that's after it.
pub spec fn comes_first(a: Lie, b: Lie, is_sideways: Bool, line: Int) -> Bool {
  if a.along(is_sideways) != b.along(is_sideways) { return a.along(is_sideways) < line }
  b.is_beyond(a, a.along(is_sideways) < line)
}

// The hinge from a to b passes through that from c to d if both are in one place, and just one of c
// and d is between a and b.
pub spec fn hinges_cross(a: Lie, b: Lie, c: Lie, d: Lie, is_sideways: Bool) -> Bool {
  line = a.end(is_sideways)
  has_c_between = comes_first(a, c, is_sideways, line) != comes_first(b, c, is_sideways, line)
  has_d_between = comes_first(a, d, is_sideways, line) != comes_first(b, d, is_sideways, line)
  c.end(is_sideways) == line
    and c.along(not is_sideways) == a.along(not is_sideways)
    and has_c_between != has_d_between
}

// Rule 2.
pub spec fn is_uncrossed(sheet: Sheet, lies: [Lie]) -> Bool {
  opaque
  every is_sideways: Bool {
    every a in 0..lies.size {
      every b in 0..lies.size {
        every c in 0..lies.size {
          every d in 0..lies.size {
            if a != c and sheet.joins(a, b, is_sideways) and sheet.joins(c, d, is_sideways) {
              not hinges_cross(lies[a], lies[b], lies[c], lies[d], is_sideways)
            }
          }
        }
      }
    }
  }
}

// Rule 3. Every square lies somewhere, and no two are in the same layer of one pile.
pub spec fn has_each_once(sheet: Sheet, lies: [Lie]) -> Bool {
  lies.size == sheet.size() and every a, first in lies {
    every b, second in lies {
      if a != b and first.shares_pile(second) { first.height != second.height }
    }
  }
}

pub spec fn keeps_rules(sheet: Sheet, lies: [Lie]) -> Bool {
  has_each_once(sheet, lies) and is_untorn(sheet, lies) and is_uncrossed(sheet, lies)
}

// Half a turn of some squares around a grid line. They swing toward the viewer if `is_forward`.
pub spec data Turn { flap: Squares, is_sideways: Bool, line: Int, is_forward: Bool }

pub spec fn Turn.moves(self, square: Int) -> Bool { has_bit(@flap, square) }

pub spec fn Turn.is_on_one_side(self, lies: [Lie]) -> Bool {
  every a, first in lies {
    every b, second in lies {
      if @moves(a) and @moves(b) {
        (first.along(@is_sideways) < @line) == (second.along(@is_sideways) < @line)
      }
    }
  }
}

// Only hinges that are on the line join the flap to the rest.
pub spec fn Turn.tears_nothing(self, sheet: Sheet, lies: [Lie]) -> Bool {
  every a in 0..lies.size {
    every b in 0..lies.size {
      every is_sideways: Bool {
        if sheet.joins(a, b, is_sideways) and @moves(a) != @moves(b) {
          is_sideways == @is_sideways and lies[a].end(is_sideways) == @line
        }
      }
    }
  }
}

// Nothing that stays is in the way of the swing.
pub spec fn Turn.is_free(self, lies: [Lie]) -> Bool {
  every a, first in lies {
    every b, second in lies {
      if @moves(a) and second.is_over(first, @is_forward) { @moves(b) }
    }
  }
}

// These are the folds that NOTES.md permits.
pub spec fn Turn.is_permitted(self, sheet: Sheet, lies: [Lie]) -> Bool {
  @is_on_one_side(lies) and @tears_nothing(sheet, lies) and @is_free(lies)
}

// The mirror image of a lie in the line.
pub spec fn Turn.mirrored(self, lie: Lie) -> Lie {
  if @is_sideways {
    Lie { ..lie, x: 2 * @line - 1 - lie.x, mirrors_x: not lie.mirrors_x }
  } else {
    Lie { ..lie, y: 2 * @line - 1 - lie.y, mirrors_y: not lie.mirrors_y }
  }
}

// The flap's layers are reversed, and end up beyond all the rest.
pub spec fn Turn.applied(self, lies: [Lie]) -> [Lie] {
  opaque

  claim result.size == lies.size and every k in 0..lies.size { result[k] == @lie_after(lies, k) }

  range_list(0, lies.size).map(k => @lie_after(lies, k))
}

pub spec fn Turn.lie_after(self, lies: [Lie], square: Int) -> Lie {
  require 0 <= square < lies.size

  if not @moves(square) { return lies[square] }
  pivot = if @is_forward { clearance(lies) } else { -clearance(lies) }
  Lie { ..@mirrored(lies[square]), height: 2 * pivot - lies[square].height }
}

pub spec fn clearance(lies: [Lie]) -> Int {
  opaque

  claim result > 0 and every lie in lies { -result < lie.height < result }

  last = lies.last() else return 1
  max(clearance(lies[..lies.size - 1]), max(last.height, -last.height) + 1)
}

pub spec fn flat(sheet: Sheet) -> [Lie] {
  range_list(0, sheet.size()).map(k => Lie {
    x: k % sheet.columns,
    y: k / sheet.columns,
    height: 0,
    mirrors_x: false,
    mirrors_y: false,
  })
}

// Another way to hold the whole packet. It may be flipped either way, and is then slid along.
pub spec data Hold { flips_x: Bool = false, flips_y: Bool = false, right: Int = 0, down: Int = 0 }

pub spec fn Hold.moved(self, lie: Lie) -> Lie {
  Lie {
    x: @right + if @flips_x { -lie.x } else { lie.x },
    y: @down + if @flips_y { -lie.y } else { lie.y },
    height: if @flips_x != @flips_y { -lie.height } else { lie.height },
    mirrors_x: lie.mirrors_x != @flips_x,
    mirrors_y: lie.mirrors_y != @flips_y,
  }
}

pub spec fn Hold.applied(self, lies: [Lie]) -> [Lie] {
  opaque

  claim result.size == lies.size and every k in 0..lies.size { result[k] == @moved(lies[k]) }

  lies.map(lie => @moved(lie))
}

pub proof fn flat_sheet_keeps_rules(sheet: Sheet) {
  claim keeps_rules(sheet, flat(sheet))

  flat_sheet_is_whole(sheet)
}

pub proof fn permitted_folds_keep_rules(sheet: Sheet, lies: [Lie], turn: Turn) {
  require keeps_rules(sheet, lies), turn.is_permitted(sheet, lies)
  claim keeps_rules(sheet, turn.applied(lies))

  fold_tears_nothing(sheet, lies, turn)
  fold_crosses_nothing(sheet, lies, turn)
}

pub proof fn holds_keep_rules(sheet: Sheet, lies: [Lie], hold: Hold) {
  require keeps_rules(sheet, lies)
  claim keeps_rules(sheet, hold.applied(lies))

  prove has_each_once(sheet, hold.applied(lies))
  prove is_untorn(sheet, hold.applied(lies))

  hold_crosses_nothing(sheet, lies, hold)
}

// Rule 2 does rule something out. Of these two piles of a strip of four, paper can only take one.
pub proof fn crossing_is_noticed(sheet: Sheet) {
  require sheet.columns == 4, sheet.rows == 1, sheet.hinges == Hinges { east: 0b111 }
  claim keeps_rules(sheet, piled([0, 3, 2, 1])) and not is_uncrossed(sheet, piled([0, 2, 1, 3]))

  spec (good, bad) = (piled([0, 3, 2, 1]), piled([0, 2, 1, 3]))
  prove every a in 0..4 { sheet.joins(a, a + 1, true) == (a < 3) }
  prove hinges_cross(bad[0], bad[1], bad[2], bad[3], true)
}

spec fn piled(heights: [Int]) -> [Lie] {
  range_list(0, heights.size)
    .map(k => Lie { x: 0, y: 0, height: heights[k], mirrors_x: k % 2 == 1, mirrors_y: false })
}
