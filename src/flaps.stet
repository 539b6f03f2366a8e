// Finds the folds that a stack permits. The search makes the same ones faster, in moves.stet.
//
// Think of the hinges on one line as cut. The sheet then falls into stiff panels, each on one side
// of the line. A flap has to be made of whole panels, or it would tear, and has to include all that
// lies in the way of its swing, or it would pass through paper.
import ./recipe { Direction, Swing }
import ./sheet { Hinges, Sheet, Squares, each_square, first_of, max_squares, only }
import ./stack { Fold, Stack }

// Visits the smallest flap that contains each panel, and the flap of all that's on one side. Any
// other flap can be folded as several of these in turn, like the pages of a book.
//
// Folding all of one side makes the same packet as folding all of the other. With `skips_twins`,
// only one of the two is visited.
pub inline fn each_fold(sheet: Sheet, stack: Stack, skips_twins: Bool, visit: fn(Fold)) {
  var nearer = [u64(0); max_squares], farther = [u64(0); max_squares]
  for square, spot in stack.spots[..stack.size] {
    if spot.layer() == 0 { continue }
    farther[square] = stack.pile(spot.x(), spot.y()) & stack.layers[spot.layer() - 1]
    nearer[first_of(farther[square])] = only(square)
  }

  var panels = [u64(0); max_squares], flaps = [u64(0); max_squares]
  each_side(sheet, stack, (toward, line, crease, side) => {
    var count = 0, remaining = side
    while remaining != 0 {
      panels[count] = sheet.piece(only(first_of(remaining)), crease)
      remaining &= ~panels[count]
      count += 1
    }

    // If the other side is empty, folding all of this one would only turn the packet over.
    folds_whole = side != sheet.squares() and (toward.is_increasing or not skips_twins)
    for swing in Swing.all {
      if folds_whole { visit(Fold { toward, swing, line, flap: side }) }
      if count == 1 { continue }

      in_the_way = if swing is :forward { nearer[..] } else { farther[..] }
      find_smallest_flaps(panels[..count], in_the_way, edit flaps[..count])
      for i, flap in flaps[..count] {
        if flap != side and not flaps[..i].has(flap) { visit(Fold { toward, swing, line, flap }) }
      }
    }
  })
}

// For each line that has hinges, and each side of it that has paper, visits the way that side would
// fold, the line, its hinges and the squares on that side.
inline fn each_side(sheet: Sheet, stack: Stack, visit: fn(Direction, Int, Hinges, Squares)) {
  for toward in Direction.all {
    strips = if toward.is_sideways {
      stack.columns[..stack.width]
    } else {
      stack.rows[..stack.height]
    }

    mirrored = if toward.is_sideways { stack.mirrored_x } else { stack.mirrored_y }
    var passed: Squares = 0, before: Squares = 0
    for line in 0..=strips.size {
      after = if line < strips.size { strips[line] } else { 0 }

      // A square's own hinge is on its right or bottom edge, until the square is mirrored.
      hinged_here = (before & ~mirrored) | (after & mirrored)
      crease = if toward.is_sideways {
        Hinges { east: sheet.hinges.east & hinged_here }
      } else {
        Hinges { south: sheet.hinges.south & hinged_here }
      }

      side = if toward.is_increasing { passed } else { sheet.squares() & ~passed }
      if side != 0 and (crease.east | crease.south) != 0 { visit(toward, line, crease, side) }
      passed |= after
      before = after
    }
  }
}

// Sets flaps[i] to all that has to move with panels[i]. This is Warshall's transitive closure.
inline fn find_smallest_flaps(panels: [Squares], in_the_way: [Squares], edit flaps: [Squares]) {
  require flaps.size == panels.size, in_the_way.size == max_squares

  for i, panel in panels {
    var flap = panel
    each_square(panel, square => { flap |= in_the_way[square] })
    flaps[i] = flap
  }

  for i, panel in panels {
    dragged = flaps[i]
    for edit flap in flaps {
      flap |= if flap & panel != 0 { dragged } else { 0 }
    }
  }
}

pub fn folds_of(sheet: Sheet, stack: Stack) -> List<Fold> {
  var folds = List<Fold>()
  each_fold(sheet, stack, skips_twins: false, fold => folds.push(fold))
  folds
}
