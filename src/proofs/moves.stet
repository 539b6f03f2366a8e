// Why a crease's panels, and the flaps that they drag along, are closed and no larger than needed.
part of moves

// Joined squares have one label unless the crease is between them, and no panel could come apart.
spec fn Panels.are_right(self, sheet: Sheet, axis: Int) -> Bool {
  @are_right_but_for(0, sheet, axis)
}

spec fn Panels.are_right_but_for(self, unlabeled: Squares, sheet: Sheet, axis: Int) -> Bool {
  severed = hinges_on(axis, @crease)
  is_within(unlabeled, sheet.squares())
    and (every k in 0..max_squares {
      if k < sheet.size() and not has_bit(unlabeled, k) {
        @labels[k] < @count
      } else {
        @labels[k] == 255
      }
    })
    and (every a in 0..max_squares {
      every b in 0..max_squares {
        every is_sideways: Bool {
          if sheet.joins(a, b, is_sideways) and @labels[a] != @labels[b] {
            severed.has(a, is_sideways)
          }
        }
      }
    })
    and every squares: Squares {
      every a in 0..max_squares {
        every b in 0..max_squares {
          if sheet.comes_away(squares, severed) and @labels[a] == @labels[b] and @labels[a] != 255 {
            has_bit(squares, a) == has_bit(squares, b)
          }
        }
      }
    }
}

proof fn panel_is_right(
  sheet: Sheet,
  panels: Panels,
  remaining: Squares,
  axis: Int,
  panel: Squares,
) {
  require remaining != 0, is_within(remaining, sheet.squares())
  require panel == sheet.piece(only(first_of(remaining)), hinges_on(axis, panels.crease))
  claim every k in sheet.size()..max_squares { not has_bit(panel, k) }
  claim sheet.comes_away(panel, hinges_on(axis, panels.crease))
  claim every squares: Squares {
    every k in 0..max_squares {
      if sheet.comes_away(squares, hinges_on(axis, panels.crease)) and has_bit(panel, k) {
        has_bit(squares, k) == has_bit(squares, first_of(remaining))
      }
    }
  } by {
    prove if sheet.comes_away(squares, hinges_on(axis, panels.crease)) {
      sheet.comes_away(~squares, hinges_on(axis, panels.crease))
    }
  }
}

spec fn overlap(a: Squares, b: Squares) -> Bool {
  opaque

  claim result == any k in 0..max_squares { has_bit(a, k) and has_bit(b, k) } by {
    no_bits_make_zero(a & b)
  }

  a & b != 0
}

// A panel, and the squares that rest on it. `beneath` has the label of the square under each.
spec fn dragged(labels: Row, beneath: Row, panel: Square) -> Squares {
  labeled(labels, panel) | labeled(beneath, panel)
}

spec fn grown(flap: Squares, panel: Squares, more: Squares) -> Squares {
  claim every k in 0..max_squares {
    has_bit(result, k) == (has_bit(flap, k) or (overlap(flap, panel) and has_bit(more, k)))
  }

  if flap & panel != 0 { flap | more } else { flap }
}

// Whether these squares have all that's dragged by any panel that they have part of.
spec fn drags_nothing_else(squares: Squares, labels: Row, beneath: Row, count: PanelCount) -> Bool {
  every j in 0..count {
    if overlap(squares, labeled(labels, j)) { is_within(dragged(labels, beneath, j), squares) }
  }
}

// Each flap has what its own panel drags and nothing needless, and has the whole flap of any of the
// first `done` panels that it has part of.
spec fn are_closed(
  flaps: [Squares],
  labels: Row,
  beneath: Row,
  count: PanelCount,
  done: PanelCount,
) -> Bool {
  opaque
  done <= count <= flaps.size
    and (every i in 0..count { is_within(dragged(labels, beneath, i), flaps[i]) })
    and (every i in 0..count {
      every j in 0..done {
        if overlap(flaps[i], labeled(labels, j)) { is_within(flaps[j], flaps[i]) }
      }
    })
    and every squares: Squares {
      every i in 0..count {
        if drags_nothing_else(squares, labels, beneath, count)
            and is_within(dragged(labels, beneath, i), squares) {
          is_within(flaps[i], squares)
        }
      }
    }
}

proof fn closure_starts(flaps: [Squares], labels: Row, beneath: Row, count: PanelCount) {
  require count <= flaps.size, every i in 0..count { flaps[i] == dragged(labels, beneath, i) }
  claim are_closed(flaps, labels, beneath, count, 0)
}

proof fn closure_grows(
  flaps: [Squares],
  next: [Squares],
  labels: Row,
  beneath: Row,
  count: PanelCount,
  done: Square,
) {
  require done < count <= flaps.size,
    count <= next.size,
    are_closed(flaps, labels, beneath, count, done)
  require every i in 0..count {
    next[i] == grown(flaps[i], labeled(labels, done), flaps[done])
  }

  claim are_closed(next, labels, beneath, count, done + 1)

  unfold are_closed(flaps, labels, beneath, count, done)
}
