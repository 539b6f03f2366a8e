// Why folding a stack, or holding it another way, keeps the rules.
part of rules

proof fn flat_sheet_is_whole(sheet: Sheet) {
  claim keeps_rules(sheet, flat(sheet))

  spec lies = flat(sheet)
  prove has_each_once(sheet, lies)
  prove every a in 0..lies.size {
    every b in 0..lies.size {
      every is_sideways: Bool {
        if sheet.joins(a, b, is_sideways) { lies[a].meets(lies[b], is_sideways) }
      }
    }
  }

  prove is_uncrossed(sheet, lies)
}

proof fn fold_tears_nothing(sheet: Sheet, lies: [Lie], turn: Turn) {
  require is_untorn(sheet, lies), turn.tears_nothing(sheet, lies)
  claim is_untorn(sheet, turn.applied(lies))
}

// On the crease, the spokes keep their order. Anywhere else, the flap's spokes are all together,
// and no hinge joins one of them to the rest.
proof fn hinges_stay_apart(
  sheet: Sheet,
  lies: [Lie],
  turn: Turn,
  a: Int,
  b: Int,
  c: Int,
  d: Int,
  is_sideways: Bool,
) {
  require keeps_rules(sheet, lies), turn.is_permitted(sheet, lies)
  require a != c, sheet.joins(a, b, is_sideways), sheet.joins(c, d, is_sideways)
  claim not hinges_cross(
    turn.lie_after(lies, a),
    turn.lie_after(lies, b),
    turn.lie_after(lies, c),
    turn.lie_after(lies, d),
    is_sideways,
  )

  prove not hinges_cross(lies[a], lies[b], lies[c], lies[d], is_sideways) by {
    unfold is_uncrossed(sheet, lies)
  }

  prove lies[a].meets(lies[b], is_sideways) and lies[c].meets(lies[d], is_sideways)
}

proof fn fold_crosses_nothing(sheet: Sheet, lies: [Lie], turn: Turn) {
  require keeps_rules(sheet, lies), turn.is_permitted(sheet, lies)
  claim is_uncrossed(sheet, turn.applied(lies))

  spec after = turn.applied(lies)
  prove every is_sideways: Bool {
    every a in 0..lies.size {
      every b in 0..lies.size {
        every c in 0..lies.size {
          every d in 0..lies.size {
            if a != c and sheet.joins(a, b, is_sideways) and sheet.joins(c, d, is_sideways) {
              not hinges_cross(after[a], after[b], after[c], after[d], is_sideways)
            }
          }
        }
      }
    }
  } by {
    hinges_stay_apart(sheet, lies, turn, a, b, c, d, is_sideways)
  }
}

proof fn held_hinges_stay_apart(
  sheet: Sheet,
  lies: [Lie],
  hold: Hold,
  a: Int,
  b: Int,
  c: Int,
  d: Int,
  is_sideways: Bool,
) {
  require keeps_rules(sheet, lies)
  require a != c, sheet.joins(a, b, is_sideways), sheet.joins(c, d, is_sideways)
  claim not hinges_cross(
    hold.moved(lies[a]),
    hold.moved(lies[b]),
    hold.moved(lies[c]),
    hold.moved(lies[d]),
    is_sideways,
  )

  prove not hinges_cross(lies[a], lies[b], lies[c], lies[d], is_sideways) by {
    unfold is_uncrossed(sheet, lies)
  }

  prove lies[a].meets(lies[b], is_sideways) and lies[c].meets(lies[d], is_sideways)
}

proof fn hold_crosses_nothing(sheet: Sheet, lies: [Lie], hold: Hold) {
  require keeps_rules(sheet, lies)
  claim is_uncrossed(sheet, hold.applied(lies))

  spec after = hold.applied(lies)
  prove every is_sideways: Bool {
    every a in 0..lies.size {
      every b in 0..lies.size {
        every c in 0..lies.size {
          every d in 0..lies.size {
            if a != c and sheet.joins(a, b, is_sideways) and sheet.joins(c, d, is_sideways) {
              not hinges_cross(after[a], after[b], after[c], after[d], is_sideways)
            }
          }
        }
      }
    }
  } by {
    held_hinges_stay_apart(sheet, lies, hold, a, b, c, d, is_sideways)
  }
}
