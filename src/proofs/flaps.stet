// Why each flap that the search lists is a permitted one.
part of moves

// The packet's contacts and layout are those of this stack, which keeps the rules.
spec fn Packet.matches(self, codec: Codec, lies: [Lie]) -> Bool {
  keeps_rules(codec.sheet, lies)
    and codec.describes(@contacts.dark, true, lies)
    and codec.describes(@contacts.light, false, lies)
    and codec.lays_out(@layout, @contacts.dark, lies)
    and lies[0].x == @layout.xs[0]
    and lies[0].y == @layout.ys[0]
}

spec fn Flap.turn(self, axis: Int, line: u8) -> Turn {
  Turn { flap: @squares, is_sideways: axis == 0, line, is_forward: not @is_backward() }
}

spec fn Packet.permits(self, codec: Codec, flap: Flap, axis: Int, line: u8) -> Bool {
  opaque
  every folding: Folding {
    if @matches(codec, folding.lies) {
      flap.turn(axis, line).is_permitted(codec.sheet, folding.lies)
    }
  }
}

// `crease` has the hinges on a line, and `before` the squares that are on its left or above it.
spec fn is_crease(
  sheet: Sheet,
  layout: Layout,
  axis: Int,
  line: u8,
  crease: Squares,
  before: Squares,
) -> Bool {
  strips = if axis == 0 { layout.xs } else { layout.ys }
  mirrored = if axis == 0 { layout.mirrored_x } else { layout.mirrored_y }
  0 <= axis < 2 and crease != 0 and every k in 0..max_squares {
    has_bit(before, k) == (k < sheet.size() and strips[k] < line)
      and has_bit(crease, k)
        == (sheet.hinges.has(k, axis == 0)
          and line == if has_bit(mirrored, k) { strips[k] } else { strips[k] +% 1 })
  }
}

// The same, in terms of the stack.
spec fn is_crease_of(
  sheet: Sheet,
  lies: [Lie],
  axis: Int,
  line: u8,
  crease: Squares,
  before: Squares,
) -> Bool {
  (every k, lie in lies { has_bit(before, k) == (lie.along(axis == 0) < line) })
    and sheet.comes_away(before, hinges_on(axis, crease))
    and every k, lie in lies {
      every is_sideways: Bool {
        if hinges_on(axis, crease).has(k, is_sideways) {
          is_sideways == (axis == 0) and lie.end(is_sideways) == line
        }
      }
    }
}

proof fn crease_is_on_line(
  codec: Codec,
  packet: Packet,
  lies: [Lie],
  axis: Int,
  line: u8,
  crease: Squares,
  before: Squares,
) {
  require packet.matches(codec, lies),
    is_crease(codec.sheet, packet.layout, axis, line, crease, before)
  claim is_crease_of(codec.sheet, lies, axis, line, crease, before)

  prove every k, lie in lies { has_bit(before, k) == (lie.along(axis == 0) < line) }

  prove every a in 0..max_squares {
    every b in 0..max_squares {
      every is_sideways: Bool {
        if codec.sheet.joins(a, b, is_sideways) and has_bit(before, a) != has_bit(before, b) {
          is_sideways == (axis == 0) and has_bit(crease, a)
        }
      }
    }
  } by {
    prove lies[a].meets(lies[b], is_sideways)
    prove is_sideways == (axis == 0) and lies[a].end(is_sideways) == line
  }
}

proof fn side_is_permitted(
  codec: Codec,
  packet: Packet,
  axis: Int,
  line: u8,
  crease: Squares,
  before: Squares,
  flap: Flap,
) {
  require is_crease(codec.sheet, packet.layout, axis, line, crease, before), flap.squares == before
  claim packet.permits(codec, flap, axis, line)

  prove every folding: Folding {
    if packet.matches(codec, folding.lies) {
      flap.turn(axis, line).is_permitted(codec.sheet, folding.lies)
    }
  } by {
    crease_is_on_line(codec, packet, folding.lies, axis, line, crease, before)
  }
}

// The square that's next to one in its pile, on the side that a swing leaves.
spec fn Packet.behind(self, square: Square, is_forward: Bool) -> Square {
  (if has_bit(@layout.dark_near, square) == is_forward {
    @contacts.light
  } else {
    @contacts.dark
  })[square] % 64
}

spec fn are_behind(behind: Row, labels: Row, packet: Packet, is_forward: Bool) -> Bool {
  every k in 0..max_squares { behind[k] == labels[packet.behind(k, is_forward)] }
}

proof fn behind_is_next(codec: Codec, packet: Packet, lies: [Lie], is_forward: Bool) {
  require packet.matches(codec, lies)
  claim every k in 0..codec.size {
    packet.behind(k, is_forward) < codec.size
      and contacts.is_next(lies, k, packet.behind(k, is_forward), not is_forward)
  }

  claim every k in codec.size..max_squares { packet.behind(k, is_forward) == k }
}

// If each square that moves takes the next one along, it takes all that's over it.
proof fn drags_all_over_it(packet: Packet, lies: [Lie], turn: Turn, low: Square, high: Square) {
  require low < lies.size, high < lies.size, lies.size <= max_squares
  require every a, first in lies {
    every b, second in lies {
      if a != b and first.shares_pile(second) { first.height != second.height }
    }
  }

  require every k in 0..lies.size {
    packet.behind(k, turn.is_forward) < lies.size
      and contacts.is_next(lies, k, packet.behind(k, turn.is_forward), not turn.is_forward)
  }

  require every k in 0..lies.size {
    if turn.moves(packet.behind(k, turn.is_forward)) { turn.moves(k) }
  }

  require turn.moves(low), lies[high].is_over(lies[low], turn.is_forward)
  decreases max(lies[high].height - lies[low].height, lies[low].height - lies[high].height)
  claim turn.moves(high)

  spec next = packet.behind(high, turn.is_forward)
  if next != low { drags_all_over_it(packet, lies, turn, low, next) }
}

// A closed flap has whole panels, and all that rests on them.
proof fn flap_is_whole(flaps: [Squares], labels: Row, behind: Row, count: PanelCount, i: Square) {
  require i < count <= flaps.size, are_closed(flaps, labels, behind, count, count)
  claim every a in 0..max_squares {
    every b in 0..max_squares {
      if has_bit(flaps[i], a)
          and labels[a] < count
          and (labels[b] == labels[a] or behind[b] == labels[a]) {
        has_bit(flaps[i], b)
      }
    }
  } by {
    unfold are_closed(flaps, labels, behind, count, count)
    prove has_bit(dragged(labels, behind, labels[a]), b)
  }
}

// It's within any set of squares that's closed in the same way, and has its panel.
proof fn flap_is_least(
  flaps: [Squares],
  labels: Row,
  behind: Row,
  count: PanelCount,
  i: Square,
  squares: Squares,
) {
  require i < count <= flaps.size, are_closed(flaps, labels, behind, count, count)
  require every a in 0..max_squares {
    every b in 0..max_squares {
      if has_bit(squares, a)
          and labels[a] < count
          and (labels[b] == labels[a] or behind[b] == labels[a]) {
        has_bit(squares, b)
      }
    }
  }

  require every k in 0..max_squares {
    if labels[k] == i or behind[k] == i { has_bit(squares, k) }
  }

  claim is_within(flaps[i], squares)

  prove drags_nothing_else(squares, labels, behind, count)
  prove is_within(dragged(labels, behind, i), squares)
}

proof fn flap_is_on_one_side(
  codec: Codec,
  packet: Packet,
  lies: [Lie],
  axis: Int,
  line: u8,
  before: Squares,
  panels: Panels,
  behind: Row,
  flaps: [Squares],
  i: Square,
  flap: Flap,
) {
  require packet.matches(codec, lies),
    is_crease_of(codec.sheet, lies, axis, line, panels.crease, before)
  require panels.are_right(codec.sheet, axis),
    are_behind(behind, panels.labels, packet, not flap.is_backward())
  require i < panels.count <= flaps.size,
    are_closed(flaps, panels.labels, behind, panels.count, panels.count)
  require flap.squares == flaps[i]
  claim flap.turn(axis, line).is_on_one_side(lies)

  spec labels = panels.labels
  behind_is_next(codec, packet, lies, not flap.is_backward())
  prove every k in 0..max_squares {
    has_bit(before, packet.behind(k, not flap.is_backward())) == has_bit(before, k)
  }

  prove every a in 0..max_squares {
    every b in 0..max_squares {
      if labels[a] < panels.count and (labels[b] == labels[a] or behind[b] == labels[a]) {
        has_bit(before, a) == has_bit(before, b)
      }
    }
  }

  spec side = if any k in 0..max_squares { labels[k] == i and has_bit(before, k) } {
    before
  } else {
    ~before
  }

  flap_is_least(flaps, labels, behind, panels.count, i, side)
}

proof fn flap_is_permitted(
  codec: Codec,
  packet: Packet,
  axis: Int,
  line: u8,
  before: Squares,
  panels: Panels,
  behind: Row,
  flaps: [Squares],
  i: Square,
  flap: Flap,
) {
  require is_crease(codec.sheet, packet.layout, axis, line, panels.crease, before)
  require panels.are_right(codec.sheet, axis),
    are_behind(behind, panels.labels, packet, not flap.is_backward())
  require i < panels.count <= flaps.size,
    are_closed(flaps, panels.labels, behind, panels.count, panels.count)
  require flap.squares == flaps[i]
  claim packet.permits(codec, flap, axis, line)

  spec turn = flap.turn(axis, line)
  flap_is_whole(flaps, panels.labels, behind, panels.count, i)
  prove every folding: Folding {
    if packet.matches(codec, folding.lies) { turn.is_permitted(codec.sheet, folding.lies) }
  } by {
    spec lies = folding.lies
    crease_is_on_line(codec, packet, lies, axis, line, panels.crease, before)
    flap_is_on_one_side(codec, packet, lies, axis, line, before, panels, behind, flaps, i, flap)
    prove turn.tears_nothing(codec.sheet, lies)
    behind_is_next(codec, packet, lies, turn.is_forward)
    prove every k in 0..lies.size {
      if turn.moves(packet.behind(k, turn.is_forward)) { turn.moves(k) }
    }

    prove every a in 0..lies.size {
      every b in 0..lies.size {
        if turn.moves(a) and lies[b].is_over(lies[a], turn.is_forward) { turn.moves(b) }
      }
    } by {
      drags_all_over_it(packet, lies, turn, a, b)
    }
  }

  unfold packet.permits(codec, flap, axis, line)
}
