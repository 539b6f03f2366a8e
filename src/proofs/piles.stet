// Why a stack's piles can be read from its contacts.
part of contacts

// Each light face touches a dark one that touches it, if there is one.
pub spec fn is_inverse(dark: Row, light: Row) -> Bool {
  every k in 0..max_squares {
    if light[k] == k {
      every other in 0..max_squares { other == k or dark[other] != k }
    } else {
      light[k] < max_squares and dark[light[k]] == k
    }
  }
}

proof fn scattering_inverts(codec: Codec, dark: Row, targets: Row, light: Scattered) {
  require codec.fits(dark), is_scattered(light, identity, targets, codec.size)
  require every k in 0..max_squares {
    targets[k] == if dark[k] == k { 64 } else { dark[k] }
  }

  claim is_inverse(dark, gathered(light))

  identity_is_right()
  prove every k in 0..max_squares { targets[k] % 128 == targets[k] and targets[k] != k }
}

// Following the contacts from a square leads to each one that's over it.
proof fn something_touches(codec: Codec, dark: Row, lies: [Lie], from: Int, to: Int) {
  require codec.describes(dark, true, lies), 0 <= from < codec.size, 0 <= to < codec.size
  require lies[to].is_over(lies[from], codec.is_dark_near(to, lies[to]))
  decreases max(lies[to].height - lies[from].height, lies[from].height - lies[to].height)
  claim any k in 0..codec.size { k != to and dark[k] == to }

  if dark[from] != to { something_touches(codec, dark, lies, dark[from], to) }
}

pub proof fn inverse_describes(codec: Codec, dark: Row, light: Row, lies: [Lie]) {
  require codec.describes(dark, true, lies), is_inverse(dark, light)
  claim codec.describes(light, false, lies)

  prove every k in 0..codec.size {
    every other in 0..codec.size {
      if lies[k].is_over(lies[other], codec.is_dark_near(k, lies[k])) { light[k] != k }
    }
  } by {
    something_touches(codec, dark, lies, other, k)
  }
}

spec fn walked(touched: Row, from: Square, steps: Int) -> Square {
  if steps <= 0 { from } else { walked(touched, touched[from] % 64, steps - 1) }
}

proof fn walks_add_up(touched: Row, from: Square, first: Int, second: Int) {
  require first >= 0, second >= 0
  claim walked(touched, walked(touched, from, first), second)
    == walked(touched, from, first + second)

  if first > 0 { walks_add_up(touched, touched[from] % 64, first - 1, second) }
}

pub spec fn Codec.are_ends(self, ends: Row, touched: Row) -> Bool {
  opaque
  every k in 0..max_squares {
    if @fits(touched) { ends[k] == walked(touched, k, 1 << @bits) }
  }
}

// The number of lies that are beyond a height.
spec fn count_beyond(lies: [Lie], lie: Lie, is_nearer: Bool) -> Int {
  claim 0 <= result <= lies.size

  last = lies.last() else return 0
  count_beyond(lies[..lies.size - 1], lie, is_nearer) + Int(last.is_beyond(lie, is_nearer))
}

proof fn fewer_are_beyond(lies: [Lie], lie: Lie, next: Lie, is_nearer: Bool, at: Int) {
  require next.is_beyond(lie, is_nearer), at >= 0, if at < lies.size { lies[at] == next }
  claim count_beyond(lies, next, is_nearer) + Int(at < lies.size)
    <= count_beyond(lies, lie, is_nearer)

  if lies.size > 0 {
    fewer_are_beyond(lies[..lies.size - 1], lie, next, is_nearer, at)
  }
}

proof fn walk_gets_outside(
  codec: Codec,
  touched: Row,
  is_dark: Bool,
  lies: [Lie],
  from: Square,
  steps: Int,
) {
  require codec.describes(touched, is_dark, lies), from < codec.size, steps >= 0
  require touched[from] == from
    or steps >= count_beyond(lies, lies[from], codec.is_dark_near(from, lies[from]) == is_dark)
  decreases steps
  claim walked(touched, from, steps) < codec.size
  claim lies[walked(touched, from, steps)].shares_pile(lies[from])
  claim touched[walked(touched, from, steps)] == walked(touched, from, steps)

  spec next = touched[from]
  if next != from {
    fewer_are_beyond(
      lies,
      lies[from],
      lies[next],
      codec.is_dark_near(from, lies[from]) == is_dark,
      next,
    )
  }

  if steps > 0 {
    walk_gets_outside(codec, touched, is_dark, lies, next, steps - 1)
  }
}

// Each square has the one in its pile whose face of this color is on the outside.
pub spec fn Codec.are_outermost(self, ends: Row, touched: Row, lies: [Lie]) -> Bool {
  lies.size == @size and @fits(ends) and every k in 0..@size {
    lies[ends[k]].shares_pile(lies[k]) and touched[ends[k]] == ends[k]
  }
}

proof fn walk_stays(touched: Row, from: Square, steps: Int) {
  require touched[from] == from
  claim walked(touched, from, steps) == from
}

pub proof fn ends_are_outermost(codec: Codec, ends: Row, touched: Row, is_dark: Bool, lies: [Lie]) {
  require codec.describes(touched, is_dark, lies), codec.are_ends(ends, touched)
  claim codec.are_outermost(ends, touched, lies)

  prove every k in 0..codec.size {
    ends[k] < codec.size and lies[ends[k]].shares_pile(lies[k]) and touched[ends[k]] == ends[k]
  } by {
    walk_gets_outside(codec, touched, is_dark, lies, k, 1 << codec.bits)
  }

  prove every k in codec.size..max_squares { ends[k] == k } by {
    walk_stays(touched, k, 1 << codec.bits)
  }
}

pub proof fn pile_has_one_end(codec: Codec, touched: Row, is_dark: Bool, lies: [Lie]) {
  require codec.describes(touched, is_dark, lies)
  claim every a in 0..codec.size {
    every b in 0..codec.size {
      if touched[a] == a and touched[b] == b and lies[a].shares_pile(lies[b]) { a == b }
    }
  }
}

pub proof fn holds_keep_contacts(codec: Codec, dark: Row, lies: [Lie], hold: Hold) {
  require keeps_rules(codec.sheet, lies), codec.describes(dark, true, lies)
  claim keeps_rules(codec.sheet, hold.applied(lies))
    and codec.describes(dark, true, hold.applied(lies))

  spec after = hold.applied(lies)
  rules.holds_keep_rules(codec.sheet, lies, hold)
  prove every k in 0..codec.size { is_next(after, k, dark[k], codec.is_dark_near(k, after[k])) }
  prove every k in 0..codec.size {
    (codec.tint(k, after[k]) == codec.tint(k, lies[k]))
      == (((hold.right + hold.down) % 2 == 0) == (hold.flips_x == hold.flips_y))
  }
}

proof fn contacts_are_mutual(codec: Codec, stack: Contacts, lies: [Lie]) {
  require codec.describes(stack.dark, true, lies), codec.describes(stack.light, false, lies)
  claim is_inverse(stack.dark, stack.light)

  prove every k in 0..codec.size {
    if stack.dark[k] != k { stack.light[stack.dark[k]] == k }
  }
}
