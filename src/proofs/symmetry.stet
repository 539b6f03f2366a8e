// Why a real stack's images are real, and have one leader.
part of symmetry

// The lie of a square's image, if the table is mirrored as the sheet is.
spec fn Symmetry.lie_from(self, lie: Lie) -> Lie {
  x = if @motion.flips_x { -lie.x } else { lie.x }
  y = if @motion.flips_y { -lie.y } else { lie.y }
  height = if @swaps_sides { -lie.height } else { lie.height }
  if @motion.transposes {
    Lie { x: y, y: x, height, mirrors_x: lie.mirrors_y, mirrors_y: lie.mirrors_x }
  } else {
    Lie { ..lie, x, y, height }
  }
}

spec fn Symmetry.takes(self, sheet: Sheet, lies: [Lie], after: [Lie]) -> Bool {
  @suits(sheet)
    and lies.size == sheet.size()
    and after.size == lies.size
    and every k in 0..lies.size {
      @from[k] < lies.size and after[k] == @lie_from(lies[@from[k]])
    }
}

proof fn hinge_has_a_source(sheet: Sheet, symmetry: Symmetry, a: Int, b: Int, is_sideways: Bool) {
  require symmetry.suits(sheet), sheet.joins(a, b, is_sideways)

  spec was_sideways = is_sideways != symmetry.motion.transposes
  claim if (if was_sideways { symmetry.motion.flips_x } else { symmetry.motion.flips_y }) {
    sheet.joins(symmetry.from[b], symmetry.from[a], was_sideways)
  } else {
    sheet.joins(symmetry.from[a], symmetry.from[b], was_sideways)
  }

  prove symmetry.suits_square(sheet, a)
}

proof fn image_hinges_stay_apart(
  sheet: Sheet,
  symmetry: Symmetry,
  lies: [Lie],
  after: [Lie],
  a: Int,
  b: Int,
  c: Int,
  d: Int,
  is_sideways: Bool,
) {
  require symmetry.takes(sheet, lies, after), keeps_rules(sheet, lies)
  require a != c, sheet.joins(a, b, is_sideways), sheet.joins(c, d, is_sideways)
  claim not hinges_cross(after[a], after[b], after[c], after[d], is_sideways)

  spec (from, was_sideways) = (symmetry.from, is_sideways != symmetry.motion.transposes)
  spec is_flipped = if was_sideways { symmetry.motion.flips_x } else { symmetry.motion.flips_y }
  spec (p, q, r, s) = if is_flipped {
    (from[b], from[a], from[d], from[c])
  } else {
    (from[a], from[b], from[c], from[d])
  }

  hinge_has_a_source(sheet, symmetry, a, b, is_sideways)
  hinge_has_a_source(sheet, symmetry, c, d, is_sideways)
  prove p != r and q != s and sheet.joins(p, q, was_sideways) and sheet.joins(r, s, was_sideways)
  prove not hinges_cross(lies[p], lies[q], lies[r], lies[s], was_sideways)

  prove lies[p].meets(lies[q], was_sideways) and lies[r].meets(lies[s], was_sideways)
}

proof fn image_keeps_rules(sheet: Sheet, symmetry: Symmetry, lies: [Lie], after: [Lie]) {
  require symmetry.takes(sheet, lies, after), keeps_rules(sheet, lies)
  claim keeps_rules(sheet, after)

  prove has_each_once(sheet, after)
  prove every a in 0..after.size {
    every b in 0..after.size {
      every is_sideways: Bool {
        if sheet.joins(a, b, is_sideways) { after[a].meets(after[b], is_sideways) }
      }
    }
  } by {
    hinge_has_a_source(sheet, symmetry, a, b, is_sideways)
  }

  prove every is_sideways: Bool {
    every a in 0..lies.size {
      every b in 0..lies.size {
        every c in 0..lies.size {
          every d in 0..lies.size {
            if a != c and sheet.joins(a, b, is_sideways) and sheet.joins(c, d, is_sideways) {
              not hinges_cross(after[a], after[b], after[c], after[d], is_sideways)
            }
          }
        }
      }
    }
  } by {
    image_hinges_stay_apart(sheet, symmetry, lies, after, a, b, c, d, is_sideways)
  }
}

proof fn image_touches_next(
  sheet: Sheet,
  symmetry: Symmetry,
  lies: [Lie],
  after: [Lie],
  square: Square,
  next: Square,
  is_nearer: Bool,
) {
  require symmetry.takes(sheet, lies, after), square < lies.size, next < lies.size
  require contacts.is_next(lies, symmetry.from[square], next, is_nearer)
  claim symmetry.to[next] < lies.size
    and contacts.is_next(after, square, symmetry.to[next], is_nearer != symmetry.swaps_sides)
}

proof fn image_is_described(
  codec: Codec,
  symmetry: Symmetry,
  stack: Contacts,
  lies: [Lie],
  after: [Lie],
) {
  require symmetry.takes(codec.sheet, lies, after), has_each_once(codec.sheet, after)
  require codec.describes(stack.dark, true, lies), codec.describes(stack.light, false, lies)
  claim codec.describes(symmetry.apply(stack), true, after)

  spec (dark, from, keeps_color) = (symmetry.apply(stack), symmetry.from, symmetry.recolored == 0)
  spec touched = if keeps_color { stack.dark } else { stack.light }
  prove every k in 0..max_squares { dark[k] == symmetry.to[touched[from[k]]] }
  prove every k in 0..codec.size {
    (codec.is_dark_near(k, after[k]) == codec.is_dark_near(from[k], lies[from[k]]))
      == (keeps_color != symmetry.swaps_sides)
  }

  prove every k in 0..codec.size {
    dark[k] < codec.size and contacts.is_next(after, k, dark[k], codec.is_dark_near(k, after[k]))
  } by {
    image_touches_next(
      codec.sheet,
      symmetry,
      lies,
      after,
      k,
      touched[from[k]],
      codec.is_dark_near(from[k], lies[from[k]]) == keeps_color,
    )
  }

  prove every k in 0..codec.size {
    (codec.tint(k, after[k]) == codec.tint(0, lies[0])) == (keeps_color != symmetry.swaps_sides)
  }
}

proof fn image_is_real(codec: Codec, symmetry: Symmetry, stack: Contacts) {
  require symmetry.suits(codec.sheet),
    codec.is_real(stack.dark),
    contacts.is_inverse(stack.dark, stack.light)
  claim codec.is_real(symmetry.apply(stack))

  prove every folding: Folding {
    if keeps_rules(codec.sheet, folding.lies) and codec.describes(stack.dark, true, folding.lies) {
      codec.is_real(symmetry.apply(stack))
    }
  } by {
    spec lies = folding.lies
    spec after = range_list(0, codec.size)
      .map(k => symmetry.lie_from(lies.get(symmetry.from.get(k) else 0) else lies[0]))
    contacts.inverse_describes(codec, stack.dark, stack.light, lies)
    image_keeps_rules(codec.sheet, symmetry, lies, after)
    image_is_described(codec, symmetry, stack, lies, after)
  }
}

pub spec fn is_small(row: Row) -> Bool {
  every k in 0..max_squares { row[k] < max_squares }
}

pub spec fn Symmetry.image_of(self, stack: Contacts) -> Contacts {
  Contacts { dark: @apply(stack), light: @apply(Contacts { dark: stack.light, light: stack.dark }) }
}

spec fn Group.image(self, number: Int, stack: Contacts) -> Row {
  require 0 <= number < @size()

  @symmetries[number].apply(stack)
}

proof fn first_image_is_itself(group: Group, stack: Contacts) {
  require is_small(stack.dark)
  claim group.image(0, stack) == stack.dark

  row.identity_is_right()
  prove group.symmetries[0].suits(group.sheet)
}

spec fn precedes(a: Row, b: Row) -> Bool {
  opaque
  any k in 0..max_squares {
    a[k] < b[k] and every later in k + 1..max_squares { a[later] == b[later] }
  }
}

proof fn rows_are_ordered(a: Row, b: Row, c: Row) {
  claim not (precedes(a, b) and precedes(b, a))
  claim if precedes(a, b) and precedes(b, c) { precedes(a, c) }
}

proof fn top_bit_decides(high: u64, low: u64) {
  require high > low, high & low == 0
  claim has_bit(high, high.bit_width() - 1)
  claim every k in 0..64 {
    if k >= high.bit_width() { not has_bit(high, k) and not has_bit(low, k) }
  }
}

proof fn rows_compare(a: Row, b: Row, less: u64, more: u64) {
  require every k in 0..max_squares {
    has_bit(less, k) == (a[k] < b[k]) and has_bit(more, k) == (b[k] < a[k])
  }

  claim if less > more { precedes(a, b) } else if less < more { precedes(b, a) } else { a == b }

  if less > more { top_bit_decides(less, more) }
  if less < more { top_bit_decides(more, less) }
}

spec fn Group.is_least_so_far(self, least: Row, ways: Images, stack: Contacts, count: Int) -> Bool {
  count <= @size()
    and (any k in 0..count { has_bit(ways, k) })
    and (every k in 0..64 {
      has_bit(ways, k) == (k < count and @image(k, stack) == least)
    })
    and every k in 0..count {
      @image(k, stack) == least or precedes(least, @image(k, stack))
    }
}

proof fn least_is_kept(
  group: Group,
  stack: Contacts,
  least: Row,
  ways: Images,
  next: Row,
  next_ways: Images,
  image: Int,
) {
  require 0 < image < group.size(), group.is_least_so_far(least, ways, stack, image)

  spec dark = group.image(image, stack)

  require (precedes(dark, least)
      and next == dark
      and every k in 0..64 { has_bit(next_ways, k) == (k == image) })
    or (dark == least
      and next == least
      and every k in 0..64 { has_bit(next_ways, k) == (has_bit(ways, k) or k == image) })
    or (precedes(least, dark)
      and next == least
      and every k in 0..64 { has_bit(next_ways, k) == has_bit(ways, k) })

  claim group.is_least_so_far(next, next_ways, stack, image + 1)

  prove every k in 0..image {
    if precedes(dark, least) { precedes(dark, group.image(k, stack)) }
  } by {
    rows_are_ordered(dark, least, group.image(k, stack))
  }

  prove has_bit(next_ways, image) or precedes(least, dark)
}

proof fn bits_are_counted(ways: Images) {
  require ways != 0
  claim has_bit(ways, ways.trailing_zeros())
  claim (ways.count_ones() > 1)
    == any k in 0..64 { k != ways.trailing_zeros() and has_bit(ways, k) }
}

// It's the image that its `way` makes, and it's symmetric just if another way makes it too.
pub spec fn Group.is_image(self, leader: Leader, stack: Contacts) -> Bool {
  leader.way < @size()
    and leader.dark == @image(leader.way, stack)
    and leader.is_symmetric
      == any k in 0..@size() { k != leader.way and @image(k, stack) == leader.dark }
}

spec fn Group.is_least_image(self, leader: Leader, stack: Contacts) -> Bool {
  @is_image(leader, stack) and every k in 0..@size() {
    @image(k, stack) == leader.dark or precedes(leader.dark, @image(k, stack))
  }
}

spec fn Group.summary(self, number: Int, stack: Contacts) -> u64 {
  require 0 <= number < @size()

  summary_of(@image(number, stack))
}

spec fn Group.stands_out(self, number: Int, stack: Contacts) -> Bool {
  0 <= number < @size()
    and every k in 0..@size() { k == number or @summary(number, stack) < @summary(k, stack) }
}

pub spec fn Group.is_leader(self, leader: Leader, stack: Contacts) -> Bool {
  @is_image(leader, stack)
    and (@stands_out(leader.way, stack)
      or (@is_least_image(leader, stack) and every k in 0..@size() { not @stands_out(k, stack) }))
}

// Each has the least summary of the first `count` images, with the first or the last that has it.
spec fn Group.are_least(self, first: u64, last: u64, stack: Contacts, count: Int) -> Bool {
  (early, late) = (Int(first % 16), 15 - Int(last % 16))
  if count <= 0 { return first == u64.max_value() and last == u64.max_value() }
  count <= @size()
    and early < count
    and late < count
    and first == @summary(early, stack) + early
    and last == @summary(late, stack) + 15 - late
    and every k in 0..count {
      first <= @summary(k, stack) + k and last <= @summary(k, stack) + 15 - k
    }
}

proof fn least_are_kept(
  group: Group,
  stack: Contacts,
  first: u64,
  last: u64,
  image: Image,
  summary: u64,
) {
  require image < group.size(),
    group.are_least(first, last, stack, image),
    summary == group.summary(image, stack)
  claim group.are_least(
    min(first, summary | u64(image)),
    min(last, summary | u64(15 - image)),
    stack,
    image + 1,
  )

  prove summary | u64(image) == summary + image
    and summary | u64(15 - image) == summary + 15 - image
}

proof fn ties_show(group: Group, stack: Contacts, first: u64, last: u64) {
  require group.are_least(first, last, stack, group.size())
  claim if first ^ last == 15 {
    group.stands_out(Int(first & 15), stack)
  } else {
    every k in 0..group.size() { not group.stands_out(k, stack) }
  }

  prove (first ^ last == 15) == (first / 16 == last / 16 and first % 16 == 15 - last % 16) by bits
}

proof fn images_combine(group: Group, stack: Contacts, first: Image, second: Image) {
  require first < group.size(), second < group.size()
  claim group.after[first][second] < group.size()
  claim group.image(second, group.symmetries[first].image_of(stack))
    == group.image(group.after[first][second], stack)

  spec (a, b, whole) = (
    group.symmetries[first],
    group.symmetries[second],
    group.symmetries[group.after[first][second]],
  )
  prove whole.is_made_of(a, b)
    and a.suits(group.sheet)
    and b.suits(group.sheet)
    and whole.suits(group.sheet)
  prove every k in 0..max_squares { b.apply(a.image_of(stack))[k] == whole.apply(stack)[k] } by {
    prove whole.to[a.from[b.from[k]]] == k
    prove whole.from[k] == a.from[b.from[k]]
  }
}

proof fn leaders_agree(group: Group, stack: Contacts, image: Image, leader: Leader, other: Leader) {
  require image < group.size(), group.is_leader(leader, stack)

  spec moved = group.symmetries[image].image_of(stack)

  require group.is_leader(other, moved)

  claim other.dark == leader.dark

  spec after = group.after[image]
  prove every k in 0..group.size() {
    after[k] < group.size() and group.image(k, moved) == group.image(after[k], stack)
  } by {
    images_combine(group, stack, image, k)
  }

  prove every k in 0..group.size() {
    any source in 0..group.size() { after[source] == k }
  }

  prove every j in 0..group.size() {
    every k in 0..group.size() { j == k or after[j] != after[k] }
  }

  prove every k in 0..group.size() {
    group.stands_out(k, moved) == group.stands_out(after[k], stack)
  }

  spec (way, source) = (after[other.way], after[..group.size()].find(u8(leader.way)) else 0)
  prove source < group.size() and after[source] == leader.way
  prove other.dark == group.image(way, stack) and leader.dark == group.image(source, moved)
  if group.stands_out(leader.way, stack) {
    prove group.stands_out(source, moved)
    prove group.stands_out(other.way, moved)
    prove way == leader.way
  } else {
    prove not group.stands_out(way, stack)
    prove not group.stands_out(other.way, moved)
    prove other.dark == leader.dark or precedes(leader.dark, other.dark)
    prove other.dark == leader.dark or precedes(other.dark, leader.dark)
    rows_are_ordered(leader.dark, other.dark, leader.dark)
  }
}
