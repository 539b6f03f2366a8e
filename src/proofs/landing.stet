// Why toggling contacts gives the stack that a permitted fold leaves.
part of moves

// What the first pass over a bunch has worked out for one stack.
spec fn is_ready(
  codec: Codec,
  dark: Row,
  layout: Layout,
  light: Scattered,
  piles: Scattered,
) -> Bool {
  opaque
  (if codec.fits(dark) { contacts.is_inverse(dark, gathered(light)) })
    and codec.is_layout_of(layout, dark)
    and has_cell_piles(gathered(piles), cells_of(layout), codec.outside(dark))
}

spec fn has_cell_piles(cell_piles: Row, cells: Row, piles: Squares) -> Bool {
  every cell in 0..max_squares {
    if cell_piles[cell] == no_pile {
      every k in 0..max_squares {
        if has_bit(piles, k) { cells[k] != cell }
      }
    } else {
      has_bit(piles, cell_piles[cell]) and cells[cell_piles[cell]] % 128 == cell
    }
  }
}

proof fn stack_is_ready(
  codec: Codec,
  dark: Row,
  layout: Layout,
  light: Scattered,
  piles: Scattered,
  cells: Row,
) {
  require if codec.fits(dark) { contacts.is_inverse(dark, gathered(light)) }
  require codec.is_layout_of(layout, dark),
    cells == blend(codec.outside(dark), cells_of(layout), [64; max_squares])
  require row.is_scattered(piles, [no_pile; max_squares], cells, codec.size)
  claim is_ready(codec, dark, layout, light, piles)

  prove has_cell_piles(gathered(piles), cells_of(layout), codec.outside(dark))
}

spec fn Packet.strips(self, is_sideways: Bool) -> Row {
  if is_sideways { @layout.xs } else { @layout.ys }
}

// If the outline fits in a row, the pile in any cell can be looked up.
spec fn Packet.is_mapped(self, squares: Squares) -> Bool {
  (every k in 0..max_squares {
    if has_bit(squares, k) {
      @layout.xs[k] < @layout.width and @layout.ys[k] < @layout.height
    }
  })
    and @cells == cells_of(@layout)
    and every cell in 0..max_squares {
      if @cell_piles[cell] == no_pile {
        every k in 0..max_squares {
          if is_pile(k, squares, @layout) { @cells[k] != cell }
        }
      } else {
        is_pile(@cell_piles[cell], squares, @layout) and @cells[@cell_piles[cell]] % 128 == cell
      }
    }
}

spec fn Packet.is_exactly(self, codec: Codec, lies: [Lie]) -> Bool {
  @matches(codec, lies)
    and codec.are_outermost(@light_ends, @contacts.light, lies)
    and @is_mapped(codec.squares)
}

spec fn Packet.is_sound(self, codec: Codec) -> Bool {
  opaque
  any folding: Folding { @is_exactly(codec, folding.lies) }
}

proof fn upright_packet_is_sound(codec: Codec, packet: Packet, folding: Folding) {
  spec dark = packet.contacts.dark

  require keeps_rules(codec.sheet, folding.lies), codec.describes(dark, true, folding.lies)
  require not folding.lies[0].mirrors_x, not folding.lies[0].mirrors_y
  require contacts.is_inverse(dark, packet.contacts.light), codec.is_layout_of(packet.layout, dark)
  require codec.are_ends(packet.light_ends, packet.contacts.light),
    packet.cells == cells_of(packet.layout)
  require has_cell_piles(packet.cell_piles, packet.cells, codec.outside(dark))

  claim packet.is_sound(codec)

  spec slide = Hold {
    right: packet.layout.xs[0] - folding.lies[0].x,
    down: packet.layout.ys[0] - folding.lies[0].y,
  }

  spec slid = Folding { lies: slide.applied(folding.lies) }
  contacts.holds_keep_contacts(codec, dark, folding.lies, slide)
  prove codec.lays_out(packet.layout, dark, slid.lies)

  contacts.inverse_describes(codec, dark, packet.contacts.light, slid.lies)
  contacts.ends_are_outermost(codec, packet.light_ends, packet.contacts.light, false, slid.lies)
  contacts.pile_has_one_end(codec, dark, true, slid.lies)
  prove every k in 0..max_squares {
    is_pile(k, codec.squares, packet.layout) == has_bit(codec.outside(dark), k)
  }
}

proof fn packet_is_sound(codec: Codec, packet: Packet, light: Scattered, piles: Scattered) {
  spec dark = packet.contacts.dark

  require is_ready(codec, dark, packet.layout, light, piles)
  require packet.contacts.light == gathered(light),
    codec.are_ends(packet.light_ends, packet.contacts.light)
  require packet.cells == cells_of(packet.layout), packet.cell_piles == gathered(piles)

  claim if codec.is_real(dark) { packet.is_sound(codec) }

  prove every folding: Folding {
    if keeps_rules(codec.sheet, folding.lies) and codec.describes(dark, true, folding.lies) {
      packet.is_sound(codec)
    }
  } by {
    spec flip = Hold { flips_x: folding.lies[0].mirrors_x, flips_y: folding.lies[0].mirrors_y }
    contacts.holds_keep_contacts(codec, dark, folding.lies, flip)
    upright_packet_is_sound(codec, packet, Folding { lies: flip.applied(folding.lies) })
  }
}

spec fn is_pile(square: Int, squares: Squares, layout: Layout) -> Bool {
  has_bit(squares, square) and layout.piles[square] == square
}

spec fn is_pile_at(pile: u8, x: Int, y: Int, squares: Squares, layout: Layout) -> Bool {
  if pile == no_pile {
    every k in 0..max_squares {
      if is_pile(k, squares, layout) { layout.xs[k] != x or layout.ys[k] != y }
    }
  } else {
    is_pile(pile, squares, layout) and layout.xs[pile] == x and layout.ys[pile] == y
  }
}

spec fn Packet.is_opposite(
  self,
  pile: u8,
  square: Square,
  squares: Squares,
  is_sideways: Bool,
  line: u8,
) -> Bool {
  (x, y) = (Int(@layout.xs[square]), Int(@layout.ys[square]))
  if is_sideways {
    is_pile_at(pile, 2 * line - 1 - x, y, squares, @layout)
  } else {
    is_pile_at(pile, x, 2 * line - 1 - y, squares, @layout)
  }
}

spec fn Packet.are_opposite(
  self,
  piles: Row,
  squares: Squares,
  is_sideways: Bool,
  line: u8,
) -> Bool {
  every k in 0..max_squares {
    if has_bit(squares, k) { @is_opposite(piles[k], k, squares, is_sideways, line) }
  }
}

proof fn cell_has_its_pile(packet: Packet, squares: Squares, x: Int, y: Int) {
  spec layout = packet.layout

  require packet.is_mapped(squares), layout.width * layout.height <= max_squares
  require 0 <= x < layout.width, 0 <= y < layout.height

  claim 0 <= y * layout.width + x < max_squares
  claim is_pile_at(packet.cell_piles[y * layout.width + x], x, y, squares, layout)
}

proof fn cell_is_moved(cell: u8, from: u8, to: u8, stride: u8) {
  require 0 <= cell + (to - from) * stride < max_squares
  claim (cell +% (to -% from) *% stride) % 64 == cell + (to - from) * stride
}

proof fn cell_is_opposite(
  packet: Packet,
  squares: Squares,
  is_sideways: Bool,
  line: u8,
  square: Square,
  mirrored: u8,
  stride: u8,
  pile: u8,
) {
  spec layout = packet.layout
  spec strip = packet.strips(is_sideways)[square]
  spec span = if is_sideways { layout.width } else { layout.height }

  require packet.is_mapped(squares),
    layout.width * layout.height <= max_squares,
    has_bit(squares, square)
  require line < 128,
    mirrored == u8(2 * line) -% 1 -% strip,
    stride == if is_sideways { 1 } else { layout.width }
  require pile == packet.cell_piles[(packet.cells[square] +% (mirrored -% strip) *% stride) % 64]

  claim packet.is_opposite(
    if mirrored < span { pile } else { no_pile },
    square,
    squares,
    is_sideways,
    line,
  )

  spec (x, y) = (layout.xs[square], layout.ys[square])
  if mirrored < span {
    if is_sideways {} else { cell_has_its_pile(packet, squares, x, mirrored) }

    cell_is_moved(packet.cells[square], strip, mirrored, stride)
  }
}

spec fn toggle(touched: u8, partner: u8, square: Square, flap: Squares) -> u8 {
  claim if has_bit(flap, square) != has_bit(flap, partner % 64) {
    (if touched == square { result == partner }) and (if touched == partner { result == square })
  }

  if has_bit(flap, square) == has_bit(flap, partner % 64) {
    touched
  } else {
    touched ^ partner ^ u8(square)
  }
}

// The square that a face touches, or would if just one of the two moved.
spec fn Packet.partner(
  self,
  square: Square,
  is_dark: Bool,
  codec: Codec,
  opposite: Row,
  flap: Flap,
) -> u8 {
  touched = (if is_dark { @contacts.dark } else { @contacts.light })[square]
  leads = (has_bit(@layout.dark_near, square) != flap.is_backward()) == is_dark
  if square >= codec.size or touched != square or opposite[square] == no_pile or not leads {
    return touched
  }

  if is_dark { @light_ends[opposite[square] % 64] } else { opposite[square] }
}

spec fn Packet.is_toggled(self, after: Contacts, codec: Codec, opposite: Row, flap: Flap) -> Bool {
  opaque
  every k in 0..max_squares {
    after.dark[k]
        == toggle(@contacts.dark[k], @partner(k, true, codec, opposite, flap), k, flap.squares)
      and after.light[k]
        == toggle(@contacts.light[k], @partner(k, false, codec, opposite, flap), k, flap.squares)
  }
}

spec fn adds_flaps(
  stacks: [Contacts],
  earlier: [Contacts],
  codec: Codec,
  packet: Packet,
  opposite: Row,
  flaps: [Flap],
) -> Bool {
  stacks.size == earlier.size + flaps.size and every at, stack in stacks {
    if at < earlier.size {
      stack == earlier[at]
    } else {
      packet.is_toggled(stack, codec, opposite, flaps[at - earlier.size])
    }
  }
}

spec fn adds_folds(
  stacks: [Contacts],
  earlier: [Contacts],
  codec: Codec,
  packet: Packet,
  is_sound: Bool,
) -> Bool {
  stacks.size >= earlier.size and every at, stack in stacks {
    if at < earlier.size {
      stack == earlier[at]
    } else {
      not is_sound or codec.folds_into(packet.contacts.dark, stack)
    }
  }
}

// `partner` is what a face touches, or else the outermost square of the opposite pile if the face
// looks the way of the swing and there's such a pile.
spec fn is_partner(
  lies: [Lie],
  turn: Turn,
  square: Int,
  is_nearer: Bool,
  touched: Int,
  partner: Int,
) -> Bool {
  require 0 <= square < lies.size

  image = turn.mirrored(lies[square])
  if touched != square or is_nearer != turn.is_forward { return partner == touched }
  if partner == square {
    return every other in lies { not other.shares_pile(image) }
  }

  0 <= partner < lies.size
    and lies[partner].shares_pile(image)
    and contacts.is_next(lies, partner, partner, is_nearer)
}

proof fn face_is_folded(
  sheet: Sheet,
  lies: [Lie],
  turn: Turn,
  square: Int,
  is_nearer: Bool,
  touched: Int,
  partner: Int,
) {
  require rules.has_each_once(sheet, lies), turn.is_on_one_side(lies), turn.is_free(lies)
  require 0 <= square < lies.size,
    0 <= touched < lies.size,
    contacts.is_next(lies, square, touched, is_nearer)
  require is_partner(lies, turn, square, is_nearer, touched, partner)

  spec next = if turn.moves(square) == turn.moves(partner) {
    touched
  } else if touched == square {
    partner
  } else {
    square
  }

  claim contacts.is_next(turn.applied(lies), square, next, is_nearer != turn.moves(square)) by {
    cases turn.moves(square)
  }
}

proof fn color_is_folded(
  codec: Codec,
  packet: Packet,
  lies: [Lie],
  axis: Int,
  line: u8,
  opposite: Row,
  flap: Flap,
  is_dark: Bool,
  after: Row,
) {
  spec turn = flap.turn(axis, line)
  spec touched = if is_dark { packet.contacts.dark } else { packet.contacts.light }

  require packet.is_exactly(codec, lies), turn.is_permitted(codec.sheet, lies)
  require packet.are_opposite(opposite, codec.squares, axis == 0, line)
  require every k in 0..max_squares {
    after[k]
      == toggle(touched[k], packet.partner(k, is_dark, codec, opposite, flap), k, flap.squares)
  }

  claim codec.describes(after, is_dark, turn.applied(lies))

  spec moved = turn.applied(lies)
  rules.permitted_folds_keep_rules(codec.sheet, lies, turn)
  prove every k in 0..codec.size { codec.tint(k, moved[k]) == codec.tint(k, lies[k]) }
  prove every k in 0..codec.size {
    after[k] < codec.size
      and contacts.is_next(moved, k, after[k], codec.is_dark_near(k, moved[k]) == is_dark)
  } by {
    spec partner = packet.partner(k, is_dark, codec, opposite, flap)
    spec is_nearer = codec.is_dark_near(k, lies[k]) == is_dark
    partner_is_right(codec, packet, lies, axis, line, opposite, flap, is_dark, k)
    face_is_folded(codec.sheet, lies, turn, k, is_nearer, touched[k], partner)
  }

  prove every k in codec.size..max_squares { after[k] == k }
}

proof fn partner_is_right(
  codec: Codec,
  packet: Packet,
  lies: [Lie],
  axis: Int,
  line: u8,
  opposite: Row,
  flap: Flap,
  is_dark: Bool,
  square: Square,
) {
  spec touched = (if is_dark { packet.contacts.dark } else { packet.contacts.light })[square]
  spec partner = packet.partner(square, is_dark, codec, opposite, flap)

  require packet.is_exactly(codec, lies), square < codec.size
  require packet.is_opposite(opposite[square], square, codec.squares, axis == 0, line)

  claim partner < codec.size and (touched == square or partner == touched)
  claim is_partner(
    lies,
    flap.turn(axis, line),
    square,
    codec.is_dark_near(square, lies[square]) == is_dark,
    touched,
    partner,
  )

  spec image = flap.turn(axis, line).mirrored(lies[square])
  contacts.pile_has_one_end(codec, packet.contacts.dark, true, lies)
  prove every k in 0..codec.size {
    lies[k].x == packet.layout.xs[k] and lies[k].y == packet.layout.ys[k]
  }

  prove every k in 0..codec.size {
    is_pile(packet.layout.piles[k], codec.squares, packet.layout)
  }

  if opposite[square] == no_pile {
    prove every other in lies { not other.shares_pile(image) }
  } else {
    spec pile = opposite[square]
    prove pile < codec.size and lies[pile].shares_pile(image) and packet.contacts.dark[pile] == pile
  }
}

proof fn flap_is_folded(
  codec: Codec,
  packet: Packet,
  axis: Int,
  line: u8,
  opposite: Row,
  flap: Flap,
  after: Contacts,
) {
  require packet.is_sound(codec),
    packet.permits(codec, flap, axis, line),
    packet.is_toggled(after, codec, opposite, flap)
  require if packet.is_mapped(codec.squares) {
    packet.are_opposite(opposite, codec.squares, axis == 0, line)
  }

  claim codec.folds_into(packet.contacts.dark, after)

  prove every folding: Folding {
    if packet.is_exactly(codec, folding.lies) { codec.folds_into(packet.contacts.dark, after) }
  } by {
    color_is_folded(codec, packet, folding.lies, axis, line, opposite, flap, true, after.dark)
    color_is_folded(codec, packet, folding.lies, axis, line, opposite, flap, false, after.light)
  }
}
