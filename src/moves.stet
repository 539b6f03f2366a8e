// Makes all the folds of a stack on its contacts, for the search. They're the folds that
// flaps.stet describes, but without twins: of the two sides of a crease, only one is folded whole.
part proofs/moves, proofs/flaps, proofs/landing

import cpu/simd512
import ./contacts { Codec, Contacts, Layout }
import ./rules { Folding, Hold, Lie, Turn, keeps_rules }
import ./row {
  Row, Scattered, all_if, blend, bunch_size, gathered, identity, identity_is_right, pick, row_of,
  scatter, squares_where, squeezed, words_by,
}
import ./sheet {
  Hinges, Length, Sheet, Square, Squares, first_of, has, is_within, max_squares, no_bits_make_zero,
  only,
}
import ./symmetry { Group, Images, swapping_images }

// A fold, with all that's needed to tell where it comes among the folds of any image of the stack.
//
// A stack's folds are in order of their direction (right, left, down, up), then their line, and
// then their swing (forward first). After that comes the whole side, which goes right or down, and
// then the flaps, by the first square of the panels that lead to each.
//
// From the lowest bit up, it has six bits for that square under each of eight motions, and then the
// top ten bits of the numbers from `Move.turns`, before they're adjusted for each image. The
// highest six bits are 0.
pub type Move = distinct u64

const code_shift = 48
const flap_bit: u64 = 1 << 6
const swing_bit: u64 = 1 << 7
const line_shift = 8
const line_bits: u64 = 63 << line_shift
const decreasing_bit: u64 = 1 << 14
const axis_bit: u64 = 1 << 15

pub const turn_bits = 16
pub const move_bits = code_shift + 10

// How each image of a stack has to be mirrored, to get square 0 front up and upright again.
pub data Righting { flips_x: u16, flips_y: u16, turns_over: u16 }

pub inline fn Righting.of(group: Group, layout: Layout) -> Righting {
  (mirrored_x, mirrored_y) =
    (group.starting_in(layout.mirrored_x), group.starting_in(layout.mirrored_y))
  Righting {
    flips_x: u16(mirrored_x ^ group.flips_x),
    flips_y: u16(mirrored_y ^ group.flips_y),
    turns_over: u16(mirrored_x ^ mirrored_y ^ swapping_images),
  }
}

// For each image of the stack, a number of `turn_bits` that puts the move in its order there.
pub inline fn Move.turns<n>(self, transposes: Images, righting: Righting) -> [u64; n] {
  code = (u64(self) >> code_shift) << 6
  flips = if code & axis_bit == 0 { righting.flips_x } else { righting.flips_y }
  flipped = line_bits | ((code & flap_bit) << 8)
  var turns = [u64(0); n]
  for k in 0..n { turns[k] = code | ((u64(self) >> (k / 2 * 6)) & 63) }
  for k in 0..n {
    turns[k] ^= if has(flips, k) { flipped } else { 0 }
  }

  for k in 0..n {
    turns[k] ^= if has(righting.turns_over, k) { swing_bit } else { 0 }
  }

  for k in 0..n {
    turns[k] ^= if has(transposes, k) { axis_bit } else { 0 }
  }

  turns
}

// The stiff pieces that the sheet falls into if the hinges of a crease are cut. `labels` numbers
// them by their first squares, and has 255 beyond the sheet.
data Panels { labels: Row = [255; max_squares], crease: Squares = 0, count: PanelCount = 0 }

type PanelCount = Int where 0 <= it <= max_squares

const remembered_bits = 8

data Flap { squares: Squares, move: Move }

inline fn Flap.is_backward(self) -> Bool { (u64(@move) >> (code_shift + 1)) & 1 == 1 }

// Each core needs its own.
pub type Folder {
  sheet: Sheet,
  // For each byte of a set of squares and each value of it, the first square under each motion.
  firsts: List<[u8; 8]>,
  // Few creases ever occur, so their panels are kept, in a table for each axis.
  remembered: List<Panels>,
  layouts: List<Layout> = [],

  // The moves of the last bunch, the stacks that they make, and where each parent's moves end.
  pub readonly moves: List<Move> = [],
  pub readonly stacks: List<Contacts> = [],
  pub readonly ends: List<Size> = [],
}
  claim @remembered.size == 2 << remembered_bits
  claim every at, panels in @remembered {
    panels.crease == 0 or panels.are_right(@sheet, at >> remembered_bits)
  }

// The panels of one crease, all that has to move with each for either swing, and the flaps.
data Scratch {
  panels: [Squares; max_squares] = [0; max_squares],
  forward: [Squares; max_squares] = [0; max_squares],
  backward: [Squares; max_squares] = [0; max_squares],
  flaps: [Flap; 2 * max_squares + 4] = [Flap { squares: 0, move: Move(0) }; 2 * max_squares + 4],
}

pub fn Folder.new(sheet: Sheet, group: Group) -> Folder {
  var firsts = List.filled(8 * 256, [u8(63); 8])
  for square in 0..sheet.size() {
    (start, bit) = (square / 8 * 256, 1 << (square % 8))
    var moved = [u8(0); 8]
    for k in 0..group.size() / 2 { moved[k] = group.symmetries[2 * k].to[square] }
    for lower in 0..bit {
      var first = firsts[start + lower]
      for k in 0..8 { first[k] = min(first[k], moved[k]) }
      firsts[start + bit + lower] = first
    }
  }

  Folder { sheet, firsts, remembered: List.filled(2 << remembered_bits, Panels {}) }
}

// What the folds of one stack have in common.
data Packet {
  contacts: Contacts,
  layout: Layout,
  light_ends: Row,
  // If the outline fits in a row, each square's cell in reading order, and the pile in each cell.
  cells: Row,
  cell_piles: Row,
}

const no_pile: u8 = 255

// Each stack that was made from a real one is a permitted fold of it, and so is real too.
pub spec fn are_folds_of(stacks: [Contacts], ends: [Size], codec: Codec, darks: [Row]) -> Bool {
  ends.size <= darks.size and stacks.size == (ends.last() else 0) and every i, end in ends {
    end <= stacks.size and every at in (ends.get(i - 1) else 0)..end {
      if codec.is_real(darks[i]) { codec.folds_into(darks[i], stacks[at]) }
    }
  }
}

// Makes every fold of a bunch of stacks.
pub simd fn Folder.fold(edit self, codec: Codec, darks: [Row]) {
  require darks.size <= bunch_size
  claim @ends.size == darks.size
  claim if codec.sheet == @sheet { are_folds_of(@stacks, @ends, codec, darks) }

  simd512.enable()
  var lights = [[u8(0); 2 * max_squares]; bunch_size]
  var piles = [[u8(0); 2 * max_squares]; bunch_size]
  @layouts.clear()
  for i, dark in darks {
    invariant every j in 0..i { is_ready(codec, darks[j], @layouts[j], lights[j], piles[j]) }

    codec.invert(dark, edit lights[i])
    layout = codec.layout(dark)
    cells = blend(codec.outside(dark), cells_of(layout), [64; max_squares])
    scatter(edit piles[i], [no_pile; max_squares], cells, codec.size)
    proof stack_is_ready(codec, dark, layout, lights[i], piles[i], cells)
    @layouts.push(layout)
  }

  @moves.clear()
  @stacks.clear()
  @ends.clear()
  var scratch = Scratch {}
  for i, dark in darks {
    invariant @layouts.size == darks.size and @ends.size == i and @moves.size == @stacks.size

    (layout, light) = (copy @layouts[i], gathered(lights[i]))
    packet = Packet {
      contacts: Contacts { dark, light },
      layout,
      light_ends: codec.pile_ends(light),
      cells: cells_of(layout),
      cell_piles: gathered(piles[i]),
    }

    proof packet_is_sound(codec, packet, lights[i], piles[i])
    @fold_packet(codec, packet, edit scratch)
    @ends.push(@moves.size)
  }
}

inline fn cells_of(layout: Layout) -> Row {
  claim every k in 0..max_squares {
    result[k] == (layout.ys[k] * layout.width + layout.xs[k]) % 256
  }

  width = u8(layout.width)
  row_of(k => layout.ys[k] *% width +% layout.xs[k])
}

inline fn Folder.fold_packet(edit self, codec: Codec, packet: Packet, edit scratch: Scratch) {
  spec is_sound = codec.sheet == old @sheet and packet.is_sound(codec)
  claim @moves.size - @stacks.size == old @moves.size - old @stacks.size
  claim adds_folds(@stacks, old @stacks, codec, packet, is_sound)

  layout = packet.layout
  for axis in 0..2 {
    invariant @moves.size - @stacks.size == old @moves.size - old @stacks.size
    invariant adds_folds(@stacks, old @stacks, codec, packet, is_sound)

    is_sideways = axis == 0
    strips = blend(if is_sideways { u64.max_value() } else { 0 }, layout.xs, layout.ys)
    mirrored = if is_sideways { layout.mirrored_x } else { layout.mirrored_y }
    hinges = if is_sideways { @sheet.hinges.east } else { @sheet.hinges.south }

    // A square's own hinge is on its right or bottom edge, until the square is mirrored.
    lines = blend(mirrored, strips, row_of(k => strips[k] +% 1))
    var remaining = hinges
    while remaining != 0 {
      invariant is_within(remaining, hinges)
      invariant @moves.size - @stacks.size == old @moves.size - old @stacks.size
      invariant adds_folds(@stacks, old @stacks, codec, packet, is_sound)

      line = lines[first_of(remaining)]
      crease = hinges & squares_where(k => lines[k] == line)
      prove has_bit(crease, first_of(remaining))
      remaining &= ~crease
      before = codec.squares & squares_where(k => strips[k] < line)
      prove if is_sound { is_crease(@sheet, layout, axis, line, crease, before) }
      count = @find_flaps(codec, packet, axis, line, crease, before, edit scratch)
      opposite = opposite_piles(codec.squares, packet, is_sideways, strips, line)
      spec earlier = @stacks
      @make_folds(codec, packet, opposite, scratch.flaps[..count])
      prove every at in earlier.size..@stacks.size {
        if is_sound { codec.folds_into(packet.contacts.dark, @stacks[at]) }
      } by {
        flap_is_folded(
          codec,
          packet,
          axis,
          line,
          opposite,
          scratch.flaps[at - earlier.size],
          @stacks[at],
        )
      }
    }
  }
}

inline fn Folder.panels_of(edit self, axis: Int, crease: Squares) -> Int {
  require 0 <= axis < 2
  claim 0 <= result < @remembered.size and @remembered[result].crease == crease
  claim crease == 0 or @remembered[result].are_right(@sheet, axis)

  at = (axis << remembered_bits) + Int((crease *% 0x9e37_79b9_7f4a_7c15) >> (64 - remembered_bits))
  if @remembered[at].crease != crease { @remembered[at] = find_panels(@sheet, axis, crease) }
  at
}

fn hinges_on(axis: Int, crease: Squares) -> Hinges {
  if axis == 0 { Hinges { east: crease } } else { Hinges { south: crease } }
}

fn find_panels(sheet: Sheet, axis: Int, crease: Squares) -> Panels {
  claim result.crease == crease and result.are_right(sheet, axis)

  severed = hinges_on(axis, crease)
  var panels = Panels { crease }, remaining = sheet.squares()
  while remaining != 0 {
    invariant panels.crease == crease and panels.are_right_but_for(remaining, sheet, axis)

    panel = sheet.piece(only(first_of(remaining)), severed)
    proof panel_is_right(sheet, panels, remaining, axis, panel)
    panels.labels = blend(panel, [u8(panels.count); max_squares], panels.labels)
    panels.count += 1
    remaining &= ~panel
  }

  panels
}

// Lists the flaps of one crease in `scratch`, and returns their number. `before` has the squares on
// its left, or above it.
inline fn Folder.find_flaps(
  edit self,
  codec: Codec,
  packet: Packet,
  axis: Int,
  line: u8,
  crease: Squares,
  before: Squares,
  edit scratch: Scratch,
) -> Int {
  claim 0 <= result <= scratch.flaps.size
  claim if codec.sheet == @sheet and is_crease(@sheet, packet.layout, axis, line, crease, before) {
    every i in 0..result { packet.permits(codec, scratch.flaps[i], axis, line) }
  }

  spec is_sound =
    codec.sheet == @sheet and is_crease(@sheet, packet.layout, axis, line, crease, before)
  code = ((u64(axis) * axis_bit) | (u64(line) << line_shift)) << (code_shift - 6)
  backward_code = swing_bit << (code_shift - 6)
  after = codec.squares & ~before

  // If the other side is empty, folding all of this one would only turn the packet over.
  scratch.flaps[0] = Flap { squares: before, move: Move(code) }
  scratch.flaps[1] = Flap { squares: before, move: Move(code | backward_code) }
  var found = 2 * Int((before != 0) & (after != 0))
  proof if is_sound {
    side_is_permitted(codec, packet, axis, line, crease, before, scratch.flaps[0])
    side_is_permitted(codec, packet, axis, line, crease, before, scratch.flaps[1])
  }

  at = @panels_of(axis, crease)
  (labels, count) = (@remembered[at].labels, @remembered[at].count)
  if count == found { return found }

  (dark, light, dark_near) = (packet.contacts.dark, packet.contacts.light, packet.layout.dark_near)
  (below, above) =
    (pick(labels, blend(dark_near, light, dark)), pick(labels, blend(dark_near, dark, light)))
  scratch.close(labels, count, below, above)
  spec panels = @remembered[at]
  for i in 0..count {
    // Each flap that's been listed so far is a permitted one.
    invariant if is_sound {
      every j in 0..found { packet.permits(codec, scratch.flaps[j], axis, line) }
    }

    // Panels that drag each other along have the same flaps, so only the first of them counts.
    leading = scratch.forward[i] & scratch.backward[i]
    is_first = leading & (u64(0) -% leading) & scratch.panels[i] != 0
    is_before = leading & before != 0
    side = if is_before { before } else { after }
    direction = if is_before { 0 } else { decreasing_bit }
    firsts = @first_squares(leading)
    move = code | ((flap_bit | direction) << (code_shift - 6)) | firsts
    forward = Flap { squares: scratch.forward[i], move: Move(move) }
    backward = Flap { squares: scratch.backward[i], move: Move(move | backward_code) }
    prove not forward.is_backward() and backward.is_backward()
    proof if is_sound {
      flap_is_permitted(
        codec, packet, axis, line, before, panels, below, scratch.forward, i, forward,
      )
      flap_is_permitted(
        codec, packet, axis, line, before, panels, above, scratch.backward, i, backward,
      )
    }

    scratch.flaps[found] = forward
    found += Int(is_first & (forward.squares != side))
    scratch.flaps[found] = backward
    found += Int(is_first & (backward.squares != side))
  }

  found
}

inline fn labeled(labels: Row, label: Square) -> Squares {
  claim every k in 0..max_squares { has_bit(result, k) == (labels[k] == label) }

  byte = u8(label)
  squares_where(k => labels[k] == byte)
}

// Finds all that has to move with each panel, given the label of the square that's `below` and
// `above` each square. This is Warshall's transitive closure.
inline fn Scratch.close(edit self, labels: Row, count: PanelCount, below: Row, above: Row) {
  claim every i in 0..count { @panels[i] == labeled(labels, i) }
  claim are_closed(@forward, labels, below, count, count)
  claim are_closed(@backward, labels, above, count, count)

  if count <= 8 {
    // This is the usual case, and fits in registers.
    var forward = [u64(0); 8], backward = [u64(0); 8]
    for i in 0..count {
      invariant every j in 0..i { @panels[j] == labeled(labels, j) }
      invariant every j in 0..i { forward[j] == dragged(labels, below, j) }
      invariant every j in 0..i { backward[j] == dragged(labels, above, j) }

      panel = labeled(labels, i)
      @panels[i] = panel
      (lifted, lowered) = (panel | labeled(below, i), panel | labeled(above, i))
      for k in 0..8 {
        forward[k] = if has(only(i), k) { lifted } else { forward[k] }
      }

      for k in 0..8 {
        backward[k] = if has(only(i), k) { lowered } else { backward[k] }
      }
    }

    proof closure_starts(forward, labels, below, count)
    proof closure_starts(backward, labels, above, count)
    for i in 0..count {
      // A flap that has part of one of the first i panels has the whole flap of that panel.
      invariant are_closed(forward, labels, below, count, i)
      invariant are_closed(backward, labels, above, count, i)

      spec before = (forward, backward)
      (panel, at) = (@panels[i], [u64(i); 8])
      (lifted, lowered) =
        (words_by(k => forward[Int(at[k] & 7)]), words_by(k => backward[Int(at[k] & 7)]))
      for k in 0..8 {
        forward[k] = if forward[k] & panel != 0 { forward[k] | lifted[k] } else { forward[k] }
      }

      for k in 0..8 {
        backward[k] = if backward[k] & panel != 0 { backward[k] | lowered[k] } else { backward[k] }
      }

      proof closure_grows(before.0, forward, labels, below, count, i)
      proof closure_grows(before.1, backward, labels, above, count, i)
    }

    for k in 0..8 { (@forward[k], @backward[k]) = (forward[k], backward[k]) }
    return
  }

  for i in 0..count {
    invariant every j in 0..i { @panels[j] == labeled(labels, j) }
    invariant every j in 0..i { @forward[j] == dragged(labels, below, j) }
    invariant every j in 0..i { @backward[j] == dragged(labels, above, j) }

    panel = labeled(labels, i)
    @panels[i] = panel
    @forward[i] = panel | labeled(below, i)
    @backward[i] = panel | labeled(above, i)
  }

  proof closure_starts(@forward, labels, below, count)
  proof closure_starts(@backward, labels, above, count)
  for i in 0..count {
    // The same holds here.
    invariant are_closed(@forward, labels, below, count, i)
    invariant are_closed(@backward, labels, above, count, i)

    spec before = (@forward, @backward)
    (panel, lifted, lowered) = (@panels[i], @forward[i], @backward[i])
    for start in 0..count by 8 {
      invariant every j in 0..max_squares {
        @forward[j] == if j < start { grown(before.0[j], panel, lifted) } else { before.0[j] }
      }

      invariant every j in 0..max_squares {
        @backward[j] == if j < start { grown(before.1[j], panel, lowered) } else { before.1[j] }
      }

      for k in 0..8 {
        @forward[start + k] |= if @forward[start + k] & panel != 0 { lifted } else { 0 }
      }

      for k in 0..8 {
        @backward[start + k] |= if @backward[start + k] & panel != 0 { lowered } else { 0 }
      }
    }

    proof closure_grows(before.0, @forward, labels, below, count, i)
    proof closure_grows(before.1, @backward, labels, above, count, i)
  }
}

inline fn Folder.first_squares(self, squares: Squares) -> u64 {
  claim result >> code_shift == 0

  firsts = @firsts[..8 * 256]
  var first = [u8(63); 8]
  for byte in 0..8 {
    invariant every k in 0..8 { first[k] < 64 }

    if byte == 4 and @sheet.size() <= 32 { break }
    part = firsts[256 * byte + Int((squares >> (8 * byte)) & 255)]
    for k in 0..8 { first[k] = min(first[k], part[k]) }
  }

  proof loaded_word_has_bytes(first, 0)
  squeezed(first.load_le64(0), 6)
}

// For each square, the pile that's its mirror image in a line, or `no_pile`.
inline fn opposite_piles(
  squares: Squares,
  packet: Packet,
  is_sideways: Bool,
  strips: Row,
  line: u8,
) -> Row {
  claim if packet.is_mapped(squares) and strips == packet.strips(is_sideways) {
    packet.are_opposite(result, squares, is_sideways, line)
  }

  layout = packet.layout
  twice = 2 * line
  mirrored = row_of(k => twice -% 1 -% strips[k])
  if layout.width * layout.height > max_squares {
    return search_piles(
      squares,
      layout,
      if is_sideways { mirrored } else { layout.xs },
      if is_sideways { layout.ys } else { mirrored },
    )
  }

  (span, stride) = if is_sideways {
    (u8(layout.width), u8(1))
  } else {
    (u8(layout.height), u8(layout.width))
  }

  piles =
    pick(packet.cell_piles, row_of(k => packet.cells[k] +% (mirrored[k] -% strips[k]) *% stride))
  opposite = row_of(k => if mirrored[k] < span { piles[k] } else { no_pile })
  prove every k in 0..max_squares {
    if packet.is_mapped(squares) and strips == packet.strips(is_sideways) and has_bit(squares, k) {
      packet.is_opposite(opposite[k], k, squares, is_sideways, line)
    }
  } by {
    cell_is_opposite(packet, squares, is_sideways, line, k, mirrored[k], stride, piles[k])
  }

  opposite
}

// Slits can let a packet sprawl over more cells than a row has.
simd fn search_piles(squares: Squares, layout: Layout, xs: Row, ys: Row) -> Row {
  claim every k in 0..max_squares { is_pile_at(result[k], xs[k], ys[k], squares, layout) }

  var piles = [no_pile; max_squares]
  var remaining = squares & squares_where(k => layout.piles[k] == identity[k])
  proof identity_is_right()
  while remaining != 0 {
    invariant every k in 0..max_squares {
      if has_bit(remaining, k) { has_bit(squares, k) and layout.piles[k] == k }
    }

    invariant every k in 0..max_squares {
      is_pile_at(piles[k], xs[k], ys[k], squares & ~remaining, layout)
    }

    pile = first_of(remaining)
    (x, y) = (layout.xs[pile], layout.ys[pile])
    piles = row_of(k => if (xs[k] == x) & (ys[k] == y) { u8(pile) } else { piles[k] })
    remaining &= ~only(pile)
  }

  piles
}

// A fold breaks the contacts between its flap and the rest, and makes one for each pile that lands
// on another. Either way, a face changes just if its partner is on the other side of that divide.
inline fn Folder.make_folds(edit self, codec: Codec, packet: Packet, opposite: Row, flaps: [Flap]) {
  claim @moves.size == old @moves.size + flaps.size
  claim adds_flaps(@stacks, old @stacks, codec, packet, opposite, flaps)

  (dark, light, dark_near) = (packet.contacts.dark, packet.contacts.light, packet.layout.dark_near)
  facing = squares_where(k => opposite[k] != no_pile)
  (dark_meets, light_meets) = (facing & codec.outside(dark), facing & codec.outside(light))
  light_ends = pick(packet.light_ends, opposite)
  for flap in flaps {
    dark_leads = dark_near ^ all_if(flap.is_backward())
    folded = Contacts {
      dark: toggled(dark, blend(dark_meets & dark_leads, light_ends, dark), flap.squares),
      light: toggled(light, blend(light_meets & ~dark_leads, opposite, light), flap.squares),
    }

    prove every k in 0..max_squares {
      has_bit(dark_leads, k) == (has_bit(dark_near, k) != flap.is_backward())
    }

    prove packet.is_toggled(folded, codec, opposite, flap)

    @stacks.push(folded)
    @moves.push(flap.move)
  }
}

inline fn toggled(touched: Row, partners: Row, flap: Squares) -> Row {
  claim every k in 0..max_squares { result[k] == toggle(touched[k], partners[k], k, flap) }

  moving = blend(flap, [u8(255); max_squares], [u8(0); max_squares])
  partner_moves = pick(moving, partners)
  row_of(k => touched[k] ^ ((moving[k] ^ partner_moves[k]) & (partners[k] ^ identity[k])))
}
