// The ways to mirror or turn a sheet onto itself, slits and all.
//
// Each of them takes any stack to another that needs just as many folds, which is called its image.
// Every sheet has at least two, since all the mountain folds can be swapped with the valley folds.
// An uncut square sheet has 16. The search keeps one stack of each such family, or orbit.
part proofs/symmetry

import ./contacts { Codec, Contacts }
import ./row { Row, all_if, blend, identity, pick, row_of, squares_where }
import ./rules { Folding, Lie, has_each_once, hinges_cross, is_uncrossed, is_untorn, keeps_rules }
import ./sheet { Sheet, Square, Squares, has, max_squares }

pub const max_images = 16

// A symmetry's position in its group. Number 0 changes nothing, and the odd ones swap the sides.
pub type Image = Int where 0 <= it < max_images

// A set of images, with a bit for each.
pub type Images = u64

// The flips come first, and then rows may be swapped with columns.
pub data Motion { flips_x: Bool, flips_y: Bool, transposes: Bool }

pub data Symmetry {
  motion: Motion,
  swaps_sides: Bool,
  to: Row,    // Where each square goes.
  from: Row,  // Which square comes to each place.
  // Every square if dark faces become light ones, and otherwise none.
  recolored: Squares,
}

// What each dark face touches in the stack's image.
pub inline fn Symmetry.apply(self, contacts: Contacts) -> Row {
  claim every k in 0..max_squares {
    result[k]
      == @to[
        (if has_bit(@recolored, @from[k] % 64) { contacts.light } else { contacts.dark })[@from[k]
            % 64]
          % 64
      ]
  }

  pick(@to, pick(blend(@recolored, contacts.light, contacts.dark), @from))
}

pub inline fn Symmetry.moved(self, squares: Squares) -> Squares {
  marked = pick(blend(squares, [u8(1); 64], [u8(0); 64]), @from)
  squares_where(k => marked[k] != 0)
}

// Whether it renumbers the squares as its motion says, with a hinge behind every hinge.
fn Symmetry.suits(self, sheet: Sheet) -> Bool {
  (@recolored == 0 or @recolored == u64.max_value()) and every k in 0..max_squares {
    @to[k] < max_squares
      and @from[k] < max_squares
      and @from[@to[k]] == k
      and @to[@from[k]] == k
      and if k < sheet.size() { @suits_square(sheet, k) } else { @to[k] == k }
  }
}

fn Symmetry.suits_square(self, sheet: Sheet, square: Square) -> Bool {
  changes_color = is_dark(sheet, @from[square]) != is_dark(sheet, square)
  @from[square] < sheet.size()
    and (@recolored != 0) == (changes_color != @swaps_sides)
    and (not has(sheet.hinges.east, square) or @keeps_hinge(sheet, square, square + 1, true))
    and (not has(sheet.hinges.south, square)
      or @keeps_hinge(sheet, square, square + sheet.columns, false))
}

fn is_dark(sheet: Sheet, square: Int) -> Bool {
  (square % sheet.columns + square / sheet.columns) % 2 == 0
}

fn Symmetry.keeps_hinge(self, sheet: Sheet, a: Square, b: Square, is_sideways: Bool) -> Bool {
  was_sideways = is_sideways != @motion.transposes
  is_flipped = if was_sideways { @motion.flips_x } else { @motion.flips_y }
  (first, second) = if is_flipped { (@from[b], @from[a]) } else { (@from[a], @from[b]) }
  (hinges, step) = if was_sideways {
    (sheet.hinges.east, 1)
  } else {
    (sheet.hinges.south, Int(sheet.columns))
  }

  first < max_squares and has(hinges, first) and second == first + step
}

// Whether the first changes nothing, and `after` says what any two make, with no repeats in a row.
fn is_group(symmetries: [Symmetry], after: [[u8; max_images]]) -> Bool {
  size = symmetries.size
  0 < size <= max_images
    and after.size == size
    and symmetries[0].to == identity
    and symmetries[0].recolored == 0
    and every first in 0..size {
      every second in 0..size {
        after[first][second] < size
          and symmetries[after[first][second]].is_made_of(symmetries[first], symmetries[second])
          and (any other in 0..size { after[first][other] == second })
          and every other in 0..second { after[first][other] != after[first][second] }
      }
    }
}

fn Symmetry.is_made_of(self, first: Symmetry, second: Symmetry) -> Bool {
  @to == pick(second.to, first.to) and @recolored == first.recolored ^ second.recolored
}

// The `where` is checked when a group is made, and the proofs start from that.
pub type Group {
  pub readonly sheet: Sheet,
  pub readonly symmetries: List<Symmetry>,
  // after[first][second] is the same as applying those two in turn.
  pub readonly after: List<[u8; max_images]>,

  // Each of these has the images that do what it says.
  pub readonly flips_x: Images,
  pub readonly flips_y: Images,
  pub readonly transposes: Images,
  corners: Row,  // The square that each image makes square 0.
} where is_group(symmetries, after) and every symmetry in symmetries { symmetry.suits(sheet) }

// So the search can keep any image of a real stack in its place.
pub proof fn images_are_real(group: Group, codec: Codec, stack: Contacts, image: Image) {
  require codec.sheet == group.sheet, image < group.size()
  require codec.is_real(stack.dark), contacts.is_inverse(stack.dark, stack.light)
  claim codec.is_real(group.symmetries[image].apply(stack))

  image_is_real(codec, group.symmetries[image], stack)
}

// So an orbit is never kept twice. Nor are two taken for one, since a leader is one of the images.
pub proof fn images_have_one_leader(
  group: Group,
  stack: Contacts,
  image: Image,
  leader: Leader,
  other: Leader,
) {
  require image < group.size(), group.is_leader(leader, stack)
  require group.is_leader(other, group.symmetries[image].image_of(stack))
  claim other.dark == leader.dark

  leaders_agree(group, stack, image, leader, other)
}

pub const swapping_images: Images = 0xaaaa

pub fn Group.new(sheet: Sheet) -> Group {
  var symmetries = List<Symmetry>()
  for i in 0..8 {
    motion = Motion { flips_x: i & 1 != 0, flips_y: i & 2 != 0, transposes: i & 4 != 0 }
    to = moved_squares(sheet, motion) else continue
    if symmetries.any(other => other.to == to) { continue }  // A strip is its own mirror image.

    from = row_of(square => u8(to.find(u8(square)) else panic("every square is reached")))
    is_odd = (to[0] % sheet.columns + to[0] / sheet.columns) % 2 == 1
    for swaps in [false, true] {
      recolored = if is_odd != swaps { u64.max_value() } else { 0 }
      symmetries.push(Symmetry { motion, swaps_sides: swaps, to, from, recolored })
    }
  }

  var after = List.filled(symmetries.size, [u8(0); max_images])
  for i, first in symmetries {
    for j, second in symmetries {
      (to, swaps) = (pick(second.to, first.to), first.swaps_sides != second.swaps_sides)
      whole = symmetries.find_where(each => each.swaps_sides == swaps and each.to == to)
        else panic("two symmetries make a third")
      after[i][j] = u8(whole)
    }
  }

  Group {
    sheet,
    after,
    flips_x: images_where(symmetries, motion => motion.flips_x),
    flips_y: images_where(symmetries, motion => motion.flips_y),
    transposes: images_where(symmetries, motion => motion.transposes),
    corners: row_of(k => symmetries[k % symmetries.size].from[0]),
    symmetries,
  }
}

fn images_where(symmetries: [Symmetry], test: fn(Motion) -> Bool) -> Images {
  squares_where(k => k < symmetries.size and test(symmetries[k].motion))
}

// Returns none unless the motion takes every hinge to a hinge.
fn moved_squares(sheet: Sheet, motion: Motion) -> Row? {
  if motion.transposes and sheet.columns != sheet.rows { return none }
  var to = identity
  for square in 0..sheet.size() {
    (column, row) = (square % sheet.columns, square / sheet.columns)
    x = if motion.flips_x { sheet.columns - 1 - column } else { column }
    y = if motion.flips_y { sheet.rows - 1 - row } else { row }
    to[square] = u8(if motion.transposes { x * sheet.columns + y } else { y * sheet.columns + x })
  }

  for square in 0..sheet.size() {
    for (hinges, step) in [(sheet.hinges.east, 1), (sheet.hinges.south, Int(sheet.columns))] {
      if has(hinges, square) and not is_joined(sheet, to[square], to[square + step]) { return none }
    }
  }

  to
}

// The squares have to be neighbors.
fn is_joined(sheet: Sheet, a: Square, b: Square) -> Bool {
  has(
    if a / sheet.columns == b / sheet.columns { sheet.hinges.east } else { sheet.hinges.south },
    min(a, b),
  )
}

pub inline fn Group.size(self) -> Size { @symmetries.size }

// The images that make one of these squares into square 0.
pub inline fn Group.starting_in(self, squares: Squares) -> Images {
  marked = pick(blend(squares, [u8(1); 64], [u8(0); 64]), @corners)
  squares_where(k => marked[k] != 0) & ((u64(1) << @size()) - 1)
}

inline fn differences(a: Row, b: Row) -> Squares {
  claim every k in 0..max_squares { has_bit(result, k) == (a[k] != b[k]) }

  squares_where(k => a[k] != b[k])
}

// The symmetries that leave a stack as it is.
pub inline fn Group.unchanging(self, contacts: Contacts) -> Images {
  claim every k in 0..64 {
    has_bit(result, k) == (k < @size() and @image(k, contacts) == contacts.dark)
  }

  var found: Images = 0
  for image, symmetry in @symmetries {
    invariant every k in 0..64 {
      has_bit(found, k) == (k < image and @image(k, contacts) == contacts.dark)
    }

    dark = symmetry.apply(contacts)
    found |= u64(Int(differences(dark, contacts.dark) == 0)) << image
  }

  found
}

// The image that stands for a stack's whole orbit, and a symmetry that makes it. If the stack is
// symmetric, others make it too.
pub data Leader { dark: Row, way: Image, is_symmetric: Bool }

// The leader is the image with the least summary, which says which squares touch a later one. `n`
// is the group's size.
pub inline fn Group.leader<n>(self, contacts: Contacts) -> Leader {
  claim if n == @size() and is_small(contacts.dark) { @is_leader(result, contacts) }

  spec is_sound = n == @size() and is_small(contacts.dark)
  proof if is_sound { first_image_is_itself(self, contacts) }
  symmetries = @symmetries[..n]
  var first = u64.max_value(), last = u64.max_value()
  for image in 0..n {
    // Both have the least summary so far, with the first image that has it and with the last.
    invariant if is_sound { @are_least(first, last, contacts, image) }

    dark = if image == 0 { contacts.dark } else { symmetries[image].apply(contacts) }
    summary = summary_of(dark)
    proof if is_sound { least_are_kept(self, contacts, first, last, image, summary) }
    first = min(first, summary | u64(image))
    last = min(last, summary | u64(15 - image))
  }

  way = Int(first & 15)
  proof if is_sound { ties_show(self, contacts, first, last) }
  if first ^ last != 15 { return @least_image(contacts) }
  Leader { dark: symmetries[way].apply(contacts), way, is_symmetric: false }
}

inline fn summary_of(dark: Row) -> u64 {
  claim result % 16 == 0

  squares_where(k => dark[k] > identity[k]) <<% 4
}

// Where summaries tie, the leader is the least image, with the last square as the most significant.
inline fn Group.least_image(self, contacts: Contacts) -> Leader {
  claim if is_small(contacts.dark) { @is_least_image(result, contacts) }

  proof if is_small(contacts.dark) { first_image_is_itself(self, contacts) }
  var least = contacts.dark, ways: Images = 1
  for image in 1..@size() {
    invariant if is_small(contacts.dark) { @is_least_so_far(least, ways, contacts, image) }

    dark = @symmetries[image].apply(contacts)
    (less, more) = (lower_squares(dark, least), lower_squares(least, dark))
    proof rows_compare(dark, least, less, more)
    spec before = (least, ways)
    least = blend(all_if(less > more), dark, least)
    ways = (ways & ~all_if(less > more)) | (u64(Int(less >= more)) << image)
    prove least == if less > more { dark } else { before.0 }
    prove every k in 0..64 {
      has_bit(ways, k) == ((has_bit(before.1, k) and less <= more) or (k == image and less >= more))
    }

    proof if is_small(contacts.dark) {
      least_is_kept(self, contacts, before.0, before.1, least, ways, image)
    }
  }

  proof if is_small(contacts.dark) { bits_are_counted(ways) }
  Leader { dark: least, way: ways.trailing_zeros(), is_symmetric: ways.count_ones() > 1 }
}

inline fn lower_squares(a: Row, b: Row) -> Squares {
  claim every k in 0..max_squares { has_bit(result, k) == (a[k] < b[k]) }

  squares_where(k => a[k] < b[k])
}
