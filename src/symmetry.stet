// The ways to mirror or turn a sheet onto itself, slits and all.
//
// Each of them takes any stack to another that needs just as many folds, which is called its image.
// Every sheet has at least two, since all the mountain folds can be swapped with the valley folds.
// An uncut square sheet has 16. The search keeps one stack of each such family, or orbit.
import ./contacts { Contacts }
import ./row { Row, all_if, blend, identity, pick, row_of, squares_where }
import ./sheet { Sheet, Square, Squares, has }

pub const max_images = 16

// A symmetry's position in its group. Number 0 changes nothing, and the odd ones swap the sides.
pub type Image = Int where 0 <= it < max_images

// A set of images, with a bit for each.
pub type Images = u64

// The flips come first, and then rows may be swapped with columns.
pub data Motion { flips_x: Bool, flips_y: Bool, transposes: Bool }

pub data Symmetry {
  motion: Motion,
  swaps_sides: Bool,
  to: Row,    // Where each square goes.
  from: Row,  // Which square comes to each place.
  // Every square if dark faces become light ones, and otherwise none.
  recolored: Squares,
}

// What each dark face touches in the stack's image.
pub inline fn Symmetry.apply(self, contacts: Contacts) -> Row {
  pick(@to, pick(blend(@recolored, contacts.light, contacts.dark), @from))
}

pub inline fn Symmetry.moved(self, squares: Squares) -> Squares {
  marked = pick(blend(squares, [u8(1); 64], [u8(0); 64]), @from)
  squares_where(k => marked[k] != 0)
}

pub type Group {
  pub readonly symmetries: List<Symmetry>,
  // after[first][second] is the same as applying those two in turn.
  pub readonly after: List<[u8; max_images]>,

  // Each of these has the images that do what it says.
  pub readonly flips_x: Images,
  pub readonly flips_y: Images,
  pub readonly transposes: Images,
  corners: Row,  // The square that each image makes square 0.
}

pub const swapping_images: Images = 0xaaaa

pub fn Group.new(sheet: Sheet) -> Group {
  var symmetries = List<Symmetry>()
  for i in 0..8 {
    motion = Motion { flips_x: i & 1 != 0, flips_y: i & 2 != 0, transposes: i & 4 != 0 }
    to = moved_squares(sheet, motion) else continue
    if symmetries.any(other => other.to == to) { continue }  // A strip is its own mirror image.

    from = row_of(square => u8(to.find(u8(square)) else panic("every square is reached")))
    is_odd = (to[0] % sheet.columns + to[0] / sheet.columns) % 2 == 1
    for swaps in [false, true] {
      recolored = if is_odd != swaps { u64.max_value() } else { 0 }
      symmetries.push(Symmetry { motion, swaps_sides: swaps, to, from, recolored })
    }
  }

  var after = List.filled(symmetries.size, [u8(0); max_images])
  for i, first in symmetries {
    for j, second in symmetries {
      (to, swaps) = (pick(second.to, first.to), first.swaps_sides != second.swaps_sides)
      whole = symmetries.find_where(each => each.swaps_sides == swaps and each.to == to)
        else panic("two symmetries make a third")
      after[i][j] = u8(whole)
    }
  }

  Group {
    after,
    flips_x: images_where(symmetries, motion => motion.flips_x),
    flips_y: images_where(symmetries, motion => motion.flips_y),
    transposes: images_where(symmetries, motion => motion.transposes),
    corners: row_of(k => symmetries[k % symmetries.size].from[0]),
    symmetries,
  }
}

fn images_where(symmetries: [Symmetry], test: fn(Motion) -> Bool) -> Images {
  squares_where(k => k < symmetries.size and test(symmetries[k].motion))
}

// Returns none unless the motion takes every hinge to a hinge.
fn moved_squares(sheet: Sheet, motion: Motion) -> Row? {
  if motion.transposes and sheet.columns != sheet.rows { return none }
  var to = identity
  for square in 0..sheet.size() {
    (column, row) = (square % sheet.columns, square / sheet.columns)
    x = if motion.flips_x { sheet.columns - 1 - column } else { column }
    y = if motion.flips_y { sheet.rows - 1 - row } else { row }
    to[square] = u8(if motion.transposes { x * sheet.columns + y } else { y * sheet.columns + x })
  }

  for square in 0..sheet.size() {
    for (hinges, step) in [(sheet.hinges.east, 1), (sheet.hinges.south, Int(sheet.columns))] {
      if has(hinges, square) and not is_joined(sheet, to[square], to[square + step]) { return none }
    }
  }

  to
}

// The squares have to be neighbors.
fn is_joined(sheet: Sheet, a: Square, b: Square) -> Bool {
  has(
    if a / sheet.columns == b / sheet.columns { sheet.hinges.east } else { sheet.hinges.south },
    min(a, b),
  )
}

pub inline fn Group.size(self) -> Size { @symmetries.size }

// The images that make one of these squares into square 0.
pub inline fn Group.starting_in(self, squares: Squares) -> Images {
  marked = pick(blend(squares, [u8(1); 64], [u8(0); 64]), @corners)
  squares_where(k => marked[k] != 0) & ((u64(1) << @size()) - 1)
}

// The symmetries that leave a stack as it is.
pub inline fn Group.unchanging(self, contacts: Contacts) -> Images {
  var found: Images = 0
  for image, symmetry in @symmetries {
    dark = symmetry.apply(contacts)
    found |= u64(Int(squares_where(k => dark[k] != contacts.dark[k]) == 0)) << image
  }

  found
}

// The image that stands for a stack's whole orbit, and a symmetry that makes it. If the stack is
// symmetric, others make it too.
pub data Leader { dark: Row, way: Image, is_symmetric: Bool }

// The leader is the image with the least summary, which says which squares touch a later one. `n`
// is the group's size.
pub inline fn Group.leader<n>(self, contacts: Contacts) -> Leader {
  symmetries = @symmetries[..n]
  var first = u64.max_value(), last = u64.max_value()
  for image in 0..n {
    dark = if image == 0 { contacts.dark } else { symmetries[image].apply(contacts) }
    summary = squares_where(k => dark[k] > identity[k]) <<% 4
    first = min(first, summary | u64(image))
    last = min(last, summary | u64(15 - image))
  }

  way = Int(first & 15)
  if first ^ last != 15 { return @least_image(contacts) }
  Leader { dark: symmetries[way].apply(contacts), way, is_symmetric: false }
}

// Where summaries tie, the leader is the least image, with the last square as the most significant.
inline fn Group.least_image(self, contacts: Contacts) -> Leader {
  var least = contacts.dark, ways: Images = 1
  for image in 1..@size() {
    dark = @symmetries[image].apply(contacts)
    less = squares_where(k => dark[k] < least[k])
    more = squares_where(k => dark[k] > least[k])
    least = blend(all_if(less > more), dark, least)
    ways = (ways & ~all_if(less > more)) | (u64(Int(less >= more)) << image)
  }

  Leader { dark: least, way: ways.trailing_zeros(), is_symmetric: ways.count_ones() > 1 }
}
