// The sets of slits that can be added to a sheet, in the order that they're tried: fewest slits,
// then least total length, then by their numbers. There can be billions, so they're never listed.
import ./grid { Point }
import ./sheet { Sheet, Slit }

pub type SlitCount = Int where 1 <= it <= 4

// A sheet, and the slits that were added to it. Those are sorted, each with its top or left end
// first.
pub data Slitted { sheet: Sheet, added: List<Slit> }

// The sheet is the `original` with just the added slits, which miss its keeps and leave it whole.
pub spec fn Slitted.comes_from(self, original: Sheet) -> Bool {
  @sheet.is_cut_from(original, @added) and (@added.is_empty() or @sheet.is_in_one_piece())
}

// Returns none unless the slits may be added together.
fn with_slits(original: Sheet, added: [Slit]) -> Slitted? {
  claim if result is some(slitted) { slitted.comes_from(original) and slitted.added == added }

  var sheet = original
  for i, slit in added {
    invariant sheet.is_cut_from(original, added[..i]) and (i == 0 or sheet.is_in_one_piece())

    is_joined = sheet.is_joined_along(slit) catch _ { return none }
    if not is_joined or added.any(other => continues(slit, other)) { return none }
    sheet.cut(slit) catch _ { return none }
  }

  Slitted { sheet, added: copy added }
}

// Whether a slit starts where another ends on the same line, so that they're really one.
fn continues(slit: Slit, other: Slit) -> Bool {
  slit.from == other.to and (slit.to.x == other.from.x or slit.to.y == other.from.y)
}

fn length_of(slit: Slit) -> Int { slit.to.x - slit.from.x + slit.to.y - slit.from.y }

// Every slit that could be added by itself, sorted by its numbers.
fn single_slits(sheet: Sheet) -> List<Slit> {
  var lines = List<Slit>()
  for x in 0..sheet.columns {
    for y in 0..sheet.rows {
      from = Point { x, y }
      for end in y + 1..=sheet.rows { lines.push(Slit { from, to: Point { x, y: end } }) }
      for end in x + 1..=sheet.columns { lines.push(Slit { from, to: Point { x: end, y } }) }
    }
  }

  lines.filter(line => with_slits(sheet, [line]) is not none)
}

// This is a backtracking search for the sets that have `count` slits and this total `length`.
pub type SlitSets {
  pub readonly sheet: Sheet,
  pub readonly most: SlitCount,
  singles: List<Slit>,
  longest: Int,
  count: Size = 0,
  length: Int = 0,
  chosen: List<Size> = [],  // These are positions in `singles`, in rising order.
  untried: Size = 0,        // The next choice is at this position or later.
}

pub fn SlitSets.new(sheet: Sheet, most: SlitCount) -> SlitSets {
  singles = single_slits(sheet)
  SlitSets { sheet, most, singles, longest: singles.map(length_of).max() else 0 }
}

// The first set is the empty one.
pub fn SlitSets.next(edit self) -> Slitted? {
  claim @sheet == old @sheet and @most == old @most
  claim if result is some(slitted) { slitted.comes_from(@sheet) and slitted.added.size <= @most }

  while @count <= @most {
    added = @chosen.map(position => @singles[position])
    if added.size == @count {
      @backtrack()
      return with_slits(@sheet, added) else panic("each choice was checked")
    }

    if @next_choice(added) is some(position) {
      @chosen.push(position)
      @untried = position + 1
    } else {
      @backtrack()
    }
  }

  none
}

// Finds a slit that can join those that are chosen, and leaves a length that the rest could have.
// If some slits can't be added together, neither can any set that has them.
fn SlitSets.next_choice(self, added: [Slit]) -> Size? {
  (later, spare) = (@count - added.size - 1, @length - added.sum(length_of))
  for position in @untried..@singles.size {
    slit = @singles[position]
    leaves_room = later <= spare - length_of(slit) <= later * @longest
    if leaves_room and with_slits(@sheet, added + [slit]) is not none { return position }
  }

  none
}

// Takes back the last choice. If there's none, this goes on to longer slits, or else to more.
fn SlitSets.backtrack(edit self) {
  if @chosen.pop() is some(last) {
    @untried = last + 1
  } else if @length < @count * @longest {
    (@length, @untried) = (@length + 1, 0)
  } else {
    (@count, @length, @untried) = (@count + 1, 0, 0)
  }
}
