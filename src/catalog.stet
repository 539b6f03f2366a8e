// Collects the placements of each picture as the search goes deeper. Many stacks show the same
// faces, so only the first of them is kept, which has the fewest folds. Any that would print over
// the brief's mark are left out.
import parallel
import ./artwork { Face }
import ./brief { Brief, Fragment, Picture }
import ./faces { FaceNumber, Faces, number_of }
import ./grid { Grid, Turns }
import ./matching { Imprint, Ink, Need, Placements, ink_of, motif_of }
import ./pose { Pose, poses }
import ./recipe { Step }
import ./search { Search }
import ./stack { Stack }
import ./surfaces { Surfaces, birth_of, upside_down_bit }
import ./symmetry { Group }
import ./views { Views }

// All that matters about a picture when it's placed. A cell that has a motif lists the ink for each
// number of turns, and any other cell is empty.
pub type Pattern = Grid<List<Ink>>

// A cell of a view, and its ink if the view has that square upright, and if it's upside down.
data MotifCell { cell: Size, inks: [Ink; 2] }

// The pictures that have one pattern, as positions in the brief.
pub type Entry {
  pub readonly pattern: Pattern,
  pub readonly pictures: List<Size>,
  size: Size,  // This is a position in the catalog's `views`.
  // Where the motifs are on a view that shows the picture after each number of turns.
  motif_cells: List<List<MotifCell>>,
  // Each is a view, above two bits for its turns.
  placements: List<u32> = [],
  // Some packet has its outline, even if the sheet's mark rules that placement out.
  pub readonly has_outline: Bool = false,
}

// The face that has the sheet's mark. That has an ink if it's a motif, because some picture has the
// same fragment, and then pictures can share the face.
data Reserved { face: FaceNumber, ink: Ink? }

pub type Catalog {
  pub readonly entries: List<Entry>,
  views: List<Views>,  // There's one for each size of picture.
  surfaces: Surfaces,
  reserved: Reserved?,
}

pub fn Catalog.new(brief: Brief) -> Catalog {
  (patterns, reserved) = patterns_and_mark(brief)
  var entries = List<Entry>(), views = List<Views>()
  for i, pattern in patterns {
    if entries.find_where(entry => entry.pattern == pattern) is some(at) {
      entries[at].pictures.push(i)
      continue
    }

    own = Views(pattern.width, pattern.height)
    size =
      views.find_where(other => other.long == own.long and other.short == own.short) else views.size
    if size == views.size { views.push(own) }
    motif_cells = List.filled_by(4, turns => motif_cells_of(pattern, turns))
    entries.push(Entry { pattern, pictures: [i], size, motif_cells })
  }

  surfaces = Surfaces(
    brief.sheet,
    Group(brief.sheet).size(),
    views.map(each => (Int(each.long), Int(each.short))),
  )
  Catalog { entries, views, surfaces, reserved }
}

// In telling which fragments are motifs, the mark counts as a picture of one square.
fn patterns_and_mark(brief: Brief) -> (List<Pattern>, Reserved?) {
  mark = brief.mark else return (patterns_of(brief.pictures), none)
  alone = Picture { name: "", fragments: Grid.filled_by(1, 1, (_, _) => mark.fragment) }
  var patterns = patterns_of(brief.pictures + [alone])
  inks = patterns.remove(brief.pictures.size).at(0, 0)
  (patterns, Reserved { face: number_of(Face.with_mark(mark, brief.sheet)), ink: inks.first() })
}

fn patterns_of(pictures: [Picture]) -> List<Pattern> {
  // A symmetric fragment is the same after some turns, and then it keeps its first ink.
  var inks = Map<Fragment, Ink>(), users = Map<u32, Set<Int>>()
  for i, picture in pictures {
    for fragment in picture.fragments.cells {
      motif = u32(users.size)
      for turns in 0..4 {
        _ = inks.get_or_insert(fragment.turned(turns), ink_of(motif, turns))
      }

      users.get_or_insert(motif_of(inks[fragment]), Set()).add(i)
    }
  }

  pictures.map(picture => picture.fragments.map(fragment => {
    if users[motif_of(inks[fragment])].size == 1 { return List<Ink>() }
    List.filled_by(4, turns => inks[fragment.turned(turns)])
  }))
}

fn Entry.need(self) -> Need {
  var motifs = Map<u32, Int>()
  for inks in @pattern.cells {
    if inks.first() is some(ink) { motifs.increment(motif_of(ink)) }
  }

  own_faces = @pattern.cells.count(inks => inks.is_empty())
  Need { pictures: @pictures.size, own_faces, motifs: motifs.into_list() }
}

fn motif_cells_of(pattern: Pattern, turns: Turns) -> List<MotifCell> {
  var found = List<MotifCell>()
  back = (-turns).floor_mod(4)
  for cell, inks in pattern.turned(back).cells {
    if not inks.is_empty() {
      found.push(MotifCell { cell, inks: [inks[back], inks[(back + 2) % 4]] })
    }
  }

  found
}

// An entry, with the views that its placements are on.
pub type Listing {
  placements: [u32],
  motif_cells: [List<MotifCell>],
  faces: [Faces],
  cells: [u8],
  area: Size,
}

inline fn Listing.imprint_of(self, placement: u32, index: Int) -> Imprint {
  motif = @motif_cells[placement & 3][index]
  cell = @cells[Int(placement >> 2) * @area + motif.cell]
  Imprint { face: cell & ~upside_down_bit, ink: motif.inks[cell >> 7] }
}

pub Listing is Placements {
  inline fn count(self) -> Size { @placements.size }

  inline fn faces(self, position: Int) -> Faces { @faces[@placements[position] >> 2] }

  inline fn imprint_count(self) -> Size { @motif_cells[0].size }

  inline fn imprint(self, position: Int, index: Int) -> Imprint {
    @imprint_of(@placements[position], index)
  }
}

fn Entry.listing(self, views: Views) -> Listing {
  Listing {
    placements: @placements,
    motif_cells: @motif_cells,
    faces: views.faces,
    cells: views.cells,
    area: views.area(),
  }
}

pub fn Catalog.needs(self) -> List<Need> { @entries.map(entry => entry.need()) }

pub fn Catalog.listings(self) -> List<Listing> {
  @entries.map(entry => entry.listing(@views[entry.size]))
}

// The faces that are needed besides the pictures'. The mark takes one, unless it can share theirs.
pub fn Catalog.extra_faces(self) -> Size {
  Int(@reserved is some(reserved) and reserved.ink is none)
}

// Whether a placement stays off the reserved face, or else prints just what's there already.
fn Listing.spares(self, placement: u32, reserved: Reserved) -> Bool {
  if @faces[placement >> 2].within(Faces.numbered(reserved.face)).is_empty() { return true }
  wanted = Imprint { face: reserved.face, ink: reserved.ink else return false }
  for index in 0..@imprint_count() {
    if @imprint_of(placement, index) == wanted { return true }
  }

  false
}

fn is_scattered(faces: Faces, brief: Brief) -> Bool {
  wanted = min(brief.scatter, faces.size())
  wanted == 1
    or brief.sheet.patch_count(faces.fronts) + brief.sheet.patch_count(faces.backs) >= wanted
}

// Returns whether the search's newest stacks had any new placements.
pub fn Catalog.add_newest(edit self, edit search: Search, brief: Brief) -> Bool {
  found = @surfaces.add_newest(edit search, faces => is_scattered(faces, brief))
  @views.parallel_each((_, edit views) => views.add_layer(found, search.orbits.group))

  known = @entries.sum(entry => entry.placements.size)
  @entries.parallel_each((_, edit entry) => {
    var newest = entry.newest_placements(@views[entry.size])
    if not newest.is_empty() { entry.has_outline = true }
    if @reserved is some(reserved) {
      listing = entry.listing(@views[entry.size])
      newest.retain(placement => listing.spares(placement, reserved))
    }

    entry.placements.append(newest)
  })

  @entries.sum(entry => entry.placements.size) > known
}

// These are in the order of their stacks, and then of `poses`. Each core takes `per_part` views.
fn Entry.newest_placements(self, views: Views, per_part: Size = views_per_part) -> List<u32> {
  // For each of the two ways that a view can lie, and each half turn that its stack gives it, the
  // turns that show the picture after each turn of the stack. Any that repeat another are left out.
  options = List.filled_by(4, i => {
    (is_tall, offset) = (i / 2 == 1, 2 * (i % 2))
    is_crosswise = is_tall != (@pattern.height > @pattern.width)
    var useful: [Turns?; 4] = [none; 4]
    for stack_turns in 0..4 {
      turns = (stack_turns + offset) % 4
      fits = views.long == views.short or (turns % 2 == 1) == is_crosswise
      repeats =
        useful.any(earlier => earlier is some(other) and @motif_cells[other] == @motif_cells[turns])
      if fits and not repeats { useful[stack_turns] = turns }
    }

    useful
  })

  listing = @listing(views)
  first = views.first_newest()
  parts = parallel.filled_by((views.faces.size - first).ceil_div(per_part), part => {
    start = first + part * per_part
    list_placements(listing, views, options, start, min(start + per_part, views.faces.size))
  })

  parts.flatten()
}

const views_per_part = 1 << 14

// Lists the placements of the stacks whose first view is from `start` to `end`.
fn list_placements(
  listing: Listing,
  views: Views,
  options: [[Turns?; 4]],
  start: Int,
  end: Int,
) -> List<u32> {
  var found = List<u32>()
  var view = start + Int(start > views.first_newest() and views.shares_stack(start - 1))
  while view < end {
    if views.twins.get(view + 32) is some(later) {
      views.cells.prefetch(later * views.area())
      views.twins.prefetch(later)
      views.is_tall.prefetch(later)
    }

    // Both sides of a stack come before its next turn.
    sides = 1 + Int(views.shares_stack(view))
    for stack_turns in 0..4 {
      for side in view..view + sides {
        option = options[2 * Int(views.is_tall[side]) + Int(views.sightings[side] & 1)][stack_turns]
        placement = (u32(side) << 2) | u32(option else continue)
        if views.twins[side] == side or not is_repeat(listing, views, options, placement) {
          found.push(placement)
        }
      }
    }

    view += sides
  }

  found
}

// Whether an earlier view has a placement that prints just the same.
fn is_repeat(listing: Listing, views: Views, options: [[Turns?; 4]], placement: u32) -> Bool {
  var view = placement >> 2
  while views.twins[view] != view {
    view = views.twins[view]
    for option in options[2 * Int(views.is_tall[view])] {
      if listing.has_imprints_of(placement, (view << 2) | u32(option else continue)) { return true }
    }
  }

  false
}

inline fn Listing.has_imprints_of(self, placement: u32, other: u32) -> Bool {
  for index in 0..@imprint_count() {
    imprint = @imprint_of(other, index)
    var is_found = false
    for own in 0..@imprint_count() { is_found |= @imprint_of(placement, own) == imprint }
    if not is_found { return false }
  }

  true
}

// Returns the steps to one of an entry's placements, how they leave the stack lying, and the
// simplest way to hold it then.
pub fn Catalog.route(self, search: Search, need: Int, position: Int) -> (List<Step>, Stack, Pose) {
  entry = @entries[need]
  (views, view) = (@views[entry.size], entry.placements[position] >> 2)
  (steps, stack) = search.route(views.depth(view), birth_of(views.sightings[view]))
  listing = entry.listing(views)
  imprints = List.filled_by(listing.imprint_count(), index => listing.imprint(position, index))
  pose = poses.first_where(each => entry.is_shown(stack, each, views.faces[view], imprints))
    else panic("the placement came from this stack")
  (steps, stack, pose)
}

// Whether the packet shows the pattern on just these faces, with just these imprints.
fn Entry.is_shown(self, stack: Stack, pose: Pose, faces: Faces, imprints: [Imprint]) -> Bool {
  if not pose.has_outline(stack, @pattern.width, @pattern.height) { return false }
  for at, inks in @pattern.cells {
    (face, turns) = pose.showing(stack, at % @pattern.width, at / @pattern.width)
    if faces.within(Faces.of(face)).is_empty() { return false }
    if not inks.is_empty()
        and not imprints.has(Imprint { face: number_of(face), ink: inks[turns] }) {
      return false
    }
  }

  true
}
