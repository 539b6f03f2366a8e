// Collects the placements of each picture as the search goes deeper. Many stacks show the same
// faces, so only the first of them is kept, which has the fewest folds.
import ./brief { Brief, Fragment, Picture }
import ./grid { Grid }
import ./artwork { Face }
import ./faces { Faces }
import ./matching { Ink, Need, Placements }
import ./stack_search { Search }
import ./shard { StateId, shard_count }
import ./stack { Stack }
import ./view { Pose, poses }

// All that matters about a picture when it's placed. A cell that has a motif lists the ink for each
// number of turns, and any other cell is empty.
pub type Pattern = Grid<List<Ink>>

pub data Mark { face: Face, ink: Ink }

// The faces that show a picture, with a mark for each of them that shows a motif.
pub data Placement { faces: Faces = Faces {}, marks: List<Mark> = [] }

// The pictures that have one pattern, as positions in the brief.
pub data Entry {
  pattern: Pattern,
  pictures: List<Size>,
  placements: Map<Placement, StateId> = Map(),
}

pub Entry is Placements {
  fn count(self) -> Size { @placements.size }

  fn faces(self, position: Int) -> Faces { @placements.key_at(position).faces }

  fn ink(self, position: Int, face: Face) -> Ink? {
    @placements.key_at(position).marks.first_where(mark => mark.face == face)?.ink
  }
}

pub type Catalog { pub readonly entries: List<Entry> }

pub fn Catalog.new(pictures: [Picture]) -> Catalog {
  var entries = List<Entry>()
  for i, pattern in patterns_of(pictures) {
    if entries.find_where(entry => entry.pattern == pattern) is some(at) {
      entries[at].pictures.push(i)
    } else {
      entries.push(Entry { pattern, pictures: [i] })
    }
  }

  Catalog { entries }
}

fn patterns_of(pictures: [Picture]) -> List<Pattern> {
  // A symmetric fragment is the same after some turns, and then it keeps its first ink.
  var inks = Map<Fragment, Ink>(), users = Map<u32, Set<Int>>()
  for i, picture in pictures {
    for fragment in picture.fragments.cells {
      motif = u32(users.size)
      for turns in 0..4 {
        _ = inks.get_or_insert(fragment.turned(turns), Ink { motif, turns })
      }

      users.get_or_insert(inks[fragment].motif, Set()).add(i)
    }
  }

  pictures.map(picture => picture.fragments.map(fragment => {
    if users[inks[fragment].motif].size == 1 { return List<Ink>() }
    List.filled_by(4, turns => inks[fragment.turned(turns)])
  }))
}

pub fn Entry.need(self) -> Need {
  var motifs = Map<u32, Int>()
  for inks in @pattern.cells {
    if inks.first() is some(ink) { motifs.increment(ink.motif) }
  }

  own_faces = @pattern.cells.count(inks => inks.is_empty())
  Need { pictures: @pictures.size, own_faces, motifs: motifs.into_list() }
}

// Returns none if the packet doesn't have the pattern's outline.
pub fn Entry.placement(self, stack: Stack, pose: Pose) -> Placement? {
  if not pose.has_outline(stack, @pattern.width, @pattern.height) { return none }
  var placement = Placement {}
  for y in 0..@pattern.height {
    for x, inks in @pattern.row(y) {
      (face, turns) = pose.showing(stack, x, y)
      placement.faces.add(Faces.of(face))
      if not inks.is_empty() { placement.marks.push(Mark { face, ink: inks[turns] }) }
    }
  }

  // This makes poses that print the same things equal.
  placement.marks.sort_by(mark => mark.face.square)
  placement
}

fn is_scattered(faces: Faces, brief: Brief) -> Bool {
  wanted = min(brief.scatter, faces.size())
  wanted == 1
    or brief.sheet.patch_count(faces.fronts) + brief.sheet.patch_count(faces.backs) >= wanted
}

// Returns whether the search's newest stacks had any new placements.
pub fn Catalog.add_newest(edit self, search: Search, brief: Brief) -> Bool {
  areas = @entries.map(entry => Int(entry.pattern.cells.size))
  var has_grown = false
  for shard in 0..shard_count {
    batches = search.inspect_newest<(Int, Placement, StateId)>(
      shard,
      areas,
      (id, stack, edit found) => {
        for i, entry in @entries {
          for pose in poses {
            placement = entry.placement(stack, pose) else continue
            if is_scattered(placement.faces, brief) and not entry.placements.has(placement) {
              found.push((i, placement, id))
            }
          }
        }
      },
    )

    for batch in batches {
      for (i, placement, id) in batch {
        _ = @entries[i].placements.get_or_insert(placement, id)
        has_grown = true
      }
    }
  }

  has_grown
}
