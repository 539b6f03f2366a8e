// Chooses a placement for each picture, so that no face has to carry two different fragments.
//
// Most fragments appear in only one picture, and then all that matters is which faces they take. A
// fragment that several pictures have, whichever way up, is a motif. Pictures can share a face only
// if they want the same motif on it, printed the same way up.
import parallel
import cpu/simd512
import ./artwork { Face }
import ./faces { Faces }
import ./grid { Turns }
import ./shortlist { Candidate, Shortlist }

// Motifs are numbered from 0.
pub data Ink { motif: u32, turns: Turns }

// The ways to show one picture, with the preferred ones first.
pub trait Placements {
  count(self) -> Size
  faces(self, position: Int) -> Faces

  // What one of those faces carries, or none if that isn't a motif.
  ink(self, position: Int, face: Face) -> Ink?
}

// Pictures that could swap placements are matched as one need, so that their orders aren't all
// tried. Each has `own_faces` fragments that aren't motifs, and the listed count of each motif.
pub data Need { pictures: Size, own_faces: Size, motifs: List<(u32, Int)> }

// Positions in the list of needs, and in that need's placements.
pub data Choice { need: Size, placement: Size }

pub type Matching = found(List<Choice>) | impossible | gave_up

type Matcher {
  needs: List<Need>,
  pictures_left: Int,
  tries_left: Int,
  chosen: List<Choice> = [],
  printed: List<Int>,  // The number of faces that have been given each motif.
  most: List<Int>,     // This is scratch space for `wanted`, with a 0 for each motif.
}

fn Matcher.new(needs: [Need], max_tries: Size) -> Matcher {
  motifs = needs.flat_map(need => need.motifs.map(((motif, _)) => Int(motif) + 1)).max() else 0
  Matcher {
    needs: copy needs,
    pictures_left: needs.sum(need => need.pictures),
    tries_left: max_tries,
    printed: List.filled(motifs, 0),
    most: List.filled(motifs, 0),
  }
}

// The number of faces that the needs must take.
pub fn fewest_faces(needs: [Need]) -> Int {
  var matcher = Matcher(needs, 0)
  matcher.wanted()
}

// The number of faces that the needs must still take.
fn Matcher.wanted(edit self) -> Int {
  var total = 0
  for need in @needs {
    if need.pictures == 0 { continue }
    total += need.pictures * need.own_faces
    for (motif, count) in need.motifs { @most[motif] = max(@most[motif], count) }
  }

  for motif, printed in @printed { total += max(replace(edit @most[motif], 0) - printed, 0) }
  total
}

// Returns the last of the unmet needs that have the fewest placements, or none if one has none.
inline fn Matcher.scarcest(self, sizes: [Int]) -> Size? {
  var scarcest: Size = 0, fewest = Int.max_value()
  for i, need in @needs {
    size = if need.pictures == 0 { Int.max_value() } else { sizes[i] }
    scarcest = if size <= fewest { i } else { scarcest }
    fewest = min(fewest, size)
  }

  if fewest == 0 { none } else { scarcest }
}

// Makes a choice if `change` is 1, and takes it back if it's -1. `taken` is without that choice.
inline fn Matcher.record<P: Placements>(
  edit self,
  placements: [P],
  chosen: Candidate,
  taken: Faces,
  change: Int,
) {
  if change > 0 {
    @chosen.push(Choice { need: chosen.need, placement: chosen.position })
  } else {
    _ = @chosen.pop()
  }

  @needs[chosen.need].pictures -= change
  @pictures_left -= change
  fresh = chosen.faces.without(chosen.own).without(taken)
  if @printed.size == 1 {
    @printed[0] += change * fresh.size()
  } else {
    fresh.each(face => {
      ink = placements[chosen.need].ink(chosen.position, face) else panic("the face has a motif")
      @printed[ink.motif] += change
    })
  }
}

inline fn Matcher.candidate<P: Placements>(
  self,
  placements: [P],
  need: Size,
  position: u32,
  see: fn(Ink),
) -> Candidate {
  faces = placements[need].faces(position)
  var own = faces
  if not @needs[need].motifs.is_empty() {
    faces.each(face => {
      ink = placements[need].ink(position, face) else return
      own = own.without(Faces.of(face))
      see(ink)
    })
  }

  Candidate { need, position, faces, own }
}

// Whether a placement has the same motifs as `chosen` on these faces, which they share.
inline fn inks_agree<P: Placements>(
  placements: [P],
  need: Int,
  position: Int,
  shared: Faces,
  chosen: Candidate,
) -> Bool {
  shared.all(face => {
    placements[need].ink(position, face) is some(ink)
      and placements[chosen.need].ink(chosen.position, face) == ink
  })
}

// placements[i] are those for needs[i]. A try is one look at one of them.
pub fn choose<P: Placements>(needs: [Need], placements: [P], max_tries: Size) -> Matching {
  var matcher = Matcher(needs, max_tries)
  if matcher.pictures_left == 0 { return :found([]) }
  if matcher.scarcest(placements.map(each => Int(each.count()))) is none { return :impossible }

  open = parallel.map(placements, each => {
    var all = Open { positions: List.filled_by(each.count(), position => u32(position)) }
    for position in all.positions { all.reach.add(each.faces(position)) }
    all
  })

  matcher.dive(placements, open, Faces {})
}

// The placements of one need that agree with the choices so far, and all the faces that they take.
data Open { positions: List<u32> = [], reach: Faces = Faces {} }

// Where there are millions of placements, the first choice usually works. So this tries that one
// with lists of positions alone, and only makes a shortlist if it has to try another.
fn Matcher.dive<P: Placements>(
  edit self,
  placements: [P],
  take open: List<Open>,
  taken: Faces,
) -> Matching {
  if @pictures_left == 0 { return :found(@chosen) }

  sizes = open.map(each => Int(each.positions.size))
  need = @scarcest(sizes) else return :impossible
  var reach = Faces {}
  for each in open { reach.add(each.reach) }
  if reach.without(taken).size() > @wanted() {
    @tries_left -= sizes.sum()
    if @tries_left < 0 { return :gave_up }

    chosen = @candidate(placements, need, open[need].positions[0], _ => {})
    var combined = taken
    combined.add(chosen.faces)
    @record(placements, chosen, taken, 1)
    narrowed = parallel.filled_by(open.size, other => {
      if @needs[other].pictures == 0 { return Open {} }
      narrow(placements, other, open[other].positions, chosen)
    })

    outcome = @dive(placements, narrowed, combined)
    if outcome is not :impossible { return outcome }
    @record(placements, chosen, taken, -1)
    _ = open[need].positions.remove(0)
  }

  var levels = List.filled(@pictures_left + 1, Shortlist(@needs.size))
  var first_ink: Ink? = none, has_one_ink = true
  for other, each in open {
    for position in each.positions {
      levels[0].add(@candidate(placements, other, position, ink => {
        has_one_ink = has_one_ink and (first_ink else ink) == ink
        first_ink = ink
      }))
    }
  }

  wanted = @wanted()
  @backtrack(placements, edit levels, taken, wanted, has_one_ink)
}

simd fn narrow<P: Placements>(
  placements: [P],
  need: Int,
  positions: [u32],
  chosen: Candidate,
) -> Open {
  var kept = List.filled(positions.size, u32(0)), count = 0, reach = Faces {}
  list = placements[need]
  for position in positions {
    faces = list.faces(position)
    shared = faces.within(chosen.faces)
    var agrees = shared.is_empty()
    if (not agrees) & shared.within(chosen.own).is_empty() {
      agrees = inks_agree(placements, need, position, shared, chosen)
    }

    kept[count] = position
    count += Int(agrees)
    mask = u64(0) -% u64(Int(agrees))
    reach.add(faces.within(Faces { fronts: mask, backs: mask }))
  }

  kept.truncate(count)
  Open { positions: kept, reach }
}

// levels[0] has the candidates that agree with the choices so far, which have `taken` some faces.
// One that leads nowhere is dropped, so no combination is tried twice.
simd fn Matcher.backtrack<P: Placements>(
  edit self,
  placements: [P],
  edit levels: [Shortlist],
  taken: Faces,
  wanted: Int,
  has_one_ink: Bool,
) -> Matching {
  simd512.enable()
  loop {
    scarcest = @scarcest(levels[0].sizes) else return :impossible
    free = levels[0].reach().without(taken)
    if free.size() < wanted { return :impossible }

    // If every face that's left has to be used, start with the one that has the fewest takers.
    place = if free.size() > wanted or wanted == 0 {
      levels[0].first_for(scarcest)
    } else {
      levels[0].first_with(Faces.of(levels[0].rarest(free)))
    }

    @tries_left -= levels[0].sizes.sum()
    if @tries_left < 0 { return :gave_up }

    chosen = levels[0].get(place)
    @record(placements, chosen, taken, 1)
    if @pictures_left == 0 { return :found(@chosen) }

    var combined = taken
    combined.add(chosen.faces)
    finished = if @needs[chosen.need].pictures == 0 { chosen.need } else { -1 }
    reach = levels[0].sift(chosen, finished, has_one_ink, edit levels[1], other => {
      inks_agree(placements, other.need, other.position, other.faces.within(chosen.faces), chosen)
    })

    // Most choices fail here, before the next shortlist is made.
    if @scarcest(levels[1].sizes) is not none {
      still_wanted = @wanted()
      if reach.without(combined).size() >= still_wanted {
        levels[0].pass_on(edit levels[1])
        outcome = @backtrack(placements, edit levels[1..], combined, still_wanted, has_one_ink)
        if outcome is not :impossible { return outcome }
      }
    }

    @record(placements, chosen, taken, -1)
    levels[0].remove(place)
  }
}
