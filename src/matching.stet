// Chooses a placement for each picture, so that no face has to carry two different fragments.
//
// Most fragments appear in only one picture, and then all that matters is which faces they take. A
// fragment that several pictures have, whichever way up, is a motif. Pictures can share a face only
// if they want the same motif on it, printed the same way up.
import parallel
import cpu/simd512
import ./faces { FaceNumber, Faces }
import ./grid { Turns }
import ./row { all_if }
import ./sheet { max_squares }
import ./shortlist { Candidate, Shortlist }

// A motif, and the turns that it's printed with. Motifs are numbered from 0.
pub type Ink = distinct u32

pub inline fn ink_of(motif: u32, turns: Turns) -> Ink { Ink(4 * motif + u32(turns)) }

pub inline fn motif_of(ink: Ink) -> u32 { u32(ink) / 4 }

const no_ink = Ink(u32.max_value())

// The ink that a placement puts on one of its faces.
pub data Imprint { face: FaceNumber, ink: Ink }

// The ways to show one picture, with the preferred ones first.
pub trait Placements {
  count(self) -> Size
  faces(self, position: Int) -> Faces

  // Every placement has this many imprints, one for each face that shows a motif.
  imprint_count(self) -> Size
  imprint(self, position: Int, index: Int) -> Imprint
}

// Pictures that could swap placements are matched as one need, so that their orders aren't all
// tried. Each has `own_faces` fragments that aren't motifs, and the listed count of each motif.
pub data Need { pictures: Size, own_faces: Size, motifs: List<(u32, Int)> }

// Positions in the list of needs, and in that need's placements.
pub data Choice { need: Size, placement: Size }

pub type Matching = found(List<Choice>) | impossible | gave_up

// A branch that takes up to about this many tries is searched on one core.
const default_share = 1_000_000

type Matcher {
  needs: List<Need>,
  pictures_left: Int,
  tries_left: Int,
  share: Size = default_share,
  chosen: List<Choice> = [],
  inks: [Ink; 2 * max_squares] = [no_ink; 2 * max_squares],  // What the choices put on each face.
  has_one_ink: Bool = false,  // All the imprints in the shortlists are alike.
  printed: List<Int>,  // The number of faces that have been given each motif.
  most: List<Int>,  // This is scratch space for `wanted`, with a 0 for each motif.
}

fn Matcher.new(needs: [Need], max_tries: Size) -> Matcher {
  motifs = needs.flat_map(need => need.motifs.map(((motif, _)) => Int(motif) + 1)).max() else 0
  Matcher {
    needs: copy needs,
    pictures_left: needs.sum(need => need.pictures),
    tries_left: max_tries,
    printed: List.filled(motifs, 0),
    most: List.filled(motifs, 0),
  }
}

// The number of faces that the needs must take.
pub fn fewest_faces(needs: [Need]) -> Int {
  var matcher = Matcher(needs, 0)
  matcher.wanted()
}

// The number of faces that the needs must still take.
fn Matcher.wanted(edit self) -> Int {
  var total = 0
  for need in @needs {
    if need.pictures == 0 { continue }
    total += need.pictures * need.own_faces
    for (motif, count) in need.motifs { @most[motif] = max(@most[motif], count) }
  }

  for motif, printed in @printed { total += max(replace(edit @most[motif], 0) - printed, 0) }
  total
}

// Returns the last of the unmet needs that have the fewest placements, or none if one has none.
inline fn Matcher.scarcest(self, sizes: [Int]) -> Size? {
  var scarcest: Size = 0, fewest = Int.max_value()
  for i, need in @needs {
    size = if need.pictures == 0 { Int.max_value() } else { sizes[i] }
    scarcest = if size <= fewest { i } else { scarcest }
    fewest = min(fewest, size)
  }

  if fewest == 0 { none } else { scarcest }
}

// Makes a choice if `change` is 1, and takes it back if it's -1. `taken` is without that choice.
inline fn Matcher.record<P: Placements>(
  edit self,
  placements: [P],
  chosen: Candidate,
  taken: Faces,
  change: Int,
) {
  if change > 0 {
    @chosen.push(Choice { need: chosen.need, placement: chosen.position })
  } else {
    _ = @chosen.pop()
  }

  @needs[chosen.need].pictures -= change
  @pictures_left -= change
  list = placements[chosen.need]
  for index in 0..list.imprint_count() {
    imprint = list.imprint(chosen.position, index)
    if not taken.within(Faces.numbered(imprint.face)).is_empty() { continue }
    @inks[imprint.face] = if change > 0 { imprint.ink } else { no_ink }
    @printed[motif_of(imprint.ink)] += change
  }
}

inline fn candidate<P: Placements>(list: P, need: Size, position: u32, see: fn(Ink)) -> Candidate {
  faces = list.faces(position)
  var own = faces
  for index in 0..list.imprint_count() {
    imprint = list.imprint(position, index)
    own = own.without(Faces.numbered(imprint.face))
    see(imprint.ink)
  }

  Candidate { need, position, faces, own }
}

// Whether a placement's imprints match the choices so far on all the faces that it `shares` with
// them.
inline fn Matcher.inks_agree<P: Placements>(self, list: P, position: Int, shares: Faces) -> Bool {
  var matched = 0
  for index in 0..list.imprint_count() {
    imprint = list.imprint(position, index)
    matched += Int(@inks[imprint.face] == imprint.ink)
  }

  matched == shares.size()
}

// placements[i] are those for needs[i]. A try is one look at one of them. The result doesn't depend
// on `share`.
pub fn choose<P: Placements>(
  needs: [Need],
  placements: [P],
  max_tries: Size,
  share: Size = default_share,
) -> Matching {
  var matcher = Matcher(needs, max_tries)
  matcher.share = share
  if matcher.pictures_left == 0 { return :found([]) }
  if matcher.scarcest(placements.map(each => Int(each.count()))) is none { return :impossible }

  open = parallel.map(placements, each => {
    var all = Open { positions: List.filled_by(each.count(), position => u32(position)) }
    for position in all.positions { all.reach.add(each.faces(position)) }
    all
  })

  matcher.dive(placements, open, Faces {})
}

// The placements of one need that agree with the choices so far, and all the faces that they take.
data Open { positions: List<u32> = [], reach: Faces = Faces {} }

// Where there are millions of placements, the first choice usually works. So this tries that one
// with lists of positions alone, and only makes a shortlist if it has to try another.
fn Matcher.dive<P: Placements>(
  edit self,
  placements: [P],
  take open: List<Open>,
  taken: Faces,
) -> Matching {
  if @pictures_left == 0 { return :found(@chosen) }

  sizes = open.map(each => Int(each.positions.size))
  need = @scarcest(sizes) else return :impossible
  var reach = Faces {}
  for each in open { reach.add(each.reach) }
  if reach.without(taken).size() > @wanted() {
    @tries_left -= sizes.sum()
    if @tries_left < 0 { return :gave_up }

    chosen = candidate(placements[need], need, open[need].positions[0], _ => {})
    var combined = taken
    combined.add(chosen.faces)
    @record(placements, chosen, taken, 1)
    narrowed = parallel.filled_by(open.size, other => {
      if @needs[other].pictures == 0 { return Open {} }
      @narrow(placements[other], open[other].positions, chosen, combined)
    })

    outcome = @dive(placements, narrowed, combined)
    if outcome is not :impossible { return outcome }
    @record(placements, chosen, taken, -1)
    _ = open[need].positions.remove(0)
  }

  var first_ink: Ink? = none, has_one_ink = true
  candidates = Shortlist.filled_by(open.map(each => Int(each.positions.size)), (other, i) => {
    candidate(placements[other], other, open[other].positions[i], ink => {
      has_one_ink = has_one_ink and (first_ink else ink) == ink
      first_ink = ink
    })
  })

  @has_one_ink = has_one_ink
  level = Level { reach: candidates.reach(), candidates, taken, wanted: @wanted() }
  @share_out(placements, level)
}

// `taken` includes the faces of `chosen`, which is the latest choice.
fn Matcher.narrow<P: Placements>(
  self,
  list: P,
  positions: [u32],
  chosen: Candidate,
  taken: Faces,
) -> Open {
  // Without motifs on both sides, any face in common is a conflict.
  may_share = list.imprint_count() > 0 and chosen.own != chosen.faces
  barred = if may_share { chosen.own } else { chosen.faces }
  var kept = List<u32>(), reach = Faces {}, passed = [u32(0); 512]
  kept.reserve(positions.size)
  for run in positions.chunks(passed.size) {
    var count = 0
    for position in run {
      passed[count] = position
      count += Int(list.faces(position).within(barred).is_empty())
    }

    var agreed = 0
    for i in 0..count {
      position = passed[i]
      faces = list.faces(position)
      agrees = not may_share or @inks_agree(list, position, faces.within(taken))
      passed[agreed] = position
      agreed += Int(agrees)
      reach.add(faces.within(Faces { fronts: all_if(agrees), backs: all_if(agrees) }))
    }

    kept.extend(passed[..agreed])
  }

  Open { positions: kept, reach }
}

// The candidates that agree with the choices so far, which have `taken` some faces. The needs
// still want this many more of the faces that the candidates `reach`.
data Level {
  candidates: Shortlist,
  taken: Faces = Faces {},
  reach: Faces = Faces {},
  wanted: Int = 0,
}

// Returns the place of the candidate to try next, or none if the needs plainly can't all be met.
inline fn Matcher.next_choice(self, edit level: Level) -> Int? {
  scarcest = try @scarcest(level.candidates.sizes)
  free = level.reach.without(level.taken)
  if free.size() < level.wanted { return none }
  if free.size() > level.wanted or level.wanted == 0 { return level.candidates.first_for(scarcest) }

  // Every face that's left has to be used, so start with the one that has the fewest takers.
  rarest = level.candidates.rarest(free)
  level.candidates.first_with(Faces.of(rarest))
}

// A candidate that leads nowhere is dropped, so no combination is tried twice.
inline fn Level.drop_choice(edit self, place: Int) {
  @candidates.remove(place)
  @reach = @candidates.reach()
}

// Makes the level that follows a choice, which has been recorded. Most choices plainly lead
// nowhere, and then this returns false without copying any candidates.
inline fn Matcher.descend<P: Placements>(
  edit self,
  placements: [P],
  edit level: Level,
  chosen: Candidate,
  edit next: Level,
) -> Bool {
  var taken = level.taken
  taken.add(chosen.faces)
  finished = if @needs[chosen.need].pictures == 0 { chosen.need } else { -1 }

  // This is written twice so that the usual case gets a loop of its own.
  reach = if @has_one_ink {
    level.candidates.sift(chosen, finished, false, edit next.candidates, (_, _, _) => true)
  } else {
    level.candidates.sift(chosen, finished, true, edit next.candidates, (need, position, faces) => {
      @inks_agree(placements[need], Int(position), faces.within(taken))
    })
  }

  if @scarcest(next.candidates.sizes) is none { return false }
  (next.taken, next.reach, next.wanted) = (taken, reach, @wanted())
  if reach.without(taken).size() < next.wanted { return false }
  level.candidates.pass_on(edit next.candidates)
  true
}

// Searches from levels[0], on one core.
simd fn Matcher.backtrack<P: Placements>(
  edit self,
  placements: [P],
  edit levels: [Level],
) -> Matching {
  simd512.enable()
  while @next_choice(edit levels[0]) is some(place) {
    @tries_left -= levels[0].candidates.sizes.sum()
    if @tries_left < 0 { return :gave_up }

    chosen = levels[0].candidates.get(place)
    @record(placements, chosen, levels[0].taken, 1)
    if @pictures_left == 0 { return :found(@chosen) }
    if @descend(placements, edit levels[0], chosen, edit levels[1]) {
      outcome = @backtrack(placements, edit levels[1..])
      if outcome is not :impossible { return outcome }
    }

    @record(placements, chosen, levels[0].taken, -1)
    levels[0].drop_choice(place)
  }

  :impossible
}

// A choice, the tries that it took to make, and the level that follows, if that has to be searched.
data Branch { chosen: Candidate, tries: Int, next: Level? }

// Gives the result of `backtrack`, but on all cores. No choice depends on where the earlier ones at
// its level led, so several are searched at once, and then their tries are added up in order.
fn Matcher.share_out<P: Placements>(edit self, placements: [P], take level: Level) -> Matching {
  var count = 1
  loop {
    branches = @next_branches(placements, edit level, count)
    if branches.is_empty() { return :impossible }

    attempts = parallel.map(branches, branch => {
      if count > 1 { @attempt(placements, level.taken, branch) } else { (Matching.gave_up, 0) }
    })

    tries_before = @tries_left
    for i, branch in branches {
      (attempted, tries) = attempts[i]
      @tries_left -= branch.tries
      if tries > @tries_left { return :gave_up }

      @record(placements, branch.chosen, level.taken, 1)
      if @pictures_left == 0 { return :found(@chosen) }
      if branch.next is some(next) {
        if attempted is not :gave_up { @tries_left -= tries }
        outcome = if attempted is :gave_up { @share_out(placements, next) } else { attempted }
        if outcome is not :impossible { return outcome }
      }

      @record(placements, branch.chosen, level.taken, -1)
    }

    // Expect the next branches to be like those. Large ones are shared out in their turn.
    typical = (tries_before - @tries_left) / branches.size
    count = if typical > @share { 1 } else { min(8 * @share / typical, 256) }
  }
}

// Makes up to `count` choices at a level, and drops them from it.
simd fn Matcher.next_branches<P: Placements>(
  edit self,
  placements: [P],
  edit level: Level,
  count: Int,
) -> List<Branch> {
  simd512.enable()
  var branches = List<Branch>()
  while branches.size < count and @next_choice(edit level) is some(place) {
    (chosen, tries) = (level.candidates.get(place), level.candidates.sizes.sum())
    var next = Level { candidates: Shortlist(@needs.size) }
    @record(placements, chosen, level.taken, 1)
    goes_on = @pictures_left > 0 and @descend(placements, edit level, chosen, edit next)
    @record(placements, chosen, level.taken, -1)
    level.drop_choice(place)
    branches.push(Branch { chosen, tries, next: if goes_on { next } else { none } })
  }

  branches
}

// Searches a branch on this core, but gives up after a few shares. Also returns the tries it took.
fn Matcher.attempt<P: Placements>(
  self,
  placements: [P],
  taken: Faces,
  branch: Branch,
) -> (Matching, Int) {
  next = branch.next else return (:impossible, 0)
  allowed = min(@tries_left, 4 * @share)
  var matcher = Matcher { ..self, tries_left: allowed }, levels: List<Level> = [next]
  matcher.record(placements, branch.chosen, taken, 1)
  levels.grow_by(matcher.pictures_left, Level { candidates: Shortlist(@needs.size) })
  outcome = matcher.backtrack(placements, edit levels)
  (outcome, allowed - matcher.tries_left)
}
