// The plain matcher, which the fast one has to follow try for try.
import ./artwork { Face }
import ./faces { Faces }
import ./matching { Choice, Ink, Matching, Need, motif_of }
import ./sheet { each_square, max_squares }

pub data Imprint { face: Face, ink: Ink }

// The faces that show a picture, with an imprint for each of them that shows a motif.
pub data Placement { faces: Faces = Faces {}, imprints: List<Imprint> = [] }

fn overlap(a: Faces, b: Faces) -> Int { a.within(b).size() }

fn Placement.agrees_with(self, other: Placement) -> Bool {
  var unsettled = overlap(@faces, other.faces)
  for imprint in @imprints {
    if unsettled == 0 { break }
    if overlap(other.faces, Faces.of(imprint.face)) == 0 { continue }
    if not other.imprints.has(imprint) { return false }
    unsettled -= 1
  }

  unsettled == 0
}

// The number of faces that the needs must still take, besides those that are already `imprinted`.
fn fewest_faces(needs: [Need], imprinted: [Imprint]) -> Int {
  var total = 0, most = Map<u32, Int>()
  for need in needs {
    if need.pictures == 0 { continue }
    total += need.pictures * need.own_faces
    for (motif, count) in need.motifs { most[motif] = max(most.get(motif) else 0, count) }
  }

  for motif, count in most {
    total += max(count - imprinted.count(imprint => motif_of(imprint.ink) == motif), 0)
  }

  total
}

type Matcher {
  needs: List<Need>,
  placements: [List<Placement>],
  tries_left: Int,
  chosen: List<Choice> = [],
}

// placements[i] are those for needs[i], with the preferred ones first. A try is one look at one of
// them.
pub fn choose(needs: [Need], placements: [List<Placement>], max_tries: Size) -> Matching {
  var matcher = Matcher { needs: copy needs, placements, tries_left: max_tries }
  open = placements.map(list => List.filled_by(list.size, position => u32(position)))
  matcher.extend(open, Placement {})
}

// `taken` combines the placements that have been chosen, and `open` lists, for each need, those
// that agree with them. One that leads nowhere is dropped, so no combination is tried twice.
fn Matcher.extend(edit self, take open: List<List<u32>>, taken: Placement) -> Matching {
  if @needs.all(need => need.pictures == 0) { return :found(@chosen) }

  wanted = fewest_faces(@needs, taken.imprints)
  loop {
    (need, at) = @next_choice(open, taken.faces, wanted) else return :impossible
    @tries_left -= open.sum(list => list.size)
    if @tries_left < 0 { return :gave_up }

    choice = Choice { need, placement: open[need][at] }
    placement = @placements[need][choice.placement]
    var combined = copy taken
    combined.faces.add(placement.faces)
    for imprint in placement.imprints { combined.imprints.push_unique(imprint) }

    @needs[need].pictures -= 1
    @chosen.push(choice)
    outcome = @extend(@narrowed(open, placement), combined)
    if outcome is not :impossible { return outcome }

    _ = @chosen.pop()
    @needs[need].pictures += 1
    _ = open[need].remove(at)
  }
}

fn Matcher.narrowed(self, open: [List<u32>], placement: Placement) -> List<List<u32>> {
  List.filled_by(open.size, need => {
    if @needs[need].pictures == 0 { return List<u32>() }
    open[need].filter(position => @placements[need][position].agrees_with(placement))
  })
}

// Returns a need and a place in its open list, or none if the needs plainly can't all be met.
fn Matcher.next_choice(self, open: [List<u32>], taken: Faces, wanted: Int) -> (Size, Size)? {
  var reachable = copy taken, scarcest: Size? = none
  for need, list in open {
    if @needs[need].pictures == 0 { continue }
    if list.is_empty() { return none }
    if list.size <= open[scarcest else need].size { scarcest = need }
    for position in list { reachable.add(@placements[need][position].faces) }
  }

  spare = reachable.size() - taken.size() - wanted
  if spare < 0 { return none }
  if spare > 0 or wanted == 0 { return (scarcest else panic("a picture is left"), 0) }

  // Every face that's left has to be used, so start with the one that has the fewest takers.
  rarest = Faces.of(@rarest_face(open, taken))
  for need, list in open {
    found = list.find_where(position => overlap(@placements[need][position].faces, rarest) > 0)
    if found is some(at) { return (need, at) }
  }

  panic("an open placement has the rarest face")
}

fn Matcher.rarest_face(self, open: [List<u32>], taken: Faces) -> Face {
  var takers = [0; 2 * max_squares]
  for need, list in open {
    for position in list {
      faces = @placements[need][position].faces
      each_square(faces.fronts & ~taken.fronts, square => { takers[square] += 1 })
      each_square(faces.backs & ~taken.backs, square => { takers[max_squares + square] += 1 })
    }
  }

  rarest = takers.find_min_by(count => (count == 0, count)) else panic("the array isn't empty")
  Face { square: rarest % max_squares, side: if rarest < max_squares { :front } else { :back } }
}
