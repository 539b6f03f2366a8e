import random
import ./artwork { Face }
import ./faces { number_of }
import ./plain_matching { Placement }
import ./sheet { each_square, only }

type Listed { placements: [Placement] }

Listed is Placements {
  fn count(self) -> Size { @placements.size }

  fn faces(self, position: Int) -> Faces { @placements[position].faces }

  fn imprint_count(self) -> Size { @placements.first()?.imprints.size else 0 }

  fn imprint(self, position: Int, index: Int) -> Imprint {
    imprint = @placements[position].imprints[index]
    Imprint { face: number_of(imprint.face), ink: imprint.ink }
  }
}

fn choose_listed(
  needs: [Need],
  lists: [List<Placement>],
  max_tries: Size,
  share: Size = default_share,
) -> Matching {
  choose(needs, lists.map(placements => Listed { placements }), max_tries, share)
}

// What each face carries: a motif and its turns, or none for a fragment of the picture's own.
fn inks_of(placement: Placement) -> Map<Face, Ink?> {
  var inks = Map<Face, Ink?>()
  each_square(placement.faces.fronts, square => { inks[Face { square, side: :front }] = none })
  each_square(placement.faces.backs, square => { inks[Face { square, side: :back }] = none })
  for imprint in placement.imprints { inks[imprint.face] = imprint.ink }
  inks
}

fn conflicts(chosen: [Placement]) -> Bool {
  var printed = Map<Face, Ink?>()
  for placement in chosen {
    for face, ink in inks_of(placement) {
      if printed.has(face) and (ink is none or printed[face] != ink) { return true }
      printed[face] = ink
    }
  }

  false
}

// Tries every combination, given a list of placements for each picture.
fn is_possible(lists: [List<Placement>], chosen: [Placement]) -> Bool {
  if conflicts(chosen) { return false }
  lists.is_empty() or lists[0].any(next => is_possible(lists[1..], chosen + [next]))
}

fn random_placement(
  edit rng: random.Rng,
  need: Need,
  face_count: Int,
  turns: Int,
  first_square: Int = 0,
) -> Placement {
  var faces = List.filled_by(face_count, i => Face {
    square: first_square + i / 2,
    side: if i % 2 == 0 { :front } else { :back },
  })

  rng.shuffle(edit faces)
  motifs = need.motifs.flat_map(((motif, count)) => List.filled(count, motif))
  var placement = Placement {}
  for face in faces[..need.own_faces + motifs.size] { placement.faces.add(Faces.of(face)) }
  for i, motif in motifs {
    placement.imprints.push(plain_matching.Imprint {
      face: faces[i],
      ink: ink_of(motif, rng.below(turns)),
    })
  }

  placement
}

test "it finds a choice without conflicts whenever there is one" {
  var rng = random.new(each(0..10)), found = 0
  for _ in 0..100 {
    needs = List.filled_by(1 + rng.below(3), _ => Need {
      pictures: 1 + rng.below(2),
      own_faces: rng.below(3),
      motifs: List.filled_by(rng.below(3), motif => (u32(motif), 1 + rng.below(2))),
    })

    placements =
      needs.map(need => List.filled_by(rng.below(12), _ => random_placement(edit rng, need, 6, 2)))
    var lists = List<List<Placement>>()
    for i, need in needs { lists.grow_by(need.pictures, placements[i]) }

    outcome = choose_listed(needs, placements, 1_000_000)
    if outcome is :found(choices) {
      found += 1
      expect not conflicts(choices.map(choice => placements[choice.need][choice.placement]))
      for i, need in needs {
        expect choices.count(choice => choice.need == i) == need.pictures
      }
    } else {
      expect outcome == :impossible and not is_possible(lists, [])
    }
  }

  expect 10 < found < 90
}

test "running out of tries isn't mistaken for an answer" {
  need = Need { pictures: 2, own_faces: 1, motifs: [] }
  placements = List.filled_by(2, square => Placement { faces: Faces { fronts: only(square) } })
  expect choose_listed([need], [placements], 2) == :gave_up
  expect choose_listed([need], [placements], 3) is :found(_)
}

// There are about as many faces as the pictures need, so that it often has to back up.
test "it makes the plain matcher's choices, and gives up on the same try" (seed: u64) {
  var rng = random.new(seed)
  (motifs, turns) = each((0, 1), (1, 1), (3, 2))
  needs = List.filled_by(2 + rng.below(3), _ => Need {
    pictures: 1 + rng.below(2),
    own_faces: rng.below(4),
    motifs: List.filled_by(rng.below(motifs + 1), motif => (u32(motif), 1 + rng.below(2))),
  })

  face_count = fewest_faces(needs) + rng.below(3)
  placements = needs.map(need => {
    List.filled_by(rng.below(30), _ => random_placement(edit rng, need, face_count, turns))
  })

  // Find the fewest tries that give an answer.
  var too_few = -1, enough = 1 << 12
  while enough - too_few > 1 {
    tries = (too_few + enough) / 2
    outcome = choose_listed(needs, placements, tries, share: 1 << rng.below(12))
    expect outcome == plain_matching.choose(needs, placements, tries)
    if outcome is :gave_up { too_few = tries } else { enough = tries }
  }
}

// These lists are longer than a run of `narrow`, and a face can have more takers than a byte
// counts.
test "it makes the plain matcher's choices from long lists, on any of 128 faces" (seed: u64) {
  var rng = random.new(seed)
  needs = List.filled_by(3, _ => Need {
    pictures: 1 + rng.below(2),
    own_faces: 2 + rng.below(4),
    motifs: List.filled_by(rng.below(2), motif => (u32(motif), 1)),
  })

  face_count = fewest_faces(needs)
  first_square = rng.below(max_squares + 1 - face_count.ceil_div(2))
  placements = needs.map(need => {
    List.filled_by(
      500 + rng.below(200),
      _ => random_placement(edit rng, need, face_count, 2, first_square),
    )
  })

  tries = 1 << (13 + rng.below(5))
  expect choose_listed(needs, placements, tries, share: 1 << rng.below(16))
    == plain_matching.choose(needs, placements, tries)
}
