import random
import ./plain_key { StackKey }
import ./plain_search { PlainSearch }
import ./samples { brief_of, random_picture, random_sheet, strip_picture, symmetric_sheet, uncut }
import ./search { Limits }

test "a motif is a fragment that two pictures have, whichever way up" {
  pictures = [
    strip_picture("a", ["#./..", "aa/aa"]),
    strip_picture("b", [".#/..", "../.#"]),
    strip_picture("c", ["cc/cc", "cc/cc"]),
    strip_picture("d", ["dd/dd", "d./.."]),
  ]

  catalog = Catalog(brief_of(uncut(2, 2), pictures))
  expect catalog.needs() == [
    Need { pictures: 1, own_faces: 1, motifs: [(0, 1)] },
    Need { pictures: 1, own_faces: 0, motifs: [(0, 2)] },
    Need { pictures: 2, own_faces: 2, motifs: [] },
  ]
}

test "turns that make no difference to a motif give the same ink" {
  (fragment, different) = each(("##/##", 1), ("#./.#", 2), ("#./..", 4))
  patterns = patterns_of([strip_picture("a", [fragment]), strip_picture("b", [fragment])])
  expect Set.of(patterns[0].at(0, 0)).size == different
}

test "stacks that show the same faces count once" {
  pictures = [strip_picture("pair", ["a", "b"]), strip_picture("single", ["c"])]
  request = brief_of(uncut(2, 2), pictures)
  var catalog = Catalog(request), search = Search(request.sheet, Limits {})
  for (has_grown, pairs, singles) in [(false, 0, 0), (true, 8, 0), (true, 8, 8)] {
    expect catalog.add_newest(edit search, request) == has_grown
    expect catalog.entries.map(entry => Int(entry.placements.size)) == [pairs, singles]
    _ = search.advance()
  }
}

data Placement { faces: Faces = Faces {}, imprints: List<Imprint> = [] }

// Returns none if the packet doesn't have the pattern's outline.
fn plain_placement(pattern: Pattern, stack: Stack, pose: Pose) -> Placement? {
  if not pose.has_outline(stack, pattern.width, pattern.height) { return none }
  var placement = Placement {}
  for y in 0..pattern.height {
    for x, inks in pattern.row(y) {
      (face, turns) = pose.showing(stack, x, y)
      placement.faces.add(Faces.of(face))
      if not inks.is_empty() {
        placement.imprints.push(Imprint { face: number_of(face), ink: inks[turns] })
      }
    }
  }

  placement.imprints.sort_by(imprint => imprint.face)
  placement
}

test "it lists what trying every pose of every stack does, in the same order" (seed: u64) {
  var rng = random.new(seed)
  sheet = if rng.below(3) == 0 { random_sheet(edit rng, 9) } else { symmetric_sheet(edit rng, 16) }
  pictures = List.filled_by(3, _ => {
    (width, height) = (1 + rng.below(sheet.columns), 1 + rng.below(sheet.rows))
    (across, down) = if rng.below(2) == 0 { (width, height) } else { (height, width) }
    random_picture(edit rng, across, down, colors: [1, 2, 200])
  })

  request = brief_of(sheet, pictures, scatter: 1 + rng.below(3))
  var catalog = Catalog(request)
  var search = Search(sheet, Limits {})
  var plain = PlainSearch(sheet, Limits {})
  var expected = List.filled(catalog.entries.size, Map<Placement, StackKey>())
  loop {
    known = expected.sum(placements => placements.size)
    for key in plain.queues.flatten() {
      stack = plain.codec.decode(key)
      for i, entry in catalog.entries {
        for pose in poses {
          placement = plain_placement(entry.pattern, stack, pose) else continue
          if is_scattered(placement.faces, request) {
            _ = expected[i].get_or_insert(placement, key)
          }
        }
      }
    }

    expect catalog.add_newest(edit search, request)
      == (expected.sum(placements => placements.size) > known)
    if search.newest_count > 50 or search.advance() is not none { break }
    _ = plain.advance()
  }

  for need, listing in catalog.listings() {
    expect expected[need].keys() == List.filled_by(listing.count(), position => {
      imprints = List.filled_by(listing.imprint_count(), index => listing.imprint(position, index))
      Placement {
        faces: listing.faces(position),
        imprints: imprints.sorted_by(imprint => imprint.face),
      }
    })

    if listing.count() == 0 { continue }
    position = rng.below(listing.count())
    (_, stack, pose) = catalog.route(search, need, position)
    expect plain_placement(catalog.entries[need].pattern, stack, pose)
      == expected[need].key_at(position)
    expect search.orbits.codec.dark_of(stack)
      == search.orbits.codec.dark_of(plain.codec.decode(expected[need].value_at(position)))
  }
}

test "placements are the same wherever the views are divided among the cores" {
  pictures = [strip_picture("a", ["#./..", "ab/cd"]), strip_picture("b", ["#./..", "ef/gh"])]
  request = brief_of(uncut(3, 3), pictures)
  var catalog = Catalog(request), search = Search(request.sheet, Limits {})
  for _ in 0..4 {
    _ = search.advance()
    _ = catalog.add_newest(edit search, request)
    (entry, views) = (catalog.entries[0], catalog.views[0])
    for per_part in 1..4 {
      expect entry.newest_placements(views, per_part) == entry.newest_placements(views)
    }
  }

  expect not catalog.entries[0].placements.is_empty()
}
