import ./samples { strip_picture, uncut }
import ./search { Limits }

test "a motif is a fragment that two pictures have, whichever way up" {
  catalog = Catalog([
    strip_picture("a", ["#./..", "aa/aa"]),
    strip_picture("b", [".#/..", "../.#"]),
    strip_picture("c", ["cc/cc", "cc/cc"]),
    strip_picture("d", ["dd/dd", "d./.."]),
  ])

  expect catalog.entries.map(entry => entry.need()) == [
    Need { pictures: 1, own_faces: 1, motifs: [(0, 1)] },
    Need { pictures: 1, own_faces: 0, motifs: [(0, 2)] },
    Need { pictures: 2, own_faces: 2, motifs: [] },
  ]
}

test "turns that make no difference to a motif give the same ink" {
  (fragment, different) = each(("##/##", 1), ("#./.#", 2), ("#./..", 4))
  patterns = patterns_of([strip_picture("a", [fragment]), strip_picture("b", [fragment])])
  expect Set.of(patterns[0].at(0, 0)).size == different
}

test "stacks that show the same faces count once" {
  pictures = [strip_picture("pair", ["a", "b"]), strip_picture("single", ["c"])]
  request = Brief { sheet: uncut(2, 2), colors: Map(), pictures }
  var catalog = Catalog(pictures), search = Search(request.sheet, Limits {})
  for (has_grown, pairs, singles) in [(false, 0, 0), (true, 8, 0), (true, 8, 8)] {
    expect catalog.add_newest(search, request) == has_grown
    expect catalog.entries.map(entry => Int(entry.placements.size)) == [pairs, singles]
    _ = search.advance()
  }
}
