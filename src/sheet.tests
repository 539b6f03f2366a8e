import ./samples { slit, uncut }

test "a sheet has from 1 to 64 squares" {
  (columns, rows) = each((0, 3), (3, 0), (-2, -2), (65, 1), (13, 5), (Int.max_value(), 2))
  expect Sheet.uncut(columns, rows) is none
}

test "an uncut sheet is one piece" {
  (columns, rows) = each((1, 1), (64, 1), (1, 64), (8, 8), (3, 2))
  sheet = uncut(columns, rows)
  expect sheet.squares().count_ones() == columns * rows
  expect sheet.piece(only(sheet.size() - 1), Hinges {}) == sheet.squares()
}

test "a slit cuts the hinges that it runs along, in either direction" {
  var sheet = uncut(3, 3)
  expect sheet.hinges == Hinges { east: 0b011_011_011, south: 0b000_111_111 }
  sheet.cut(slit(1, 0, 1, 2))
  sheet.cut(slit(3, 2, 2, 2))
  expect sheet.hinges == Hinges { east: 0b011_010_010, south: 0b000_011_111 }
}

test "a slit that can't be cut is refused" {
  var sheet = uncut(3, 3)
  expect sheet.cut(slit(1, 0, 1, 4)) fails :off_sheet
  expect sheet.cut(slit(-1, 1, 1, 1)) fails :off_sheet
  expect sheet.cut(slit(1, 1, 2, 2)) fails :not_straight
  expect sheet.cut(slit(1, 1, 1, 1)) fails :not_straight
  expect sheet.cut(slit(0, 0, 0, 1)) fails :on_border
  expect sheet.cut(slit(1, 3, 2, 3)) fails :on_border
  expect sheet.cut(slit(0, 1, 3, 1)) fails :cuts_apart
  sheet.cut(slit(1, 0, 1, 1))
  expect sheet.cut(slit(0, 1, 1, 1)) fails :cuts_apart
}

test "a keep can span the sheet, overlap another, and cross or touch a slit" {
  var sheet = uncut(3, 3)
  sheet.cut(slit(1, 0, 1, 2))
  sheet.keep(slit(0, 1, 3, 1))
  sheet.keep(slit(2, 1, 1, 1))
  sheet.keep(slit(1, 3, 1, 2))
  sheet.cut(slit(2, 1, 2, 3))
  expect sheet.kept == Hinges { east: 0b001_000_000, south: 0b000_000_111 }
  expect sheet.hinges == Hinges { east: 0b001_000_010, south: 0b000_111_111 }
}

test "a slit and a keep are refused just if they share an edge, whichever comes first" {
  (top, bottom, from, to) = (each(0..4), each(0..4), each(0..4), each(0..4))
  if top >= bottom or from == to { return }

  (cut, kept) = (slit(1, top, 1, bottom), slit(1, from, 1, to))
  var cut_first = uncut(2, 4), kept_first = uncut(2, 4)
  cut_first.cut(cut)
  kept_first.keep(kept)
  if max(top, min(from, to)) < min(bottom, max(from, to)) {
    expect cut_first.keep(kept) fails :kept_and_cut
    expect kept_first.cut(cut) fails :kept_and_cut
  } else {
    cut_first.keep(kept)
    kept_first.cut(cut)
    expect cut_first == kept_first
  }
}

test "patches join along edges, even slit ones, but not at corners or around the sheet" {
  var sheet = uncut(3, 3)
  sheet.cut(slit(1, 0, 1, 1))
  (squares, patches) =
    each((0, 0), (0b011, 1), (0b001_100, 2), (0b101_010_101, 5), (0b111_101_101, 1), (0b111_100, 1))
  expect sheet.patch_count(u64(squares)) == patches
}
