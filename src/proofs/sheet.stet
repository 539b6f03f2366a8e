// Why growing a piece finds just the squares that hang together.
part of sheet

// None of these hinges joins one of the squares to the rest.
spec fn Hinges.stay_within(self, squares: Squares, columns: Length) -> Bool {
  every k in 0..max_squares {
    (if has_bit(@east, k) { has_bit(squares, k) == has_bit(squares, k + 1) })
      and (if has_bit(@south, k) { has_bit(squares, k) == has_bit(squares, k + columns) })
  }
}

proof fn staying_is_coming_away(sheet: Sheet, severed: Hinges) {
  claim sheet.hinges.without(severed).are_inside(sheet.columns, sheet.rows)
  claim every squares: Squares {
    sheet.comes_away(squares, severed)
      == sheet.hinges.without(severed).stay_within(squares, sheet.columns)
  } by {
    prove every k in 0..max_squares {
      has_bit(sheet.hinges.without(severed).east, k)
        == (sheet.joins(k, k + 1, true) and not severed.has(k, true))
    }

    prove every k in 0..max_squares {
      has_bit(sheet.hinges.without(severed).south, k)
        == (sheet.joins(k, k + sheet.columns, false) and not severed.has(k, false))
    }
  }
}

proof fn bit_is_rotated(word: u64, columns: Length, k: Square) {
  claim has_bit(word.rotate_right(columns), k)
    == has_bit(word, if k + columns < 64 { k + columns } else { k + columns - 64 })
  claim has_bit(word.rotate_left(columns), k)
    == has_bit(word, if k >= columns { k - columns } else { k - columns + 64 })
}

proof fn bit_is_grown(piece: u64, east: u64, south: u64, down: u64, up: u64, k: Square) {
  claim has_bit(piece | (((piece & east) <<% 1) | ((piece >> 1) & east)) | (down | (up & south)), k)
    == (has_bit(piece, k)
      or (has_bit(east, k - 1) and has_bit(piece, k - 1))
      or (has_bit(east, k) and has_bit(piece, k + 1))
      or has_bit(down, k)
      or (has_bit(south, k) and has_bit(up, k)))
}

proof fn growth_is_exact(
  piece: Squares,
  grown: Squares,
  hinges: Hinges,
  columns: Length,
  rows: Length,
) {
  require columns * rows <= max_squares
  require grown
    == piece
      | (((piece & hinges.east) <<% 1) | ((piece >> 1) & hinges.east))
      | ((piece & hinges.south).rotate_left(columns) | (piece.rotate_right(columns) & hinges.south))
  claim is_within(piece, grown)
  claim if grown == piece and hinges.are_inside(columns, rows) {
    hinges.stay_within(piece, columns)
  }

  claim every other: Squares {
    if hinges.are_inside(columns, rows)
        and is_within(piece, other)
        and hinges.stay_within(other, columns) {
      is_within(grown, other)
    }
  }

  if hinges.are_inside(columns, rows) {
    prove every k in 0..max_squares {
      has_bit(grown, k)
        == (has_bit(piece, k)
          or (has_bit(hinges.east, k - 1) and has_bit(piece, k - 1))
          or (has_bit(hinges.east, k) and has_bit(piece, k + 1))
          or (has_bit(hinges.south, k - columns) and has_bit(piece, k - columns))
          or (has_bit(hinges.south, k) and has_bit(piece, k + columns)))
    } by {
      bit_is_grown(
        piece,
        hinges.east,
        hinges.south,
        (piece & hinges.south).rotate_left(columns),
        piece.rotate_right(columns),
        k,
      )
      prove every j in 0..64 {
        has_bit(piece & hinges.south, j) == (has_bit(piece, j) and has_bit(hinges.south, j))
      }

      bit_is_rotated(piece, columns, k)
      bit_is_rotated(piece & hinges.south, columns, k)
    }
  }
}

pub proof fn no_bits_make_zero(word: u64) {
  claim (word == 0) == every k in 0..64 { not has_bit(word, k) }
}

proof fn cutting_severs(before: Sheet, after: Sheet, severed: Hinges) {
  require after.columns == before.columns, after.hinges == before.hinges.without(severed)
  claim every squares: Squares {
    if after.comes_away(squares, Hinges {}) { before.comes_away(squares, severed) }
  }

  staying_is_coming_away(after, Hinges {})
}
