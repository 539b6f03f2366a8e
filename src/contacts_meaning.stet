// What contacts and keys say about paper, in the words that claims use. Nothing here is ever run.
part of contacts

// The sheet's squares touch only each other, and the rest of the row is as it is on the flat sheet.
pub spec fn Codec.fits(self, touched: Row) -> Bool {
  every k in 0..max_squares {
    if k < @size { touched[k] < @size } else { touched[k] == k }
  }
}

// Whether a square's dark face looks toward the viewer.
pub spec fn Codec.is_dark_near(self, square: Int, lie: Lie) -> Bool {
  has_bit(@dark_fronts, square) == (lie.mirrors_x == lie.mirrors_y)
}

// What a row of contacts means. Each face of one color touches the next square that it looks at in
// its pile, if there is one. The piles are colored like a chessboard too.
pub spec fn Codec.describes(self, touched: Row, is_dark: Bool, lies: [Lie]) -> Bool {
  has_each_once(@sheet, lies)
    and @fits(touched)
    and (every k in 0..@size {
      is_next(lies, k, touched[k], @is_dark_near(k, lies[k]) == is_dark)
    })
    and @is_checkered(lies)
}

pub spec fn is_next(lies: [Lie], square: Int, next: Int, is_nearer: Bool) -> Bool {
  require 0 <= square < lies.size, 0 <= next < lies.size

  (next == square or lies[next].is_over(lies[square], is_nearer)) and every other in lies {
    if other.is_over(lies[square], is_nearer) {
      next != square and not lies[next].is_beyond(other, is_nearer)
    }
  }
}

pub spec fn Codec.is_checkered(self, lies: [Lie]) -> Bool {
  every k, lie in lies { @tint(k, lie) == @tint(0, lies[0]) }
}

pub spec fn Codec.tint(self, square: Int, lie: Lie) -> Bool {
  @is_dark_near(square, lie) == ((lie.x + lie.y) % 2 == 0)
}

// Whether these are the contacts of a stack that keeps rules 1 to 3.
pub spec fn Codec.is_real(self, dark: Row) -> Bool {
  opaque
  any folding: Folding {
    keeps_rules(@sheet, folding.lies) and @describes(dark, true, folding.lies)
  }
}

// Whether one permitted fold takes such a stack to one that has the contacts `after`.
pub spec fn Codec.folds_into(self, dark: Row, after: Contacts) -> Bool {
  opaque
  any folding: Folding {
    any turn: Turn { @is_fold(dark, after, folding.lies, turn) }
  }
}

pub spec fn Codec.is_fold(self, dark: Row, after: Contacts, lies: [Lie], turn: Turn) -> Bool {
  keeps_rules(@sheet, lies)
    and @describes(dark, true, lies)
    and turn.is_permitted(@sheet, lies)
    and @describes(after.dark, true, turn.applied(lies))
    and @describes(after.light, false, turn.applied(lies))
}

pub proof fn flat_sheet_is_real(codec: Codec) {
  claim codec.is_real(identity)

  spec flat = Folding { lies: rules.flat(codec.sheet) }
  identity_is_right()
  rules.flat_sheet_keeps_rules(codec.sheet)
  prove codec.describes(identity, true, flat.lies)
}

pub proof fn folded_stacks_are_real(codec: Codec, dark: Row, after: Contacts) {
  require codec.folds_into(dark, after)
  claim codec.is_real(after.dark) and is_inverse(after.dark, after.light)

  prove every folding: Folding {
    every turn: Turn {
      if codec.is_fold(dark, after, folding.lies, turn) {
        codec.is_real(after.dark) and is_inverse(after.dark, after.light)
      }
    }
  } by {
    rules.permitted_folds_keep_rules(codec.sheet, folding.lies, turn)
    contacts_are_mutual(codec, after, turn.applied(folding.lies))
  }
}

// So two stacks are taken for duplicates only if they have the same contacts. Only the used words
// are stored, and `stored` is those followed by anything.
pub proof fn key_loses_nothing(codec: Codec, dark: Row, stored: Words) {
  require codec.fits(dark), every k in 0..codec.words { stored[k] == codec.key(dark)[k] }
  claim codec.dark(stored) == dark

  fields_are_small(codec, dark)
  prove every k in 0..codec.size {
    field_of(opened_up(stored, codec.bits)[k / 8], codec.bits, k % 8) == byte_at(fields_of(dark), k)
  } by {
    field_reads_back(codec.key(dark), stored, fields_of(dark), codec.bits, codec.words, k)
  }

  // The second XOR undoes the first.
  prove every k in 0..max_squares { codec.dark(stored)[k] == dark[k] } by {
    xor_is_undone(dark[k], k, field_of(opened_up(stored, codec.bits)[k / 8], codec.bits, k % 8))
    cases k < codec.size
  }
}

// The key table hashes all eight words of a new key, but only the used ones when it grows.
pub proof fn unused_words_are_empty(codec: Codec, dark: Row) {
  require codec.fits(dark)
  claim every k in codec.words..8 { codec.key(dark)[k] == 0 } by {
    fields_are_small(codec, dark)
    word_is_empty(codec.key(dark), fields_of(dark), codec.bits, codec.size, k)
  }
}
