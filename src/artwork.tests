import ./samples { drawing, uncut }

test "a face takes the same fragment twice, but not a different one" {
  var artwork = Artwork()
  face = Face { square: 0, side: :front }
  expect artwork.assign(face, drawing("ab/cd"))
  expect artwork.assign(face, drawing("ab/cd"))
  expect not artwork.assign(face, drawing("ab/cd").turned(2))
}

test "the back of the leftmost square is on the right of the back page" {
  var artwork = Artwork()
  expect artwork.assign(Face { square: 0, side: :front }, drawing("ab/cd"))
  expect artwork.assign(Face { square: 0, side: :back }, drawing("ef/gh"))
  expect artwork.pages(uncut(2, 1), 2)
    == Pages { front: drawing("ab  /cd  "), back: drawing("  ef/  gh") }
}
