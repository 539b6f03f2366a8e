// Why a brief has no design, however its sheet is slit and folded. These are found without a
// search.
import ./brief { Brief, Picture }
import ./sheet { Length }

pub type Obstacle = too_many_fragments(needed: Int) | fills_sheet(picture: Text, Misfit)

// What a picture asks for that the flat sheet can't give.
pub type Misfit = shape(width: Size, height: Size) | scatter(Length)

// A picture with as many squares as the sheet leaves none to lie under another. Any crease would
// put one there, so it only shows on the flat sheet, which is one patch however it's slit.
pub fn misfit_of(brief: Brief, picture: Picture) -> Misfit? {
  fragments = picture.fragments
  if fragments.cells.size != brief.sheet.size() { return none }
  if not picture.has_shape_of(brief.sheet) { return :shape(fragments.width, fragments.height) }
  if min(brief.scatter, fragments.cells.size) > 1 { :scatter(brief.scatter) } else { none }
}

pub spec fn has_no_misfit(brief: Brief) -> Bool {
  every picture in brief.pictures { misfit_of(brief, picture) is none }
}

pub spec fn is_first_misfit(brief: Brief, name: Str, misfit: Misfit) -> Bool {
  any i, picture in brief.pictures {
    picture.name == name
      and misfit_of(brief, picture) == misfit
      and every j in 0..i { misfit_of(brief, brief.pictures[j]) is none }
  }
}

// Fails with the first obstacle, if the pictures and any mark need this many faces.
pub fn check(brief: Brief, faces_needed: Int) {
  claim if succeeds { has_no_misfit(brief) }
  claim if fails Obstacle.too_many_fragments(needed) { needed > 2 * brief.sheet.size() }
  claim if fails Obstacle.fills_sheet(name, misfit) { is_first_misfit(brief, name, misfit) }

  if faces_needed > 2 * brief.sheet.size() { fail Obstacle.too_many_fragments(faces_needed) }
  for picture in brief.pictures {
    if misfit_of(brief, picture) is some(misfit) { fail Obstacle.fills_sheet(picture.name, misfit) }
  }
}
