// What's printed on the two sides of the sheet.
import ./brief { Fragment, Pixels, SheetMark }
import ./grid { Grid, Point }
import ./sheet { Sheet, Square }

// The pixel of a face that has no fragment.
pub const blank: u8 = ' '

pub type Side = front | back

pub data Face { square: Square, side: Side }

pub fn Face.with_mark(mark: SheetMark, sheet: Sheet) -> Face {
  Face { square: mark.corner.y * sheet.columns + mark.corner.x, side: :front }
}

// The back is as it's seen when the sheet is turned over from left to right.
pub data Pages { front: Pixels, back: Pixels }

// Whether some square looks just like the upright mark in a wrong way of holding the sheet, which
// is any but with the front showing and unturned. A blank square can only look like a plain mark,
// and that's found on its own square, turned.
pub fn Pages.is_misleading(self, mark: Fragment) -> Bool {
  for turns in 0..4 {
    turned = mark.turned(turns)
    if has_square(@back, turned) or (turns != 0 and has_square(@front, turned)) { return true }
  }

  false
}

fn has_square(page: Pixels, fragment: Fragment) -> Bool {
  for row in 0..page.height / fragment.height {
    for column in 0..page.width / fragment.width {
      if is_printed_at(page, Point { x: column, y: row }, fragment) { return true }
    }
  }

  false
}

// Whether the square with this top left corner has just these pixels.
pub fn is_printed_at(page: Pixels, corner: Point, fragment: Fragment) -> Bool {
  (left, top) = (corner.x * fragment.width, corner.y * fragment.height)
  for y in 0..fragment.height {
    for x in 0..fragment.width {
      if page.at(left + x, top + y) != fragment.at(x, y) { return false }
    }
  }

  true
}

pub type Artwork { fragments: Map<Face, Fragment> }
  // Once a face has a fragment, nothing can give it a different one.
  claim every method {
    every face, fragment in old @fragments { @fragments.get(face) == fragment }
  }

pub fn Artwork.new() -> Artwork { Artwork { fragments: Map() } }

// Returns false if the face already has a different fragment.
pub fn Artwork.assign(edit self, face: Face, fragment: Fragment) -> Bool {
  claim result == (@fragments.get(face) == fragment)
  claim if not (old @fragments).has(face) { result }

  if @fragments.get(face) is some(assigned) { return assigned == fragment }
  @fragments[face] = fragment
  true
}

pub fn Artwork.pages(self, sheet: Sheet, resolution: Size) -> Pages {
  Pages { front: @page(sheet, resolution, :front), back: @page(sheet, resolution, :back) }
}

fn Artwork.page(self, sheet: Sheet, resolution: Size, side: Side) -> Pixels {
  Grid.filled_by(sheet.columns * resolution, sheet.rows * resolution, (x, y) => {
    column = if side is :front { x / resolution } else { sheet.columns - 1 - x / resolution }
    face = Face { square: y / resolution * sheet.columns + column, side }
    fragment = @fragments.get(face) else return blank
    fragment.at(x % resolution, y % resolution)
  })
}
