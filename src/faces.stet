// Sets of faces, with a bit for each.
import ./artwork { Face }
import ./row { all_if }
import ./sheet { Squares, max_squares, only }

pub data Faces { fronts: Squares = 0, backs: Squares = 0 }

pub inline fn Faces.of(face: Face) -> Faces {
  if face.side is :front {
    Faces { fronts: only(face.square) }
  } else {
    Faces { backs: only(face.square) }
  }
}

pub inline fn Faces.add(edit self, other: Faces) {
  @fronts |= other.fronts
  @backs |= other.backs
}

pub inline fn Faces.within(self, other: Faces) -> Faces {
  Faces { fronts: @fronts & other.fronts, backs: @backs & other.backs }
}

pub inline fn Faces.without(self, other: Faces) -> Faces {
  Faces { fronts: @fronts & ~other.fronts, backs: @backs & ~other.backs }
}

pub inline fn Faces.size(self) -> Int { @fronts.count_ones() + @backs.count_ones() }

pub inline fn Faces.is_empty(self) -> Bool { @fronts | @backs == 0 }

// A face as one number, which is its square, plus 64 if it's the back.
pub type FaceNumber = Int where 0 <= it < 2 * max_squares

pub inline fn number_of(face: Face) -> FaceNumber {
  face.square + if face.side is :back { max_squares } else { 0 }
}

pub inline fn Faces.numbered(face: FaceNumber) -> Faces {
  (square, is_back) = (only(face % max_squares), all_if(face >= max_squares))
  Faces { fronts: square & ~is_back, backs: square & is_back }
}
