// Sets of faces, with a bit for each.
import ./artwork { Face }
import ./sheet { Squares, each_square, only }

pub data Faces { fronts: Squares = 0, backs: Squares = 0 }

pub inline fn Faces.of(face: Face) -> Faces {
  if face.side is :front {
    Faces { fronts: only(face.square) }
  } else {
    Faces { backs: only(face.square) }
  }
}

pub inline fn Faces.add(edit self, other: Faces) {
  @fronts |= other.fronts
  @backs |= other.backs
}

pub inline fn Faces.within(self, other: Faces) -> Faces {
  Faces { fronts: @fronts & other.fronts, backs: @backs & other.backs }
}

pub inline fn Faces.without(self, other: Faces) -> Faces {
  Faces { fronts: @fronts & ~other.fronts, backs: @backs & ~other.backs }
}

pub inline fn Faces.size(self) -> Int { @fronts.count_ones() + @backs.count_ones() }

pub inline fn Faces.is_empty(self) -> Bool { @fronts | @backs == 0 }

pub inline fn Faces.each(self, visit: fn(Face)) {
  each_square(@fronts, square => visit(Face { square, side: :front }))
  each_square(@backs, square => visit(Face { square, side: :back }))
}

pub inline fn Faces.all(self, test: fn(Face) -> Bool) -> Bool {
  var passes = true
  @each(face => { passes = passes and test(face) })
  passes
}
