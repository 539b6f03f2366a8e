// Where one square lies in a folded sheet, packed into an integer.

// A column, a row or a layer. The squares hang together, so 64 of them span at most 64 of each.
pub type Coordinate = Int where 0 <= it < 64

// How a square has been mirrored since the sheet was flat. One mirror shows its back, and two show
// its front upside down.
pub data Facing { mirrors_x: Bool = false, mirrors_y: Bool = false }

// From the lowest bit up: six bits each for x, y and the layer, and then one for each mirror.
pub type Spot { bits: u32 }

pub Spot is Equal

pub inline fn Spot.new(x: Coordinate, y: Coordinate, layer: Coordinate, facing: Facing) -> Spot {
  claim result.x() == x and result.y() == y
  claim result.layer() == layer and result.facing() == facing

  mirrors = u32(Int(facing.mirrors_x)) | (u32(Int(facing.mirrors_y)) << 1)
  Spot { bits: u32(x) | (u32(y) << 6) | (u32(layer) << 12) | (mirrors << 18) }
}

pub inline fn Spot.x(self) -> Coordinate { Int(@bits & 63) }

pub inline fn Spot.y(self) -> Coordinate { Int((@bits >> 6) & 63) }

// Layer 0 is the farthest from the viewer.
pub inline fn Spot.layer(self) -> Coordinate { Int((@bits >> 12) & 63) }

pub inline fn Spot.facing(self) -> Facing {
  Facing { mirrors_x: (@bits >> 18) & 1 == 1, mirrors_y: (@bits >> 19) & 1 == 1 }
}
