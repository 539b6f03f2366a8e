// The placements that are still open at one level of the matcher's search, laid out so that eight
// of them are compared with a choice at once.
import masks
import cpu/simd512
import ./artwork { Face }
import ./faces { Faces }
import ./row { lanes_where }
import ./sheet { Squares, each_square, first_of, has, max_squares, only }

const lanes = 8

// `own` has those of the faces that carry no motif, and so can't be shared.
pub data Candidate { need: Size, position: u32, faces: Faces, own: Faces }

// Up to eight candidates for one need. `open` and `kept` have a bit for each.
data Block {
  fronts: [Squares; lanes] = [0; lanes],
  backs: [Squares; lanes] = [0; lanes],
  own_fronts: [Squares; lanes] = [0; lanes],
  own_backs: [Squares; lanes] = [0; lanes],
  positions: [u32; lanes] = [0; lanes],
  need: Size = 0,
  open: u64 = 0,
  kept: u64 = 0,  // These passed the last `sift`.
}

inline fn Block.get(self, lane: Int) -> Candidate {
  Candidate {
    need: @need,
    position: @positions[lane],
    faces: Faces { fronts: @fronts[lane], backs: @backs[lane] },
    own: Faces { fronts: @own_fronts[lane], backs: @own_backs[lane] },
  }
}

inline fn Block.set(edit self, lane: Int, candidate: Candidate) {
  @positions[lane] = candidate.position
  (@fronts[lane], @backs[lane]) = (candidate.faces.fronts, candidate.faces.backs)
  (@own_fronts[lane], @own_backs[lane]) = (candidate.own.fronts, candidate.own.backs)
}

// Gathers faces lane by lane.
type Union { fronts: [Squares; lanes] = [0; lanes], backs: [Squares; lanes] = [0; lanes] }

inline fn Union.add(edit self, block: Block, chosen: u64) {
  for k in 0..lanes {
    @fronts[k] |= if has(chosen, k) { block.fronts[k] } else { 0 }
  }

  for k in 0..lanes {
    @backs[k] |= if has(chosen, k) { block.backs[k] } else { 0 }
  }
}

inline fn Union.faces(self) -> Faces {
  var fronts: Squares = 0, backs: Squares = 0
  for k in 0..lanes { fronts |= @fronts[k] }
  for k in 0..lanes { backs |= @backs[k] }
  Faces { fronts, backs }
}

pub data Place { block: Size, lane: Size }

// Only the first `used` blocks count. The rest are kept to be filled again.
pub type Shortlist {
  blocks: List<Block> = [],
  used: Size = 0,
  pub readonly sizes: List<Int>,  // The number of candidates for each need.
}

pub fn Shortlist.new(needs: Size) -> Shortlist { Shortlist { sizes: List.filled(needs, 0) } }

pub inline fn Shortlist.get(self, place: Place) -> Candidate {
  @blocks[place.block].get(place.lane)
}

// Needs have to be added in order, and before anything is removed.
pub fn Shortlist.add(edit self, candidate: Candidate) {
  lane = @sizes[candidate.need] % lanes
  if lane == 0 {
    @blocks.push(Block { need: candidate.need })
    @used += 1
  }

  @blocks[@used - 1].set(lane, candidate)
  @blocks[@used - 1].open |= only(lane)
  @sizes[candidate.need] += 1
}

pub inline fn Shortlist.remove(edit self, place: Place) {
  edit block = @blocks[place.block]
  block.open &= ~only(place.lane)
  @sizes[block.need] -= 1
}

pub inline fn Shortlist.first_for(self, need: Int) -> Place {
  block = @blocks[..@used].find_where(each => (each.need == need) & (each.open != 0))
    else panic("the need has a candidate")
  Place { block, lane: first_of(@blocks[block].open) }
}

pub inline fn Shortlist.first_with(self, faces: Faces) -> Place {
  for i, block in @blocks[..@used] {
    takers = block.open
      & lanes_where(k => (block.fronts[k] & faces.fronts) | (block.backs[k] & faces.backs) != 0)
    if takers != 0 { return Place { block: i, lane: first_of(takers) } }
  }

  panic("a candidate has the face")
}

// All the faces that some candidate takes.
pub inline fn Shortlist.reach(self) -> Faces {
  var union = Union {}
  for block in @blocks[..@used] { union.add(block, block.open) }
  union.faces()
}

// Returns the first of these faces that the fewest candidates take. Each has to have a taker.
pub simd fn Shortlist.rarest(self, faces: Faces) -> Face {
  simd512.enable()
  var fronts = [u32(0); max_squares], backs = [u32(0); max_squares]

  // Count in bytes, for as long as they can't overflow.
  for run in @blocks[..@used].chunks(255 / lanes) {
    var few_fronts = [u8(0); max_squares], few_backs = [u8(0); max_squares]
    for block in run {
      for lane in 0..lanes {
        is_open = u64(0) -% ((block.open >> lane) & 1)
        (front, back) = (block.fronts[lane] & is_open, block.backs[lane] & is_open)
        for k in 0..max_squares {
          few_fronts[k] = few_fronts[k] +% if has(front, k) { 1 } else { 0 }
        }

        for k in 0..max_squares {
          few_backs[k] = few_backs[k] +% if has(back, k) { 1 } else { 0 }
        }
      }
    }

    for k in 0..max_squares { fronts[k] += u32(few_fronts[k]) }
    for k in 0..max_squares { backs[k] += u32(few_backs[k]) }
  }

  var fewest = u32.max_value()
  for k in 0..max_squares {
    fewest = min(fewest, if has(faces.fronts, k) { fronts[k] } else { u32.max_value() })
  }

  for k in 0..max_squares {
    fewest = min(fewest, if has(faces.backs, k) { backs[k] } else { u32.max_value() })
  }

  rare_fronts = faces.fronts & masks.bitmask_x64(k => fronts[k] == fewest)
  if rare_fronts != 0 { return Face { square: first_of(rare_fronts), side: :front } }
  Face { square: first_of(faces.backs & masks.bitmask_x64(k => backs[k] == fewest)), side: :back }
}

// Keeps the candidates that agree with `chosen`, except any for the need that's `finished`. Counts
// them in `next`, and returns the faces that they take. If two share only faces that have motifs,
// `inks_agree` decides, unless the motifs are all alike.
pub inline fn Shortlist.sift(
  edit self,
  chosen: Candidate,
  finished: Int,
  has_one_ink: Bool,
  edit next: Shortlist,
  inks_agree: fn(Candidate) -> Bool,
) -> Faces {
  (faces, own) = (chosen.faces, chosen.own)
  var union = Union {}
  next.sizes.fill(0)
  for edit block in @blocks[..@used] {
    var kept = (if block.need == finished { 0 } else { block.open }) & lanes_where(k => {
      on_own = (block.fronts[k] & own.fronts) | (block.backs[k] & own.backs)
      on_own | (block.own_fronts[k] & faces.fronts) | (block.own_backs[k] & faces.backs) == 0
    })

    if not has_one_ink {
      sharing =
        lanes_where(k => (block.fronts[k] & faces.fronts) | (block.backs[k] & faces.backs) != 0)
      each_square(kept & sharing, lane => {
        if not inks_agree(block.get(lane)) { kept &= ~only(lane) }
      })
    }

    block.kept = kept
    next.sizes[block.need] += kept.count_ones()
    union.add(block, kept)
  }

  union.faces()
}

// Fills `next` with what the last `sift` kept.
pub inline fn Shortlist.pass_on(self, edit next: Shortlist) {
  next.blocks.grow_to(@used, Block {})
  var count = 0, need = -1
  for block in @blocks[..@used] {
    if block.need != need { (count, need) = (count.round_up(lanes), block.need) }
    each_square(block.kept, lane => {
      edit target = next.blocks[count / lanes]
      target.set(count % lanes, block.get(lane))
      (target.need, target.open) = (need, (u64(2) << (count % lanes)) - 1)
      count += 1
    })
  }

  next.used = count.ceil_div(lanes)
}
