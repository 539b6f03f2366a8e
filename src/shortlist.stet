// The placements that are still open at one level of the matcher's search, laid out so that eight
// of them are compared with a choice at once.
import cpu/simd512
import ./artwork { Face }
import ./faces { Faces }
import ./row { Words, all_if, lanes_where, squares_where, words_by }
import ./sheet { Squares, each_square, first_of, has, max_squares, only }

const lanes = 8

// `own` has those of the faces that carry no motif, and so can't be shared.
pub data Candidate { need: Size, position: u32, faces: Faces, own: Faces }

// Eight places, for candidates of one need. `open` and `kept` have a bit for each.
data Block {
  need: u32 = 0,
  open: u8 = 0,
  kept: u8 = 0,  // These passed the last `sift`.
}

// For each set of lanes, those lanes in order.
const packings: List<[u8; lanes]> = List.filled_by(1 << lanes, set => {
  var packing = [u8(0); lanes], count = 0
  for lane in 0..lanes {
    packing[count] = u8(lane)
    count += Int(has(u64(set), lane))
  }

  packing
})

inline fn load(column: [u64], block: Int) -> Words {
  part = column[block * lanes..block * lanes + lanes]
  words_by(k => part[k])
}

// Gathers faces lane by lane.
type Union { fronts: Words = [0; lanes], backs: Words = [0; lanes] }

inline fn Union.add(edit self, fronts: Words, backs: Words, chosen: u64) {
  for k in 0..lanes {
    @fronts[k] |= if has(chosen, k) { fronts[k] } else { 0 }
  }

  for k in 0..lanes {
    @backs[k] |= if has(chosen, k) { backs[k] } else { 0 }
  }
}

inline fn Union.faces(self) -> Faces {
  var fronts: Squares = 0, backs: Squares = 0
  for k in 0..lanes { fronts |= @fronts[k] }
  for k in 0..lanes { backs |= @backs[k] }
  Faces { fronts, backs }
}

// The number of candidates that take each face.
data Takers {
  fronts: [u32; max_squares] = [0; max_squares],
  backs: [u32; max_squares] = [0; max_squares],
}

// Only the first `used` blocks count. The rest are kept to be filled again.
pub type Shortlist {
  pub readonly sizes: List<Int>,  // The number of candidates for each need.
  blocks: List<Block> = [],
  used: Size = 0,

  // Each of these columns has an item for each place.
  fronts: List<Squares> = [],
  backs: List<Squares> = [],
  own_fronts: List<Squares> = [],
  own_backs: List<Squares> = [],
  positions: List<u64> = [],

  // These are counted when they're first needed, and then kept up to date.
  takers: Takers = Takers {},
  has_takers: Bool = false,
}

pub fn Shortlist.new(needs: Size) -> Shortlist { Shortlist { sizes: List.filled(needs, 0) } }

pub inline fn Shortlist.get(self, place: Int) -> Candidate {
  Candidate {
    need: @blocks[place / lanes].need,
    position: u32(@positions[place]),
    faces: Faces { fronts: @fronts[place], backs: @backs[place] },
    own: Faces { fronts: @own_fronts[place], backs: @own_backs[place] },
  }
}

// There's always a spare block, so that eight lanes can be written at any place.
fn Shortlist.make_room(edit self, blocks: Size) {
  @blocks.grow_to(blocks + 1, Block {})
  places = @blocks.size * lanes
  @fronts.grow_to(places, 0)
  @backs.grow_to(places, 0)
  @own_fronts.grow_to(places, 0)
  @own_backs.grow_to(places, 0)
  @positions.grow_to(places, 0)
}

// Makes places for as many candidates as `sizes` says.
inline fn Shortlist.lay_out(edit self) {
  used = @sizes.sum(size => size.ceil_div(lanes))
  if used >= @blocks.size { @make_room(used) }
  (@used, @has_takers) = (0, false)
  for need, size in @sizes {
    for start in 0..size by lanes {
      @blocks[@used] = Block { need: u32(need), open: u8((1 << min(size - start, lanes)) - 1) }
      @used += 1
    }
  }
}

// `candidate_at` is given a need, and a number below its size.
pub inline fn Shortlist.filled_by(
  take sizes: List<Int>,
  candidate_at: fn(Size, Size) -> Candidate,
) -> Shortlist {
  var list = Shortlist { sizes }, place = 0
  list.lay_out()
  for need in 0..list.sizes.size {
    for i in 0..list.sizes[need] {
      Candidate { position, faces, own, .. } = candidate_at(need, i)
      (list.fronts[place], list.backs[place]) = (faces.fronts, faces.backs)
      (list.own_fronts[place], list.own_backs[place]) = (own.fronts, own.backs)
      list.positions[place] = position
      place += 1
    }

    place = place.round_up(lanes)
  }

  list
}

pub inline fn Shortlist.remove(edit self, place: Int) {
  edit block = @blocks[place / lanes]
  block.open &= ~(u8(1) << (place % lanes))
  @sizes[block.need] -= 1
  if not @has_takers { return }

  (fronts, backs) = (@fronts[place], @backs[place])
  for k in 0..max_squares {
    @takers.fronts[k] = @takers.fronts[k] -% if has(fronts, k) { 1 } else { 0 }
  }

  for k in 0..max_squares {
    @takers.backs[k] = @takers.backs[k] -% if has(backs, k) { 1 } else { 0 }
  }
}

pub inline fn Shortlist.first_for(self, need: Int) -> Int {
  var block = 0
  while (@blocks[block].need != need) | (@blocks[block].open == 0) { block += 1 }
  block * lanes + first_of(@blocks[block].open)
}

pub inline fn Shortlist.first_with(self, faces: Faces) -> Int {
  for i, block in @blocks[..@used] {
    (fronts, backs) = (load(@fronts, i), load(@backs, i))
    takers =
      block.open & lanes_where(k => (fronts[k] & faces.fronts) | (backs[k] & faces.backs) != 0)
    if takers != 0 { return i * lanes + first_of(takers) }
  }

  panic("a candidate has the face")
}

// All the faces that some candidate takes.
pub inline fn Shortlist.reach(self) -> Faces {
  if @has_takers {
    return Faces {
      fronts: squares_where(k => @takers.fronts[k] != 0),
      backs: squares_where(k => @takers.backs[k] != 0),
    }
  }

  var union = Union {}
  for i, block in @blocks[..@used] { union.add(load(@fronts, i), load(@backs, i), block.open) }
  union.faces()
}

simd fn Shortlist.count_takers(edit self) {
  simd512.enable()
  var takers = Takers {}

  // Count in bytes, for as long as they can't overflow.
  run = 255 / lanes
  for first in 0..@used by run {
    // The places that aren't open are emptied first.
    var fronts = [u8(0); max_squares], backs = [u8(0); max_squares]
    for i in first..min(first + run, @used) {
      (open, all_fronts, all_backs) = (@blocks[i].open, load(@fronts, i), load(@backs, i))
      open_fronts = words_by(k => if has(open, k) { all_fronts[k] } else { 0 })
      open_backs = words_by(k => if has(open, k) { all_backs[k] } else { 0 })
      @fronts[i * lanes..][..lanes].copy_from(open_fronts)
      @backs[i * lanes..][..lanes].copy_from(open_backs)
    }

    for i in first..min(first + run, @used) {
      (some_fronts, some_backs) = (@fronts[i * lanes..][..lanes], @backs[i * lanes..][..lanes])
      for lane in 0..lanes {
        for k in 0..max_squares {
          fronts[k] = if has(some_fronts[lane], k) { fronts[k] +% 1 } else { fronts[k] }
        }

        for k in 0..max_squares {
          backs[k] = if has(some_backs[lane], k) { backs[k] +% 1 } else { backs[k] }
        }
      }
    }

    for k in 0..max_squares { takers.fronts[k] += u32(fronts[k]) }
    for k in 0..max_squares { takers.backs[k] += u32(backs[k]) }
  }

  (@takers, @has_takers) = (takers, true)
}

// Returns the first of these faces that the fewest candidates take. Each has to have a taker.
pub inline fn Shortlist.rarest(edit self, faces: Faces) -> Face {
  if not @has_takers { @count_takers() }

  var fewest = u32.max_value()
  for k in 0..max_squares {
    front = if has(faces.fronts, k) { @takers.fronts[k] } else { u32.max_value() }
    fewest =
      min(fewest, min(front, if has(faces.backs, k) { @takers.backs[k] } else { u32.max_value() }))
  }

  rare_fronts = faces.fronts & squares_where(k => @takers.fronts[k] == fewest)
  if rare_fronts != 0 { return Face { square: first_of(rare_fronts), side: :front } }
  Face {
    square: first_of(faces.backs & squares_where(k => @takers.backs[k] == fewest)),
    side: :back,
  }
}

// Keeps the candidates that agree with `chosen`, except any for the need that's `finished`. Counts
// them in `next`, and returns the faces that they take. If two share only faces that have motifs,
// they agree, unless it `has_inks` that differ. Then `inks_agree` is given the candidate's need,
// position and faces.
pub inline fn Shortlist.sift(
  edit self,
  chosen: Candidate,
  finished: Int,
  has_inks: Bool,
  edit next: Shortlist,
  inks_agree: fn(Int, u64, Faces) -> Bool,
) -> Faces {
  (faces, own, used) = (chosen.faces, chosen.own, @used)
  (all_fronts, all_backs) = (@fronts[..used * lanes], @backs[..used * lanes])
  (all_own_fronts, all_own_backs) = (@own_fronts[..used * lanes], @own_backs[..used * lanes])
  edit blocks = @blocks[..used]
  edit totals = next.sizes[..]
  totals.fill(0)
  var union = Union {}, total = 0
  for i in 0..used {
    block = blocks[i]
    (fronts, backs) = (load(all_fronts, i), load(all_backs, i))
    (own_fronts, own_backs) = (load(all_own_fronts, i), load(all_own_backs, i))
    var kept = block.open & all_if(block.need != finished) & lanes_where(k => {
      on_own = (fronts[k] & own.fronts) | (backs[k] & own.backs)
      on_own | (own_fronts[k] & faces.fronts) | (own_backs[k] & faces.backs) == 0
    })

    if has_inks {
      sharing = lanes_where(k => (fronts[k] & faces.fronts) | (backs[k] & faces.backs) != 0)
      each_square(kept & sharing, lane => {
        place = i * lanes + lane
        other = Faces { fronts: all_fronts[place], backs: all_backs[place] }
        if not inks_agree(block.need, @positions[place], other) { kept &= ~only(lane) }
      })
    }

    blocks[i].kept = u8(kept)
    total += kept.count_ones()
    totals[block.need] = total
    union.add(fronts, backs, kept)
  }

  // Those are running totals, or 0 for a need that has no blocks.
  var earlier = 0
  for edit size in totals {
    (size, earlier) = (max(size - earlier, 0), max(size, earlier))
  }

  union.faces()
}

// Fills `next` with what the last `sift` kept.
pub inline fn Shortlist.pass_on(self, edit next: Shortlist) {
  next.lay_out()
  used = @used
  (fronts, backs) = (@fronts[..used * lanes], @backs[..used * lanes])
  (own_fronts, own_backs) = (@own_fronts[..used * lanes], @own_backs[..used * lanes])
  (positions, room) = (@positions[..used * lanes], (next.used + 1) * lanes)
  edit to_fronts = next.fronts[..room]
  edit to_backs = next.backs[..room]
  edit to_own_fronts = next.own_fronts[..room]
  edit to_own_backs = next.own_backs[..room]
  edit to_positions = next.positions[..room]
  var place: Size = 0, need: u32 = 0
  for i, block in @blocks[..used] {
    place += -place & (lanes - 1) & -Int(block.need != need)
    packing = packings[block.kept]
    pack(edit to_fronts[place..place + lanes], load(fronts, i), packing)
    pack(edit to_backs[place..place + lanes], load(backs, i), packing)
    pack(edit to_own_fronts[place..place + lanes], load(own_fronts, i), packing)
    pack(edit to_own_backs[place..place + lanes], load(own_backs, i), packing)
    pack(edit to_positions[place..place + lanes], load(positions, i), packing)
    (place, need) = (place + block.kept.count_ones(), block.need)
  }
}

inline fn pack(edit to: [u64], from: Words, packing: [u8; lanes]) {
  require to.size == lanes

  for k in 0..lanes { to[k] = from[Int(packing[k] & 7)] }
}
