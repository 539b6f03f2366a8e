// Finds one stack of each orbit that a sheet can be folded into, a layer at a time, on all cores.
// Layer n has those that take n folds. The result is the same on any number of cores.
import cpu/simd512
import ./contacts { Codec, Contacts }
import ./key_table { KeyTable, Outbox, position_bits, position_mask, shard_count }
import ./moves { Folder, Move, move_bits }
import ./row { Row, Words, all_if, bunch_size, identity }
import ./sheet { Sheet }
import ./symmetry { Group, Image, Images, Leader }

// Outboxes still hold the duplicates, so only this many stacks are folded between collections.
pub const round_size = 16_384
const max_workers = 16
const least_per_worker = 256

// A shard's number, above an offset in that shard's part of a layer.
pub type OrbitId = distinct u32

pub inline fn id_of(shard: Int, offset: Int) -> OrbitId {
  require 0 <= shard < shard_count, 0 <= offset <= position_mask
  claim shard_and_offset(result) == (shard, offset)

  OrbitId((u32(shard) << position_bits) | u32(offset))
}

pub inline fn shard_and_offset(id: OrbitId) -> (Int, Int) {
  (Int(u32(id) >> position_bits), Int(u32(id) & position_mask))
}

// A fold from an orbit's leader into the next layer. Above its move, `fold` has the symmetry that
// takes the folded stack to the leader of `child`, and then a bit that says if that's symmetric.
pub data Link { parent: OrbitId, child: u32, fold: u64 }

const symmetric_bit: u64 = 1 << (move_bits + 4)

pub inline fn Link.move(self) -> Move { Move(@fold & ((1 << move_bits) - 1)) }

pub inline fn Link.way(self) -> Image { Int((@fold >> move_bits) & 15) }

// One shard's part of a layer.
pub data Part {
  start: Size,
  size: Size = 0,
  stacks: Int = 0,
  links: List<Link> = [],
  // The offset of each leader that some symmetries don't change, and those symmetries.
  symmetric: List<(u32, Images)> = [],
}

data Shard { table: KeyTable, parts: List<Part> }

data Worker { folder: Folder, outbox: Outbox }

pub type Orbits {
  pub readonly sheet: Sheet,
  pub readonly codec: Codec,
  pub readonly group: Group,
  shards: List<Shard>,
  workers: List<Worker> = [],
}

pub fn Orbits.new(sheet: Sheet) -> Orbits {
  (codec, group) = (Codec(sheet), Group(sheet))
  var outbox = Outbox()
  outbox.send(codec.key(identity), codec.words, 0, [symmetric_bit])
  shards = List.filled_by(shard_count, number => {
    var shard = Shard { table: KeyTable(number, codec.words), parts: [Part { start: 0 }] }
    shard.collect([outbox], codec, group)
    shard.parts[0].links.clear()  // The flat sheet has no parent.
    shard
  })

  Orbits { sheet, codec, group, shards }
}

// The number of the newest layer.
pub inline fn Orbits.depth(self) -> Size { @shards[0].parts.size - 1 }

pub inline fn Orbits.part(self, depth: Int, shard: Int) -> read Part { @shards[shard].parts[depth] }

pub inline fn Orbits.leader(self, depth: Int, shard: Int, offset: Int) -> Row {
  @codec.dark(@shards[shard].table.key(@part(depth, shard).start + offset))
}

pub fn Orbits.newest_ids(self) -> List<OrbitId> {
  var ids = List<OrbitId>()
  for shard in 0..shard_count {
    for offset in 0..@part(@depth(), shard).size { ids.push(id_of(shard, offset)) }
  }

  ids
}

pub fn Orbits.newest_size(self) -> Int { @shards.sum(shard => shard.parts[@depth()].size) }

// The number of stacks in those orbits.
pub fn Orbits.newest_stacks(self) -> Int { @shards.sum(shard => shard.parts[@depth()].stacks) }

pub fn Orbits.begin_layer(edit self) {
  for edit shard in @shards { shard.parts.push(Part { start: shard.table.size }) }
}

// Frees what's only needed to go deeper.
pub fn Orbits.drop_tables(edit self) {
  @workers = []
  for edit shard in @shards { shard.table.drop_slots() }
}

// Frees one shard's part of the newest layer, which can't be folded or looked at again.
pub fn Orbits.drop_newest(edit self, shard: Int) {
  start = @part(@depth(), shard).start
  @shards[shard].table.truncate(start)
  @shards[shard].parts[@depth()] = Part { start }
}

// Adds the folds of some orbits of the previous layer to the newest one.
pub fn Orbits.fold(edit self, parents: [OrbitId]) {
  require parents.size <= round_size

  depth = @depth() - 1
  per_worker = max(parents.size.ceil_div(max_workers), least_per_worker)
  busy = parents.size.ceil_div(per_worker)
  while @workers.size < busy {
    @workers.push(Worker { folder: Folder(@sheet, @group), outbox: Outbox() })
  }

  @workers[..busy].parallel_each((number, edit worker) => {
    own = parents.chunk_up_to(number, per_worker)
    match @group.size() {
      2 => worker.send_folds<2>(@codec, @group, @shards, depth, own)
      4 => worker.send_folds<4>(@codec, @group, @shards, depth, own)
      8 => worker.send_folds<8>(@codec, @group, @shards, depth, own)
      else => worker.send_folds<16>(@codec, @group, @shards, depth, own)
    }
  })

  var outboxes = List<read Outbox>()
  for worker in @workers[..busy] { outboxes.push(worker.outbox) }
  @shards.parallel_each((_, edit shard) => shard.collect(outboxes, @codec, @group))
}

simd fn Worker.send_folds<n>(
  edit self,
  codec: Codec,
  group: Group,
  shards: [Shard],
  depth: Int,
  parents: [OrbitId],
) {
  simd512.enable()
  @outbox.clear()
  var darks = [identity; bunch_size]
  for start in 0..parents.size by bunch_size {
    bunch = parents[start..].first_items(bunch_size)
    for i, parent in bunch {
      (number, offset) = shard_and_offset(parent)
      darks[i] = codec.dark(shards[number].table.key(shards[number].parts[depth].start + offset))
    }

    @folder.fold(codec, darks[..bunch.size])
    var first = 0
    for i, end in @folder.ends {
      for at in first..end {
        (key, leader) = leading_key<n>(codec, group, @folder.stacks[at])
        fold = u64(@folder.moves[at])
          | (u64(leader.way) << move_bits)
          | (all_if(leader.is_symmetric) & symmetric_bit)
        @outbox.send(key, codec.words, u32(bunch[i]), [fold])
      }

      first = end
    }
  }
}

// What's stored for a fold of a real stack reads back as a real stack, which can be folded in turn.
inline fn leading_key<n>(codec: Codec, group: Group, stack: Contacts) -> (Words, Leader) {
  claim every parent: Row {
    if codec.sheet == group.sheet and n == group.size() and codec.folds_into(parent, stack) {
      group.is_leader(result.1, stack)
        and codec.dark(result.0) == result.1.dark
        and codec.is_real(result.1.dark)
    }
  } by {
    if codec.sheet == group.sheet and n == group.size() and codec.folds_into(parent, stack) {
      contacts.folded_stacks_are_real(codec, parent, stack)
      symmetry.images_are_real(group, codec, stack, result.1.way)
      contacts.key_loses_nothing(codec, result.1.dark, result.0)
    }
  }

  leader = group.leader<n>(stack)
  (codec.key(leader.dark), leader)
}

simd fn Shard.collect(edit self, outboxes: [read Outbox], codec: Codec, group: Group) {
  simd512.enable()
  edit part = @parts[@parts.size - 1]
  (start, known) = (part.start, part.symmetric.size)
  @table.collect(outboxes, 1, (position, is_new, parent, payload, edit _) => {
    if position < start { return }
    child = u32(position - start)
    part.links.push(Link { parent: OrbitId(parent), child, fold: payload[0] })
    if is_new & (payload[0] & symmetric_bit != 0) { part.symmetric.push((child, 0)) }
  })

  part.stacks += (@table.size - start - part.size) * group.size()
  part.size = @table.size - start
  for edit each in part.symmetric[known..] {
    each.1 = unchanging(codec, group, @table.key(start + each.0))
    part.stacks -= group.size() - group.size() / each.1.count_ones()
  }
}

simd fn unchanging(codec: Codec, group: Group, key: Words) -> Images {
  simd512.enable()
  group.unchanging(codec.contacts(codec.dark(key)))
}
