// One part of the set of states that have been seen. States are only ever added, so a state's
// position names it for good, and the states of one depth lie together.
//
// A state costs its key, four bytes for its parent, and about eight for the hash table.
import ./key { WordCount }

const shard_bits = 6
pub const shard_count = 1 << shard_bits
const position_bits = 32 - shard_bits
const position_mask: u32 = (1 << position_bits) - 1
const initial_slots = 16
const prefetch_distance = 12

// A shard's number, above a position in that shard.
pub type StateId = distinct u32

pub inline fn id_of(shard: Int, position: Int) -> StateId {
  require 0 <= shard < shard_count, 0 <= position <= position_mask
  claim shard_and_position(result) == (shard, position)

  StateId((u32(shard) << position_bits) | u32(position))
}

pub inline fn shard_and_position(id: StateId) -> (Int, Int) {
  (Int(u32(id) >> position_bits), Int(u32(id) & position_mask))
}

// The factor is 2^64 over the golden ratio.
inline fn hash(key: [u64]) -> u64 {
  factor = u64(0x9e37_79b9_7f4a_7c15)
  var mixed = factor
  for word in key {
    mixed = ((mixed ^ word) *% factor) ^ (mixed ^ word).mul_high(factor)
  }

  mixed *% factor
}

// The top bits of a hash choose the shard. The 32 below those are for the shard's own table.
inline fn local_hash(whole: u64) -> u32 { u32.wrap(whole >> position_bits) }

// States on their way to the shards that own them. Each is its key, and then a word with its local
// hash above its parent.
pub type Outbox { by_shard: List<List<u64>> }

pub fn Outbox.new() -> Outbox { Outbox { by_shard: List.filled(shard_count, List<u64>()) } }

pub fn Outbox.clear(edit self) {
  for edit mail in @by_shard { mail.clear() }
}

pub inline fn Outbox.send(edit self, key: [u64], parent: StateId) {
  whole = hash(key)
  edit mail = @by_shard[Int(whole >> (64 - shard_bits))]
  for word in key { mail.push(word) }
  mail.push((u64(local_hash(whole)) << 32) | u64(u32(parent)))
}

// A slot is 0 if it's empty. Otherwise it holds a position plus one, below six bits of the hash,
// which spare most reads of a key that wouldn't match.
pub type Shard {
  number: Size,
  words: WordCount,
  keys: List<u64> = [],
  parents: List<StateId> = [],
  slots: List<u32>,
}

pub fn Shard.new(number: Size, words: WordCount) -> Shard {
  Shard { number, words, slots: List.filled(initial_slots, u32(0)) }
}

pub inline fn Shard.size(self) -> Size { @parents.size }

pub inline fn Shard.key(self, position: Int) -> [u64] {
  @keys[position * @words..(position + 1) * @words]
}

pub fn Shard.parent(self, position: Int) -> StateId { @parents[position] }

// Adds this shard's states from the outbox. One that's already here keeps its first parent.
pub fn Shard.collect(edit self, outbox: Outbox) {
  mail = outbox.by_shard[@number]
  stride = @words + 1
  for at in 0..mail.size by stride {
    if mail.get(at + prefetch_distance * stride + @words) is some(later) {
      @slots.prefetch(Int(later >> 32) & (@slots.size - 1))
    }

    label = mail[at + @words]
    @add(mail[at..at + @words], u32(label >> 32), StateId(u32.wrap(label)))
  }
}

inline fn Shard.add(edit self, key: [u64], hashed: u32, parent: StateId) {
  var slot = Int(hashed) & (@slots.size - 1)
  while @slots[slot] != 0 {
    entry = @slots[slot]
    if entry ^ hashed <= position_mask and @key(Int(entry & position_mask) - 1) == key { return }
    slot = (slot + 1) & (@slots.size - 1)
  }

  @slots[slot] = entry_for(hashed, @size())
  for word in key { @keys.push(word) }
  @parents.push(parent)
  if 4 * @size() > 3 * @slots.size { @grow() }
}

fn Shard.grow(edit self) {
  var larger = List.filled(2 * @slots.size, u32(0))
  for position in 0..@size() {
    hashed = local_hash(hash(@key(position)))
    var slot = Int(hashed) & (larger.size - 1)
    while larger[slot] != 0 { slot = (slot + 1) & (larger.size - 1) }
    larger[slot] = entry_for(hashed, position)
  }

  @slots = larger
}

inline fn entry_for(hashed: u32, position: Size) -> u32 {
  require position < position_mask

  (hashed & ~position_mask) | u32(position + 1)
}
