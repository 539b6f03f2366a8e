// A set of keys in shards, which all cores fill without a lock. Each core first sends its keys to
// an outbox of its own, and then each shard collects its share of all the outboxes.
part proofs/key_table

import ./row { Words, lanes_where, words_by }
import ./sheet { first_of, no_bits_make_zero }

const shard_bits = 6
pub const shard_count = 1 << shard_bits
pub const position_bits = 32 - shard_bits
pub const position_mask: u32 = (1 << position_bits) - 1

// These are odd multiples of 2^64 over the golden ratio, scrambled.
const factors: Words = words_by(k => {
  multiple = u64(2 * k + 1) *% 0x9e37_79b9_7f4a_7c15
  (multiple ^ (multiple >> 29)) | 1
})

// Words that are 0 make no difference, so a key may come with its unused words or without.
inline fn hash(count: Int, word_at: fn(Int) -> u64) -> u64 {
  var sum: u64 = 0
  for k in 0..count { sum = sum +% (word_at(k) ^ (word_at(k) >> 31)) *% factors[k] }
  (sum ^ (sum >> 32)) *% factors[0]
}

// The top bits of a hash choose the shard. The 32 below those are for the shard's own table.
inline fn local_hash(whole: u64) -> u32 { u32.wrap(whole >> position_bits) }

inline fn hash_of(key: [u64]) -> u32 { local_hash(hash(key.size, k => key[k])) }

// A letter is a word with its local hash above its label, then its payload, and then its key.
data Mail { words: List<u64> = [], used: Size = 0 }

pub type Outbox { by_shard: List<Mail> }

pub fn Outbox.new() -> Outbox { Outbox { by_shard: List.filled(shard_count, Mail {}) } }

pub fn Outbox.clear(edit self) {
  for edit mail in @by_shard { mail.used = 0 }
}

// Only the first `key_words` words of the key may be other than 0.
pub inline fn Outbox.send<n>(
  edit self,
  key: Words,
  key_words: Size,
  label: u32,
  payload: [u64; n],
) {
  whole = hash(8, k => key[k])
  edit mail = @by_shard[Int(whole >> (64 - shard_bits))]
  end = mail.used + 1 + n + 8
  if end > mail.words.size { mail.words.grow_to(end + end / 4, 0) }

  // It's quickest to write all eight words, and let the next letter overwrite the unused ones.
  edit letter = mail.words[mail.used..end]
  letter[0] = (u64(local_hash(whole)) << 32) | u64(label)
  for k in 0..n { letter[1 + k] = payload[k] }
  for k in 0..8 { letter[1 + n + k] = key[k] }
  mail.used += 1 + n + key_words
  mail.words.prefetch(end + 8)
  if n > 1 { mail.words.prefetch(end) }
}

// A probe looks at this many slots at once. A key is in the first such window that has room.
const window = 8
const lookahead = 12

// One shard. Keys are only ever added, so a key's position names it for good. Each key is followed
// by some words of the caller's.
//
// A slot is 0 if it's empty. Otherwise it holds a position plus one, below the bits of the hash
// that didn't choose the slot, which spare nearly all reads of a key that wouldn't match.
pub type KeyTable {
  number: Size,
  key_words: Size,
  record_words: Size,
  pub readonly size: Size = 0,
  records: List<u64> = [],  // There are at least eight words from the start of each.
  slots: List<u32> = [],
  mask: u32 = 0,  // The last slot where a window can start.
}

pub fn KeyTable.new(number: Size, key_words: Size, value_words: Size = 0) -> KeyTable {
  KeyTable { number, key_words, record_words: key_words + value_words }
}

// The words after the first `key_words` mean nothing.
pub inline fn KeyTable.key(self, position: Int) -> Words {
  stored = @records[position * @record_words..][..8]
  var key = [u64(0); 8]
  for k in 0..8 { key[k] = stored[k] }
  key
}

pub inline fn KeyTable.value(self, position: Int) -> [u64] {
  @records.chunk(position, @record_words)[@key_words..]
}

pub inline fn KeyTable.prefetch(self, position: Int) {
  @records.prefetch(position * @record_words)
  if @record_words > 8 { @records.prefetch(position * @record_words + 8) }
  @records.prefetch(position * @record_words + @record_words - 1)
}

// Frees the hash table. It's made again if another key comes.
pub fn KeyTable.drop_slots(edit self) { (@slots, @mask) = ([], 0) }

// Frees all but the first `size` keys.
pub fn KeyTable.truncate(edit self, size: Size) {
  require size <= @size

  @drop_slots()
  (@size, @records) = (size, copy @records.first_items(size * @record_words + 8))
}

// The slots of a window that may hold a key with this hash.
inline fn matches(slots: [u32], hashed: u32, mask: u32) -> u64 {
  require slots.size == window
  claim every k in 0..64 {
    has_bit(result, k) == (k < window and may_hold(slots[k], hashed, mask))
  }

  lanes_where(k => (slots[k] ^ (hashed & ~mask)) -% 1 < mask)
}

// Adds this shard's keys from the outboxes. Visits each letter with its key's position, whether the
// key is new, its label, its payload, and the words that follow the key.
pub inline fn KeyTable.collect(
  edit self,
  outboxes: [read Outbox],
  payload_words: Size,
  visit: fn(Size, Bool, u32, [u64], edit [u64]),
) {
  var letters = List<u64>()
  letters.reserve_exact(outboxes.sum(outbox => outbox.by_shard[@number].used))
  for outbox in outboxes {
    letters.extend(outbox.by_shard[@number].words[..outbox.by_shard[@number].used])
  }

  (key_words, record_words) = (@key_words, @record_words)
  stride = 1 + payload_words + key_words
  if letters.is_empty() { return }
  @make_room(@size + letters.size / stride)

  mask = @mask
  for at in 0..letters.size by stride {
    // Nearly every read would miss the cache, so ask ahead for the slots, and then for the key.
    if letters.get(at + 2 * lookahead * stride) is some(later) {
      @slots.prefetch(Int(u32(later >> 32) & mask))
      @slots.prefetch(Int(u32(later >> 32) & mask) + window - 1)
    }

    if letters.get(at + lookahead * stride) is some(later) {
      slots = @slots[Int(u32(later >> 32) & mask)..][..window]
      found = matches(slots, u32(later >> 32), mask)
      @prefetch((Int(slots[found.trailing_zeros() % window] & mask) - 1) * Int(found != 0))
    }

    letter = letters[at..at + stride]
    (position, is_new) = @find_or_add(letter[1 + payload_words..], u32(letter[0] >> 32))
    edit value = @records[position * record_words..][key_words..record_words]
    visit(position, is_new, u32.wrap(letter[0]), letter[1..1 + payload_words], edit value)
  }
}

// Returns the key's position, and whether it's new. There has to be room for it.
inline fn KeyTable.find_or_add(edit self, key: [u64], hashed: u32) -> (Size, Bool) {
  spec is_sound = (old self).is_indexed()
    and (old self).has_room(1)
    and key.size == old @key_words
    and hashed == hash_of(key)
  claim if is_sound {
    @is_indexed() and result.0 < @size and @stored(result.0) == key
  }

  claim if is_sound {
    result.1 == every position in 0..old @size { (old self).stored(position) != key }
  }

  claim if is_sound {
    @size == old @size + Int(result.1) and @keeps_keys_of(old self)
  }

  (mask, key_words, record_words) = (@mask, @key_words, @record_words)
  var start = Int(hashed & mask)
  spec var probes = Probes { count: 0 }
  loop {
    invariant identical(self, old self) and probes.count >= 0
    invariant if is_sound {
      start == window_start(hashed, mask, probes.count)
        and are_full(@slots, hashed, mask, probes.count)
    }

    // The key isn't in any window that's been passed.
    invariant if is_sound {
      every passed in 0..probes.count { @lacks(key, window_start(hashed, mask, passed)) }
    }

    if @find_in_window(start, key, hashed) is some(position) { return (position, false) }
    empty = empty_lanes(@slots[start..][..window])
    if empty != 0 {
      position = @size
      proof if is_sound { key_is_absent(self, key, probes, start + first_of(empty)) }
      @slots[start + first_of(empty)] = slot_for(position, hashed, mask)
      edit stored = @records[position * record_words..][..key_words]
      stored.copy_from(key)
      @size += 1
      proof if is_sound {
        key_is_added(old self, self, key, probes, start + first_of(empty))
      }

      return (position, true)
    }

    start = (start + window) & Int(mask)
    spec probes = Probes { count: probes.count + 1 }
  }
}

inline fn KeyTable.find_in_window(self, start: Int, key: [u64], hashed: u32) -> Size? {
  spec is_sound = @is_indexed() and key.size == @key_words and hashed == hash_of(key)
  claim if is_sound {
    if result is some(position) {
      position < @size and @stored(position) == key
    } else {
      @lacks(key, start)
    }
  }

  slots = @slots[start..][..window]
  var found = matches(slots, hashed, @mask)
  while found != 0 {
    invariant every k in 0..64 {
      if has_bit(found, k) { k < window and may_hold(slots[k], hashed, @mask) }
    }

    invariant if is_sound {
      every k in 0..window { has_bit(found, k) or not @is_slot_of(slots[k], key) }
    }

    lane = first_of(found)
    other = Int(slots[lane] & @mask) - 1
    if is_same(@records[other * @record_words..][..@key_words], key) { return other }
    proof lowest_bit_is_cleared(found)
    found &= found - 1
  }

  none
}

inline fn empty_lanes(slots: [u32]) -> u64 {
  require slots.size == window
  claim every k in 0..64 { has_bit(result, k) == (k < window and slots[k] == 0) }

  lanes_where(k => slots[k] == 0)
}

inline fn slot_for(position: Size, hashed: u32, mask: u32) -> u32 {
  (hashed & ~mask) | u32(position + 1)
}

inline fn is_same(a: [u64], b: [u64]) -> Bool {
  require a.size == b.size
  claim result == (a == b)

  for k, word in a {
    if word != b[k] { return false }
  }

  true
}

// At most three quarters of the slots are used.
inline fn KeyTable.make_room(edit self, size: Size) {
  require size <= position_mask
  spec is_sound = (old self).is_kept() and size > old @size
  claim if is_sound { @is_indexed() and @has_room(size - @size) }
  claim if is_sound { @size == old @size and @keeps_keys_of(old self) }

  grow_afresh(edit @records, size * @record_words + 8)
  proof if is_sound { keys_are_kept(old self, self) }
  if 4 * size > 3 * Int(@mask) { @rehash(max(u64(size * 4 / 3).bit_width(), 4)) }
}

// Adds zeros up to this size, but moves to a new block at each power of two. If lists this large
// are left to grow in place, the runtime holds on to more memory after every search, and
// --add-slits runs thousands. slow/hopeless.sh checks that.
inline fn grow_afresh(edit words: List<u64>, size: Size) {
  bits = u64(size).bit_width()
  if bits > u64(words.size).bit_width() {
    var moved = List<u64>()
    moved.reserve_exact(1 << bits)
    moved.extend(words)
    words = moved
  }

  words.grow_to(size, 0)
}

simd fn KeyTable.rehash(edit self, bits: Int) {
  spec is_sound = (old self).has_its_records() and 4 <= bits < 32 and old @size < 1 << bits
  claim if is_sound {
    @is_indexed() and @size == old @size and @keeps_keys_of(old self)
  }

  claim @mask == (1 << bits) - 1

  mask = (u32(1) << bits) - 1
  @drop_slots()
  (@slots, @mask) = (List.filled(Int(mask) + window, u32(0)), mask)
  hashes =
    List.filled_by(@size, position => hash_of(@records[position * @record_words..][..@key_words]))
  for position, hashed in hashes {
    invariant if is_sound { @indexes(position) }

    if hashes.get(position + 16) is some(later) { @slots.prefetch(later & mask) }
    var start = Int(hashed & mask)
    spec var probes = Probes { count: 0 }
    spec before = self
    loop {
      invariant identical(self, before) and probes.count >= 0
      invariant if is_sound {
        start == window_start(hashed, mask, probes.count)
          and are_full(@slots, hashed, mask, probes.count)
      }

      empty = empty_lanes(@slots[start..][..window])
      if empty != 0 {
        @slots[start + first_of(empty)] = slot_for(position, hashed, mask)
        proof if is_sound {
          key_is_indexed(before, self, position, probes, start + first_of(empty))
        }

        break
      }

      start = (start + window) & Int(mask)
      spec probes = Probes { count: probes.count + 1 }
    }
  }
}
