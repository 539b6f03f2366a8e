// A set of keys in shards, which all cores fill without a lock. Each core first sends its keys to
// an outbox of its own, and then each shard collects its share of all the outboxes.
import arrays
import ./row { Words }

const shard_bits = 6
pub const shard_count = 1 << shard_bits
pub const position_bits = 32 - shard_bits
pub const position_mask: u32 = (1 << position_bits) - 1

// These are odd multiples of 2^64 over the golden ratio, scrambled.
const factors: Words = arrays.filled_by(k => {
  multiple = u64(2 * k + 1) *% 0x9e37_79b9_7f4a_7c15
  (multiple ^ (multiple >> 29)) | 1
})

// Words that are 0 make no difference, so a key may come with its unused words or without.
inline fn hash(count: Int, word_at: fn(Int) -> u64) -> u64 {
  var sum: u64 = 0
  for k in 0..count { sum = sum +% (word_at(k) ^ (word_at(k) >> 31)) *% factors[k] }
  (sum ^ (sum >> 32)) *% factors[0]
}

// The top bits of a hash choose the shard. The 32 below those are for the shard's own table.
inline fn local_hash(whole: u64) -> u32 { u32.wrap(whole >> position_bits) }

// A letter is a word with its local hash above its label, then its payload, and then its key.
data Mail { words: List<u64> = [], used: Size = 0 }

pub type Outbox { by_shard: List<Mail> }

pub fn Outbox.new() -> Outbox { Outbox { by_shard: List.filled(shard_count, Mail {}) } }

pub fn Outbox.clear(edit self) {
  for edit mail in @by_shard { mail.used = 0 }
}

// Only the first `key_words` words of the key may be other than 0.
pub inline fn Outbox.send<n>(
  edit self,
  key: Words,
  key_words: Size,
  label: u32,
  payload: [u64; n],
) {
  whole = hash(8, k => key[k])
  edit mail = @by_shard[Int(whole >> (64 - shard_bits))]
  end = mail.used + 1 + n + 8
  if end > mail.words.size { mail.words.grow_to(end + end / 4, 0) }

  // It's quickest to write all eight words, and let the next letter overwrite the unused ones.
  edit letter = mail.words[mail.used..end]
  letter[0] = (u64(local_hash(whole)) << 32) | u64(label)
  for k in 0..n { letter[1 + k] = payload[k] }
  for k in 0..8 { letter[1 + n + k] = key[k] }
  mail.used += 1 + n + key_words
}

// One shard. Keys are only ever added, so a key's position names it for good.
//
// A slot is 0 if it's empty. Otherwise it holds a position plus one, below six bits of the hash,
// which spare most reads of a key that wouldn't match. At most half of the slots are used.
pub type KeyTable {
  number: Size,
  key_words: Size,
  pub readonly size: Size = 0,
  keys: List<u64> = [],  // There are at least eight words from the start of each key.
  slots: List<u32> = [],
}

pub fn KeyTable.new(number: Size, key_words: Size) -> KeyTable { KeyTable { number, key_words } }

// The words after the first `key_words` mean nothing.
pub inline fn KeyTable.key(self, position: Int) -> Words {
  stored = @keys[position * @key_words..][..8]
  var key = [u64(0); 8]
  for k in 0..8 { key[k] = stored[k] }
  key
}

pub inline fn KeyTable.prefetch(self, position: Int) {
  @keys.prefetch(position * @key_words)
  @keys.prefetch(position * @key_words + @key_words - 1)
}

// Frees the hash table. It's made again if another key comes.
pub fn KeyTable.drop_slots(edit self) { @slots = [] }

// Adds this shard's keys from the outbox. Visits each letter with its key's position, whether the
// key is new, its label and its payload.
pub inline fn KeyTable.collect(
  edit self,
  outbox: Outbox,
  payload_words: Size,
  visit: fn(Size, Bool, u32, [u64]),
) {
  letters = outbox.by_shard[@number].words[..outbox.by_shard[@number].used]
  key_words = @key_words
  stride = 1 + payload_words + key_words
  if letters.is_empty() { return }
  @make_room(@size + letters.size / stride)

  // Nearly every read would miss the cache, so ask for all the slots, and then for all the keys.
  mask = @slots.size - 1
  for at in 0..letters.size by stride { @slots.prefetch(Int(letters[at] >> 32) & mask) }
  for at in 0..letters.size by stride {
    hashed = u32(letters[at] >> 32)
    entry = @slots[Int(hashed) & mask] ^ (hashed & ~position_mask)
    @prefetch(Int(entry & (u32(0) -% u32(Int(entry <= position_mask)))) - 1)
  }

  for at in 0..letters.size by stride {
    letter = letters[at..at + stride]
    (hashed, key) = (u32(letter[0] >> 32), letter[1 + payload_words..])
    var slot = Int(hashed) & mask, position = @size
    while @slots[slot] != 0 {
      entry = @slots[slot] ^ (hashed & ~position_mask)
      if entry <= position_mask
          and is_same(@keys[(Int(entry) - 1) * key_words..][..key_words], key) {
        position = Int(entry) - 1
        break
      }

      slot = (slot + 1) & mask
    }

    is_new = position == @size
    if is_new {
      @slots[slot] = entry_for(hashed, position)
      edit stored = @keys[position * key_words..][..key_words]
      for k, word in key { stored[k] = word }
      @size += 1
    }

    visit(position, is_new, u32.wrap(letter[0]), letter[1..1 + payload_words])
  }
}

inline fn is_same(a: [u64], b: [u64]) -> Bool {
  require a.size == b.size

  for k, word in a {
    if word != b[k] { return false }
  }

  true
}

fn KeyTable.make_room(edit self, size: Size) {
  @keys.grow_to(size * @key_words + 8, 0)
  if 2 * size <= @slots.size { return }

  @slots = []
  @slots = List.filled(1 << u64(2 * size - 1).bit_width(), u32(0))
  mask = @slots.size - 1
  for position in 0..@size {
    key = @keys[position * @key_words..][..@key_words]
    hashed = local_hash(hash(key.size, k => key[k]))
    var slot = Int(hashed) & mask
    while @slots[slot] != 0 { slot = (slot + 1) & mask }
    @slots[slot] = entry_for(hashed, position)
  }
}

inline fn entry_for(hashed: u32, position: Size) -> u32 {
  require position < position_mask

  (hashed & ~position_mask) | u32(position + 1)
}
