// Why a probe finds a key just if the table has it.
part of key_table

spec data Probes { count: Int }

spec fn KeyTable.stored(self, position: Int) -> [u64] {
  from = position * @record_words
  if 0 <= from and from + @key_words <= @records.size {
    @records[from..from + @key_words]
  } else {
    []
  }
}

spec fn KeyTable.has_its_records(self) -> Bool {
  @key_words <= min(@record_words, 8) and @size * @record_words <= @records.size
}

spec fn KeyTable.keeps_keys_of(self, earlier: KeyTable) -> Bool {
  every position in 0..earlier.size { @stored(position) == earlier.stored(position) }
}

spec fn window_start(hashed: u32, mask: u32, probes: Int) -> Int {
  claim 0 <= result <= mask

  if probes <= 0 {
    Int(hashed & mask)
  } else {
    (window_start(hashed, mask, probes - 1) + window) & Int(mask)
  }
}

spec fn is_full(slots: [u32], start: Int) -> Bool {
  0 <= start <= slots.size - window and every at in start..start + window { slots[at] != 0 }
}

spec fn are_full(slots: [u32], hashed: u32, mask: u32, count: Int) -> Bool {
  every probes in 0..count { is_full(slots, window_start(hashed, mask, probes)) }
}

spec fn may_hold(slot: u32, hashed: u32, mask: u32) -> Bool {
  (slot ^ (hashed & ~mask)) -% 1 < mask
}

spec fn position_in(slot: u32, mask: u32) -> Int { Int(slot & mask) - 1 }

spec fn KeyTable.is_slot_of(self, slot: u32, key: [u64]) -> Bool {
  key.size <= 8 and may_hold(slot, hash_of(key), @mask) and @stored(position_in(slot, @mask)) == key
}

spec fn KeyTable.lacks(self, key: [u64], start: Int) -> Bool {
  0 <= start <= @slots.size - window
    and every at in start..start + window { not @is_slot_of(@slots[at], key) }
}

// A probe for a key passes only full windows on its way to that key's slot.
spec fn KeyTable.is_found_after(self, key: [u64], probes: Probes) -> Bool {
  key.size <= 8
    and probes.count >= 0
    and @slots.size == @mask + window
    and are_full(@slots, hash_of(key), @mask, probes.count)
    and not @lacks(key, window_start(hash_of(key), @mask, probes.count))
}

spec fn KeyTable.finds(self, key: [u64]) -> Bool {
  opaque
  any probes: Probes { @is_found_after(key, probes) }
}

spec fn is_mask(mask: u32) -> Bool { mask & (mask +% 1) == 0 }

// The slots lead to each of the first `count` keys, and to nothing else.
spec fn KeyTable.indexes(self, count: Int) -> Bool {
  @has_its_records()
    and is_mask(@mask)
    and @slots.size == @mask + window
    and (every slot in @slots { position_in(slot, @mask) < count })
    and every position in 0..count { @finds(@stored(position)) }
}

spec fn KeyTable.is_indexed(self) -> Bool { @indexes(@size) }

proof fn lowest_bit_is_cleared(found: u64) {
  require found != 0
  claim every k in 0..64 {
    has_bit(found & (found - 1), k) == (has_bit(found, k) and k != first_of(found))
  }
}

proof fn slot_reads_back(position: Size, hashed: u32, mask: u32) {
  require is_mask(mask), position < mask
  claim may_hold(slot_for(position, hashed, mask), hashed, mask)
  claim position_in(slot_for(position, hashed, mask), mask) == position
}

proof fn only_used_slots_match(slot: u32, hashed: u32, mask: u32) {
  about may_hold(slot, hashed, mask)
  claim if is_mask(mask) and may_hold(slot, hashed, mask) {
    slot != 0 and position_in(slot, mask) >= 0
  }
}

proof fn key_is_absent(table: KeyTable, key: [u64], probes: Probes, empty: Int) {
  spec start = window_start(hash_of(key), table.mask, probes.count)

  require table.is_indexed(), key.size == table.key_words, probes.count >= 0
  require start <= empty < start + window, table.slots[empty] == 0, table.lacks(key, start)
  require every passed in 0..probes.count {
    table.lacks(key, window_start(hash_of(key), table.mask, passed))
  }

  claim every position in 0..table.size { table.stored(position) != key }

  prove not is_full(table.slots, start)
  prove not table.finds(key)
}

// `after` has filled one empty slot, and still has the first `count` keys.
spec fn KeyTable.fills(self, after: KeyTable, empty: Int, count: Int) -> Bool {
  0 <= empty < @slots.size
    and @slots[empty] == 0
    and after.mask == @mask
    and after.slots.size == @slots.size
    and (every at in 0..@slots.size { at == empty or after.slots[at] == @slots[at] })
    and every position in 0..count { after.stored(position) == @stored(position) }
}

proof fn key_is_still_found(table: KeyTable, after: KeyTable, empty: Int, count: Int, key: [u64]) {
  require table.indexes(count), table.fills(after, empty, count), table.finds(key)
  claim after.finds(key)
}

proof fn key_is_indexed(
  table: KeyTable,
  after: KeyTable,
  position: Size,
  probes: Probes,
  empty: Int,
) {
  spec key = after.stored(position)

  require key.size <= 8

  spec start = window_start(hash_of(key), table.mask, probes.count)

  require table.indexes(position),
    table.fills(after, empty, position),
    after.has_its_records(),
    position < table.mask
  require probes.count >= 0, are_full(table.slots, hash_of(key), table.mask, probes.count)
  require start <= empty < start + window,
    after.slots[empty] == slot_for(position, hash_of(key), table.mask)

  claim after.indexes(position + 1)

  slot_reads_back(position, hash_of(key), table.mask)
  prove after.is_slot_of(after.slots[empty], key)
  prove after.is_found_after(key, probes)
  prove every earlier in 0..position { after.finds(after.stored(earlier)) } by {
    key_is_still_found(table, after, empty, position, table.stored(earlier))
  }
}

proof fn key_is_added(table: KeyTable, after: KeyTable, key: [u64], probes: Probes, empty: Int) {
  require key.size == table.key_words, table.is_indexed(), table.size < table.mask

  spec start = window_start(hash_of(key), table.mask, probes.count)
  spec from = table.size * table.record_words

  require probes.count >= 0, are_full(table.slots, hash_of(key), table.mask, probes.count)
  require start <= empty < start + window, table.slots[empty] == 0
  require after.slots
    == table.slots.with_item_at(empty, slot_for(table.size, hash_of(key), table.mask))
  require after.size == table.size + 1,
    after.mask == table.mask,
    after.key_words == table.key_words,
    after.record_words == table.record_words
  require after.records.size == table.records.size, from + table.record_words <= table.records.size
  require after.records[..from] == table.records[..from],
    after.records[from..from + key.size] == key

  claim after.is_indexed() and after.keeps_keys_of(table) and after.stored(table.size) == key

  key_is_indexed(table, after, table.size, probes, empty)
}

spec fn KeyTable.has_room(self, more: Int) -> Bool {
  @size + more <= @mask and (@size + more) * @record_words <= @records.size
}

// Its slots may have been dropped.
spec fn KeyTable.is_kept(self) -> Bool { @has_its_records() and (@mask == 0 or @is_indexed()) }

proof fn keys_are_kept(table: KeyTable, after: KeyTable) {
  require table.is_kept(), identical(after, KeyTable { ..table, records: after.records })
  require table.records.is_prefix_of(after.records)
  claim after.is_kept() and after.keeps_keys_of(table)

  prove every position in 0..table.size { after.stored(position) == table.stored(position) }

  if table.mask != 0 {
    prove every position in 0..table.size { after.finds(after.stored(position)) } by {
      spec key = table.stored(position)
      unfold table.finds(key)
    }
  }
}
