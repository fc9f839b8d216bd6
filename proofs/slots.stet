// Definitions and lemmas about the slots and their index. None of this is compiled.

part of ordered_fields

spec fn holds<K: Key, V>(slot: Field<K, V>?, key: K) -> Bool {
  slot is some(field) and field.key == key
}

// What the index says of a key.
spec fn indexed_slots<K: Key>(index: Map<K, Deque<Size>>, key: K) -> List<Size> {
  if index.get(key) is some(positions) { positions.items() } else { [] }
}

// What the index ought to say of a key.
spec fn slots_of<K: Key, V>(slots: [Field<K, V>?], key: K) -> List<Int> {
  claim every at in result { 0 <= at < slots.size and holds(slots[at], key) }
  claim every j in 0..result.size {
    every i in 0..j { result[i] < result[j] }
  }

  claim every at in 0..slots.size { not holds(slots[at], key) or result.has(at) }

  if slots.size == 0 { return [] }
  last = slots.size - 1
  slots_of(slots[..last], key) + if holds(slots[last], key) { [last] } else { [] }
}

proof fn all_keys_stay<K: Key, V>(before: [Field<K, V>?], after: [Field<K, V>?]) {
  require before.size == after.size
  require every at in 0..before.size { before[at]?.key == after[at]?.key }
  claim every key: K { slots_of(after, key) == slots_of(before, key) }
}

proof fn other_keys_stay<K: Key, V>(before: [Field<K, V>?], after: [Field<K, V>?], key: K) {
  require before.size == after.size
  require every at in 0..before.size {
    identical(before[at], after[at])
      or (holds(before[at], key) and (after[at] is none or holds(after[at], key)))
  }

  claim every other: K {
    if other != key { slots_of(after, other) == slots_of(before, other) }
  }
}

proof fn only_slot<K: Key, V>(slots: [Field<K, V>?], key: K, only: Int) {
  require 0 <= only < slots.size
  require every at in 0..slots.size { holds(slots[at], key) == (at == only) }
  claim slots_of(slots, key) == [only]
}

proof fn slot_emptied<K: Key, V>(slots: [Field<K, V>?], key: K, n: Int) {
  require 0 <= n < slots_of(slots, key).size
  claim slots_of(slots.with_item_at(slots_of(slots, key)[n], none), key)
    == slots_of(slots, key).without(n)
}

// Reading a key's slots gives what a search of the plain list would.
proof fn values_are_in_slots<K: Key, V>(slots: [Field<K, V>?], key: K) {
  spec values = values_in(live(slots), key)
  spec found = slots_of(slots, key)
  claim values.size == found.size
  claim every n in 0..found.size {
    slots[found[n]] is some(field) and identical(field.value, values[n])
  }

  if slots.size > 0 { values_are_in_slots(slots[..slots.size - 1], key) }
}

proof fn live_size<K, V>(slots: [Field<K, V>?]) {
  claim live(slots).size == slots.count(slot => slot is not none)

  if slots.size > 0 { live_size(slots[..slots.size - 1]) }
}

spec fn without_gaps<K, V>(slots: [Field<K, V>?]) -> List<Field<K, V>?> {
  slots.filter(slot => slot is not none)
}

// Closing the gaps keeps every field, and nothing else.
proof fn gaps_closed<K, V>(slots: [Field<K, V>?]) {
  claim identical(live(without_gaps(slots)), live(slots))
  claim without_gaps(slots).size == live(slots).size
  claim without_gaps(slots).count(slot => slot is not none) == slots.count(slot => slot is not none)

  if slots.size > 0 { gaps_closed(slots[..slots.size - 1]) }
}

// Once the gaps are closed, a field's slot is the number of fields that were before it.
proof fn key_renumbered<K: Key, V>(slots: [Field<K, V>?], key: K) {
  spec before = slots_of(slots, key)
  spec after = slots_of(without_gaps(slots), key)
  claim after.size == before.size
  claim every n in 0..before.size { after[n] == live(slots[..before[n]]).size }

  if slots.size > 0 {
    key_renumbered(slots[..slots.size - 1], key)
    gaps_closed(slots[..slots.size - 1])
  }
}
