// Definitions and lemmas about the slots and their index. None of this is compiled.

part of ordered_fields

spec fn holds<K: Key + Owned, V>(slot: Field<K, V>?, matching: Matching<K>, form: K) -> Bool {
  slot is some(field) and matching.form_of(field.key) == form
}

// What the index says of the key that has a standard form.
spec fn indexed_slots<K: Key>(index: Map<K, Deque<Size>>, form: K) -> List<Size> {
  if index.get(form) is some(key_slots) { key_slots.items() } else { [] }
}

// What the index ought to say of it.
spec fn slots_of<K: Key + Owned, V>(
  slots: [Field<K, V>?],
  matching: Matching<K>,
  form: K,
) -> List<Int> {
  claim every at in result { 0 <= at < slots.size and holds(slots[at], matching, form) }
  claim every j in 0..result.size {
    every i in 0..j { result[i] < result[j] }
  }

  claim every at in 0..slots.size { not holds(slots[at], matching, form) or result.has(at) }

  if slots.size == 0 { return [] }
  last = slots.size - 1
  slots_of(slots[..last], matching, form)
    + if holds(slots[last], matching, form) { [last] } else { [] }
}

proof fn all_keys_stay<K: Key + Owned, V>(
  before: [Field<K, V>?],
  after: [Field<K, V>?],
  matching: Matching<K>,
) {
  require before.size == after.size
  require every at in 0..before.size { before[at]?.key == after[at]?.key }
  claim every form: K {
    slots_of(after, matching, form) == slots_of(before, matching, form)
  }
}

proof fn only_slot<K: Key + Owned, V>(
  slots: [Field<K, V>?],
  matching: Matching<K>,
  form: K,
  only: Int,
) {
  require 0 <= only < slots.size
  require every at in 0..slots.size { holds(slots[at], matching, form) == (at == only) }
  claim slots_of(slots, matching, form) == [only]
}

proof fn slot_emptied<K: Key + Owned, V>(
  slots: [Field<K, V>?],
  matching: Matching<K>,
  form: K,
  n: Int,
) {
  require 0 <= n < slots_of(slots, matching, form).size
  claim slots_of(slots.with_item_at(slots_of(slots, matching, form)[n], none), matching, form)
    == slots_of(slots, matching, form).without(n)
}

// Reading a key's slots gives what a search of the plain list would.
proof fn fields_are_in_slots<K: Key + Owned, V>(
  slots: [Field<K, V>?],
  matching: Matching<K>,
  form: K,
) {
  spec fields = fields_in(live(slots), matching, form)
  spec found = slots_of(slots, matching, form)
  claim fields.size == found.size
  claim every n in 0..found.size { identical(slots[found[n]], some(fields[n])) }

  if slots.size > 0 { fields_are_in_slots(slots[..slots.size - 1], matching, form) }
}

proof fn live_size<K, V>(slots: [Field<K, V>?]) {
  claim live(slots).size == slots.count(slot => slot is not none)

  if slots.size > 0 { live_size(slots[..slots.size - 1]) }
}

spec fn without_gaps<K, V>(slots: [Field<K, V>?]) -> List<Field<K, V>?> {
  slots.filter(slot => slot is not none)
}

// Closing the gaps keeps every field, and nothing else.
proof fn gaps_closed<K, V>(slots: [Field<K, V>?]) {
  claim identical(live(without_gaps(slots)), live(slots))
  claim without_gaps(slots).size == live(slots).size
  claim without_gaps(slots).count(slot => slot is not none) == slots.count(slot => slot is not none)

  if slots.size > 0 { gaps_closed(slots[..slots.size - 1]) }
}

// Once the gaps are closed, a field's slot is the number of fields that were before it.
proof fn key_renumbered<K: Key + Owned, V>(slots: [Field<K, V>?], matching: Matching<K>, form: K) {
  spec before = slots_of(slots, matching, form)
  spec after = slots_of(without_gaps(slots), matching, form)
  claim after.size == before.size
  claim every n in 0..before.size { after[n] == live(slots[..before[n]]).size }

  if slots.size > 0 {
    key_renumbered(slots[..slots.size - 1], matching, form)
    gaps_closed(slots[..slots.size - 1])
  }
}
