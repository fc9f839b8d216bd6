// Lemmas that say what each change to the slots does to the plain list of fields.

part of ordered_fields

// A field's place in the list is the number of fields in the slots before its own.
proof fn places_are_slots<K: Key, V>(slots: [Field<K, V>?], key: K) {
  spec places = places_in(live(slots), key)
  spec found = slots_of(slots, key)
  claim places.size == found.size
  claim every n in 0..found.size { places[n] == live(slots[..found[n]]).size }

  if slots.size > 0 { places_are_slots(slots[..slots.size - 1], key) }
}

proof fn live_around<K, V>(slots: [Field<K, V>?], at: Int) {
  require 0 <= at < slots.size
  claim identical(
    live(slots),
    live(slots[..at])
      + (if slots[at] is some(field) { [field] } else { [] })
      + live(slots[at + 1..]),
  )
}

proof fn field_replaced<K, V>(slots: [Field<K, V>?], at: Int, field: Field<K, V>) {
  require 0 <= at < slots.size, slots[at] is not none
  claim live(slots[..at]).size < live(slots).size
  claim identical(
    live(slots.with_item_at(at, field)),
    live(slots).with_item_at(live(slots[..at]).size, field),
  )

  live_around(slots, at)
  live_around(slots.with_item_at(at, field), at)
}

proof fn field_removed<K, V>(slots: [Field<K, V>?], at: Int) {
  require 0 <= at < slots.size, slots[at] is not none
  claim live(slots[..at]).size < live(slots).size
  claim identical(live(slots.with_item_at(at, none)), live(slots).without(live(slots[..at]).size))

  // Split the list at that slot, both before the edit and after it.
  live_around(slots, at)
  live_around(slots.with_item_at(at, none), at)
}

proof fn key_removed<K: Key, V>(before: [Field<K, V>?], after: [Field<K, V>?], key: K) {
  require before.size == after.size
  require every at in 0..before.size {
    identical(after[at], if holds(before[at], key) { none } else { before[at] })
  }

  claim identical(live(after), others_in(live(before), key))

  if before.size > 0 {
    key_removed(before[..before.size - 1], after[..after.size - 1], key)
  }
}

proof fn key_set<K: Key, V>(
  before: [Field<K, V>?],
  after: [Field<K, V>?],
  field: Field<K, V>,
  first: Int,
) {
  require before.size == after.size, 0 <= first < before.size
  require before[first] is not none, identical(after[first], some(field))
  require every at in 0..first { identical(after[at], before[at]) }
  require every at in first + 1..before.size {
    identical(after[at], if holds(before[at], field.key) { none } else { before[at] })
  }

  spec place = live(before[..first]).size
  claim place < live(before).size
  claim identical(
    live(after),
    live(before)[..place] + [field] + others_in(live(before)[place + 1..], field.key),
  )

  // Split both lists at the first occurrence. What follows it has simply had the key removed.
  live_around(before, first)
  live_around(after, first)
  key_removed(before[first + 1..], after[first + 1..], field.key)
}

proof fn others_stay<K: Key, V>(before: [Field<K, V>?], after: [Field<K, V>?], key: K) {
  require before.size == after.size
  require every at in 0..before.size {
    identical(before[at], after[at])
      or (holds(before[at], key) and (after[at] is none or holds(after[at], key)))
  }

  claim identical(others_in(live(after), key), others_in(live(before), key))

  if before.size > 0 {
    others_stay(before[..before.size - 1], after[..after.size - 1], key)
  }
}

proof fn others_have_same_values<K: Key, V>(fields: [Field<K, V>], key: K, kept: K) {
  claim kept == key or identical(values_in(others_in(fields, key), kept), values_in(fields, kept))

  if fields.size > 0 {
    others_have_same_values(fields[..fields.size - 1], key, kept)
  }
}
