// Lemmas that say what each change to the slots does to the plain list of fields.

part of ordered_fields

// A field's place in the list is the number of fields in the slots before its own.
proof fn places_are_slots<K: Key + Owned, V>(
  slots: [Field<K, V>?],
  matching: Matching<K>,
  form: K,
) {
  spec places = places_in(live(slots), matching, form)
  spec found = slots_of(slots, matching, form)
  claim places.size == found.size
  claim every n in 0..found.size { places[n] == live(slots[..found[n]]).size }

  if slots.size > 0 { places_are_slots(slots[..slots.size - 1], matching, form) }
}

proof fn live_around<K, V>(slots: [Field<K, V>?], at: Int) {
  require 0 <= at < slots.size
  claim identical(
    live(slots),
    live(slots[..at])
      + (if slots[at] is some(field) { [field] } else { [] })
      + live(slots[at + 1..]),
  )
}

proof fn field_replaced<K, V>(slots: [Field<K, V>?], at: Int, field: Field<K, V>) {
  require 0 <= at < slots.size, slots[at] is not none
  claim live(slots[..at]).size < live(slots).size
  claim identical(
    live(slots.with_item_at(at, field)),
    live(slots).with_item_at(live(slots[..at]).size, field),
  )

  live_around(slots, at)
  live_around(slots.with_item_at(at, field), at)
}

proof fn field_removed<K, V>(slots: [Field<K, V>?], at: Int) {
  require 0 <= at < slots.size, slots[at] is not none
  claim live(slots[..at]).size < live(slots).size
  claim identical(live(slots.with_item_at(at, none)), live(slots).without(live(slots[..at]).size))

  // Split the list at that slot, both before the edit and after it.
  live_around(slots, at)
  live_around(slots.with_item_at(at, none), at)
}

proof fn key_removed<K: Key + Owned, V>(
  before: [Field<K, V>?],
  after: [Field<K, V>?],
  matching: Matching<K>,
  form: K,
) {
  require before.size == after.size
  require every at in 0..before.size {
    identical(after[at], if holds(before[at], matching, form) { none } else { before[at] })
  }

  claim identical(live(after), others_in(live(before), matching, form))

  if before.size > 0 {
    key_removed(before[..before.size - 1], after[..after.size - 1], matching, form)
  }
}

proof fn key_set<K: Key + Owned, V>(
  before: [Field<K, V>?],
  after: [Field<K, V>?],
  matching: Matching<K>,
  field: Field<K, V>,
  first: Int,
) {
  require before.size == after.size, 0 <= first < before.size
  require before[first] is not none, identical(after[first], some(field))
  require every at in 0..first { identical(after[at], before[at]) }
  require every at in first + 1..before.size {
    identical(
      after[at],
      if holds(before[at], matching, matching.form_of(field.key)) { none } else { before[at] },
    )
  }

  spec place = live(before[..first]).size
  claim place < live(before).size
  claim identical(
    live(after),
    live(before)[..place]
      + [field]
      + others_in(live(before)[place + 1..], matching, matching.form_of(field.key)),
  )

  // Split both lists at the first occurrence. What follows it has simply had the key removed.
  live_around(before, first)
  live_around(after, first)
  key_removed(before[first + 1..], after[first + 1..], matching, matching.form_of(field.key))
}

// An edit to the slots of one key leaves the other keys' fields, and their slots, as they were.
proof fn other_keys_stay<K: Key + Owned, V>(
  before: [Field<K, V>?],
  after: [Field<K, V>?],
  matching: Matching<K>,
  form: K,
) {
  require before.size == after.size
  require every at in 0..before.size {
    identical(before[at], after[at])
      or (holds(before[at], matching, form)
        and (after[at] is none or holds(after[at], matching, form)))
  }

  claim identical(others_in(live(after), matching, form), others_in(live(before), matching, form))
  claim every other: K {
    if other != form {
      slots_of(after, matching, other) == slots_of(before, matching, other)
    }
  }

  if before.size > 0 {
    other_keys_stay(before[..before.size - 1], after[..after.size - 1], matching, form)
  }
}

proof fn others_have_same_values<K: Key + Owned, V>(
  fields: [Field<K, V>],
  matching: Matching<K>,
  form: K,
  kept: K,
) {
  claim kept == form
    or identical(
      values_in(others_in(fields, matching, form), matching, kept),
      values_in(fields, matching, kept),
    )

  if fields.size > 0 {
    others_have_same_values(fields[..fields.size - 1], matching, form, kept)
  }
}

proof fn new_key_added<K: Key + Owned, V>(
  fields: [Field<K, V>],
  matching: Matching<K>,
  field: Field<K, V>,
) {
  require not matching.forms_of(keys_in(fields, matching)).has(matching.form_of(field.key))
  claim identical(keys_in(fields + [field], matching), keys_in(fields, matching) + [field.key])
}
