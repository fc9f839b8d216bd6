// The terms that the package's claims are written in. They see the fields as a plain list, with no
// index and no gaps, and are never compiled.

part of ordered_fields

// All of the fields, in order.
pub spec fn Fields.sequence(self) -> List<Field<K, V>> { live(@slots) }

// The fields that an iterator has yet to give, in order.
pub spec fn Iter.remaining(self) -> List<Field<K, V>> { live(@rest) }

// A key's values, in order.
pub spec fn Fields.values_of(self, key: K) -> List<V> { values_in(@sequence(), key) }

// Each key once, in the order of their first occurrences.
pub spec fn Fields.key_order(self) -> List<K> { keys_in(@sequence()) }

// The fields of all other keys are the same in both, and in the same relative order.
pub spec fn Fields.differs_only_at(self, key: K, other: Fields<K, V>) -> Bool {
  // So every other key has the same values in both.
  claim if result {
    every kept: K {
      kept == key or identical(@values_of(kept), other.values_of(kept))
    }
  }

  prove every kept: K {
    kept == key
      or (identical(values_in(others_in(@sequence(), key), kept), @values_of(kept))
        and identical(values_in(others_in(other.sequence(), key), kept), other.values_of(kept)))
  } by {
    others_have_same_values(@sequence(), key, kept)
    others_have_same_values(other.sequence(), key, kept)
  }

  identical(others_in(@sequence(), key), others_in(other.sequence(), key))
}

// The key is repeated, and is single or has no rule.
pub spec fn Fields.offends(self, key: K, rules: Rules<K, V>) -> Bool {
  @values_of(key).size > 1 and rules.get(key) is none | some(:single)
}

// The gaps that removals left don't outnumber the fields. This is what keeps a pass over the slots
// in proportion to the fields that are there now.
spec fn Fields.has_few_gaps(self) -> Bool { @slots.size <= 2 * @size }

// The values joined from first to last. It's none if there are none, or if a join panics or never
// ends.
pub spec fn all_joined<V: Owned + Copy>(values: [V], join: fn(edit V, V)) -> V? {
  last = try values.last()
  if values.size == 1 { return last }
  earlier = try all_joined(values[..values.size - 1], join)
  if not (two_joined(earlier, last, join) returns _) { return none }
  two_joined(earlier, last, join)
}

// Only claims use this. It's ordinary code because a spec function can't call a function that it
// was given, if that edits an argument.
fn two_joined<V: Owned + Copy>(earlier: V, later: V, join: fn(edit V, V)) -> V {
  var joined = copy earlier
  join(edit joined, later)
  joined
}

// The bytes are within Stet's own limit on the size of a Text.
pub spec fn fits_in_text(bytes: [u8]) -> Bool { bytes.size <= 1 << 48 }

spec fn live<K, V>(slots: [Field<K, V>?]) -> List<Field<K, V>> { slots.filter_map(slot => slot) }

spec fn values_in<K: Key, V>(fields: [Field<K, V>], key: K) -> List<V> {
  fields.filter(field => field.key == key).map(field => field.value)
}

spec fn keys_in<K: Key, V>(fields: [Field<K, V>]) -> List<K> {
  last = fields.last() else return []
  earlier = keys_in(fields[..fields.size - 1])
  if earlier.has(last.key) { earlier } else { earlier + [last.key] }
}

// The fields that don't have the key, in order.
spec fn others_in<K: Key, V>(fields: [Field<K, V>], key: K) -> List<Field<K, V>> {
  fields.filter(field => field.key != key)
}

// Where the key occurs among the fields, in ascending order.
spec fn places_in<K: Key, V>(fields: [Field<K, V>], key: K) -> List<Int> {
  claim every at in result { 0 <= at < fields.size and fields[at].key == key }

  if fields.size == 0 { return [] }
  last = fields.size - 1
  places_in(fields[..last], key) + if fields[last].key == key { [last] } else { [] }
}
