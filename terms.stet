// The terms that the package's claims are written in. They see the fields as a plain list, with no
// index and no gaps, and are never compiled.

part of ordered_fields

// All of the fields, in order.
pub spec fn Fields.sequence(self) -> List<Field<K, V>> { live(@slots) }

// A key's values, in order.
pub spec fn Fields.values_of(self, key: K) -> List<V> { values_in(@sequence(), key) }

spec fn live<K, V>(slots: [Field<K, V>?]) -> List<Field<K, V>> { slots.filter_map(slot => slot) }

spec fn values_in<K: Key, V>(fields: [Field<K, V>], key: K) -> List<V> {
  fields.filter(field => field.key == key).map(field => field.value)
}
