// What the proof of `collapse` needs to know about rules. None of this is compiled.

part of ordered_fields

// The one value that stands for a key's values, if the key doesn't offend. It takes the whole rule,
// since a collapse may use a copy of that, and the prover can't see that two copies of a join agree
// if the join may panic.
spec fn collapsed<V: Owned + Copy>(values: [V], rule: Rule<V>?) -> V? {
  opaque

  if rule is some(:joinable(join)) { all_joined(values, join) } else { try values.last() }
}

// This is `offends`, for rules that are already under their standard forms.
spec fn Fields.offends_by_form(self, key: K, rulings: Rulings<K, V>) -> Bool {
  @values_of(key).size > 1 and rulings.get(@form_of(key)).rule() is none | some(:single)
}
