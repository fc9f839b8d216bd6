// Terms and lemmas for the steps of a collapse. None of this is compiled.

part of ordered_fields

// The one value that stands for a key's values, if the key doesn't offend. It takes the whole rule,
// since a collapse may use a copy of that, and the prover can't see that two copies of a join agree
// if the join may panic.
spec fn collapsed<V: Owned + Copy>(values: [V], rule: Rule<V>?) -> V? {
  opaque

  if rule is some(:joinable(join)) { all_joined(values, join) } else { try values.last() }
}

// The prover only sees this when there's nothing else in view.
proof fn same_rule_collapses_alike<V: Owned + Copy>(values: [V], a: Rule<V>?, b: Rule<V>?) {
  require identical(a, b)
  claim identical(collapsed(values, a), collapsed(values, b))
}

// This is `offends`, for a key that's named by its standard form and the rulings in place of the
// rules.
spec fn Fields.offends_under(self, form: K, rulings: Rulings<K, V>) -> Bool {
  @values_under(form).size > 1 and rulings.get(form).rule() is none | some(:single)
}

// The list of keys has a standard form exactly when some field does.
proof fn forms_are_listed<K: Key + Owned, V>(
  fields: [Field<K, V>],
  matching: Matching<K>,
  form: K,
) {
  claim matching.forms_of(keys_in(fields, matching)).has(form)
    == (values_in(fields, matching, form).size > 0)

  if fields.size > 0 { forms_are_listed(fields[..fields.size - 1], matching, form) }
}

// The forms that offend under the rulings are those of the keys that offend under the rules.
proof fn same_keys_offend<K: Key + Copy + Owned, V: Owned>(
  fields: Fields<K, V>,
  keys: [K],
  rules: Rules<K, V>,
  rulings: Rulings<K, V>,
) {
  require every form: K { rulings.get(form).follows(rules, fields.matching, form) }
  claim identical(
    fields.forms_of(keys).filter(form => fields.offends_under(form, rulings)),
    fields.forms_of(keys.filter(key => fields.offends(key, rules))),
  )

  if keys.size > 0 {
    same_keys_offend(fields, keys[..keys.size - 1], rules, rulings)
  }
}
