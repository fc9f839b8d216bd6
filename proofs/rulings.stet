// The terms that tie a ruling to the rules that were declared. None of this is compiled.

part of ordered_fields

// The ruling in the terms of `rule_for`, which has no case for an ambiguous key.
spec fn Ruling.rule(self) -> Rule<V>? {
  match self {
    :undeclared => none
    :declared(rule) => rule
    :ambiguous => :single
  }
}

// The ruling is the one that the rules call for, for the key that has this standard form.
spec fn Ruling.follows<V, K: Key + Copy + Owned>(
  self,
  rules: Rules<K, V>,
  matching: Matching<K>,
  form: K,
) -> Bool {
  identical(@rule(), rule_in(rules, matching, form))
    and (self is :declared(:single)) == single_in(rules, matching, form)
}

// The same for a list of rules, which lets a loop speak of those that it has passed.
spec fn Ruling.sums_up<V, K: Key + Copy + Owned>(
  self,
  entries: [MapEntry<K, Rule<V>>],
  matching: Matching<K>,
  form: K,
) -> Bool {
  covering = entries.filter(entry => matching.form_of(entry.key) == form)
  match self {
    :undeclared => covering.size == 0
    :declared(:single) => covering.any(entry => entry.value is :single)
    :declared(rule) => covering.size == 1 and identical(covering[0].value, rule)
    :ambiguous => covering.size > 1 and not covering.any(entry => entry.value is :single)
  }
}
