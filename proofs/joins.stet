// What the proof of `collapse` needs to know about rules. None of this is compiled.

part of ordered_fields

// The one value that stands for a key's values, if the key doesn't offend.
spec fn collapsed<V: Owned + Copy>(values: [V], rule: Rule<V>?) -> V? {
  opaque

  claim values.size > 0 or result is none

  if rule is some(:joinable(join)) { all_joined(values, join) } else { try values.last() }
}

// A collapse may use a copy of the declared rule. This is about whole rules, since the prover can't
// see that two copies of a join agree, if the join may panic.
proof fn same_rule_collapses_alike<V: Owned + Copy>(values: [V], a: Rule<V>?, b: Rule<V>?) {
  require identical(a, b)
  claim identical(collapsed(values, a), collapsed(values, b))
}
