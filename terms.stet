// The terms that the package's claims are written in. They see the fields as a plain list, with no
// index and no gaps, and are never compiled.

part of ordered_fields

// All of the fields, in order.
pub spec fn Fields.sequence(self) -> List<Field<K, V>> { live(@slots) }

// The fields that an iterator has yet to give, in order.
pub spec fn Iter.remaining(self) -> List<Field<K, V>> { live(@rest) }

// A key's standard form, which is the key itself if no form was chosen.
pub spec fn Fields.form_of(self, key: K) -> K { @matching.form_of(key) }

pub spec fn Fields.forms_of(self, keys: [K]) -> List<K> { @matching.forms_of(keys) }

// The two are spellings of the same key.
pub spec fn Fields.matches(self, a: K, b: K) -> Bool { @form_of(a) == @form_of(b) }

// Each key is its own standard form, and so only matches itself.
pub spec fn Fields.is_exact(self) -> Bool {
  every key: K { identical(@form_of(key), key) }
}

// Both have the same choice of form.
pub spec fn Fields.matches_like(self, other: Fields<K, V>) -> Bool {
  identical(@matching, other.matching)
}

// A key's fields, in order, however they're spelled.
pub spec fn Fields.fields_of(self, key: K) -> List<Field<K, V>> {
  fields_in(@sequence(), @matching, @form_of(key))
}

// A key's values, in order.
pub spec fn Fields.values_of(self, key: K) -> List<V> {
  values_in(@sequence(), @matching, @form_of(key))
}

// Each key once, in the order of their first occurrences and spelled as those are.
pub spec fn Fields.key_order(self) -> List<K> { keys_in(@sequence(), @matching) }

// The fields of all other keys are the same in both, and in the same relative order.
pub spec fn Fields.differs_only_at(self, key: K, other: Fields<K, V>) -> Bool {
  // So every other key has the same values in both.
  claim if result {
    every kept: K {
      @matches(kept, key) or identical(@values_of(kept), other.values_of(kept))
    }
  }

  ours = others_in(@sequence(), @matching, @form_of(key))
  theirs = others_in(other.sequence(), @matching, @form_of(key))
  prove every kept: K {
    @matches(kept, key)
      or (identical(values_in(ours, @matching, @form_of(kept)), @values_of(kept))
        and identical(
          values_in(theirs, @matching, @form_of(kept)),
          values_in(other.sequence(), @matching, @form_of(kept)),
        ))
  } by {
    others_have_same_values(@sequence(), @matching, @form_of(key), @form_of(kept))
    others_have_same_values(other.sequence(), @matching, @form_of(key), @form_of(kept))
  }

  @matches_like(other) and identical(ours, theirs)
}

// The rule that a key is held to. That's the one that was declared for a matching key, or single if
// there are several. For what the rules themselves say, see `is_declared_single`.
pub spec fn Fields.rule_for(self, key: K, rules: Rules<K, V>) -> Rule<V>? {
  claim @matching.is_chosen() or identical(result, rules.get(key))

  rule_in(rules, @matching, @form_of(key))
}

// One of the rules that cover the key says single.
pub spec fn Fields.is_declared_single(self, key: K, rules: Rules<K, V>) -> Bool {
  single_in(rules, @matching, @form_of(key))
}

// More than one rule covers the key, and none of them says single.
pub spec fn Fields.is_ambiguous(self, key: K, rules: Rules<K, V>) -> Bool {
  claim result == (@rule_for(key, rules) is some(:single) and not @is_declared_single(key, rules))

  not @is_declared_single(key, rules) and any a, _ in rules {
    @matches(a, key) and any b, _ in rules { b != a and @matches(b, key) }
  }
}

// The key is repeated, and is single, has no rule or has more than one.
pub spec fn Fields.offends(self, key: K, rules: Rules<K, V>) -> Bool {
  @values_of(key).size > 1 and @rule_for(key, rules) is none | some(:single)
}

// The gaps that removals left don't outnumber the fields. This is what keeps a pass over the slots
// in proportion to the fields that are there now.
spec fn Fields.has_few_gaps(self) -> Bool { @slots.size <= 2 * @size }

// The values joined from first to last. It's none if there are none, or if a join panics or never
// ends.
pub spec fn all_joined<V: Owned + Copy>(values: [V], join: fn(edit V, V)) -> V? {
  last = try values.last()
  if values.size == 1 { return last }
  earlier = try all_joined(values[..values.size - 1], join)
  if not (two_joined(earlier, last, join) returns _) { return none }
  two_joined(earlier, last, join)
}

// Only claims use this. It's ordinary code because a spec function can't call a function that it
// was given, if that edits an argument.
fn two_joined<V: Owned + Copy>(earlier: V, later: V, join: fn(edit V, V)) -> V {
  var joined = copy earlier
  join(edit joined, later)
  joined
}

// The bytes are within Stet's own limit on the size of a Text.
pub spec fn fits_in_text(bytes: [u8]) -> Bool { bytes.size <= 1 << 48 }

spec fn live<K, V>(slots: [Field<K, V>?]) -> List<Field<K, V>> { slots.filter_map(slot => slot) }

// The terms below name a key by its standard form.

spec fn Fields.values_under(self, form: K) -> List<V> { values_in(@sequence(), @matching, form) }

spec fn Matching.form_of(self, key: K) -> K { @returned_form(key) else key }

// Only claims use this. It's none if no form was chosen. To a proof it's also none if the user's
// form panics or never ends, so the terms have a value for every key.
fn Matching.returned_form(self, key: K) -> K? { @choose(key).form }

spec fn Matching.forms_of(self, keys: [K]) -> List<K> { keys.map(key => @form_of(key)) }

spec fn fields_in<K: Key + Owned, V>(
  fields: [Field<K, V>],
  matching: Matching<K>,
  form: K,
) -> List<Field<K, V>> {
  fields.filter(field => matching.form_of(field.key) == form)
}

spec fn values_in<K: Key + Owned, V>(
  fields: [Field<K, V>],
  matching: Matching<K>,
  form: K,
) -> List<V> {
  fields_in(fields, matching, form).map(field => field.value)
}

spec fn keys_in<K: Key + Owned, V>(fields: [Field<K, V>], matching: Matching<K>) -> List<K> {
  last = fields.last() else return []
  earlier = keys_in(fields[..fields.size - 1], matching)
  if matching.forms_of(earlier).has(matching.form_of(last.key)) {
    earlier
  } else {
    earlier + [last.key]
  }
}

// The fields that don't have the key, in order.
spec fn others_in<K: Key + Owned, V>(
  fields: [Field<K, V>],
  matching: Matching<K>,
  form: K,
) -> List<Field<K, V>> {
  fields.filter(field => matching.form_of(field.key) != form)
}

// The key's places among the fields, in ascending order.
spec fn places_in<K: Key + Owned, V>(
  fields: [Field<K, V>],
  matching: Matching<K>,
  form: K,
) -> List<Int> {
  claim every place in result {
    0 <= place < fields.size and matching.form_of(fields[place].key) == form
  }

  if fields.size == 0 { return [] }
  last = fields.size - 1
  places_in(fields[..last], matching, form)
    + if matching.form_of(fields[last].key) == form { [last] } else { [] }
}

spec fn single_in<K: Key + Copy + Owned, V>(
  rules: Rules<K, V>,
  matching: Matching<K>,
  form: K,
) -> Bool {
  any declared, rule in rules { rule is :single and matching.form_of(declared) == form }
}

spec fn rule_in<K: Key + Copy + Owned, V>(
  rules: Rules<K, V>,
  matching: Matching<K>,
  form: K,
) -> Rule<V>? {
  claim (result is none) == every declared, _ in rules { matching.form_of(declared) != form }
  claim every declared, rule in rules {
    if matching.form_of(declared) == form {
      if any other, _ in rules { other != declared and matching.form_of(other) == form } {
        result is some(:single)
      } else {
        identical(result, some(rule))
      }
    }
  }

  covering = rules.entry_list().filter(entry => matching.form_of(entry.key) == form)
  if covering.size > 1 { return :single }
  (try covering.first()).value
}
