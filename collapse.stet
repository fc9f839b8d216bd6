// Giving each key one value, in an ordinary map or in the collection itself.

part of ordered_fields

// The standard form of a key that occurs more than once, and can't be given one value. If it's
// neither single nor ambiguous, then it has no rule. Unless it's single, the oversight may be the
// caller's and not the sender's.
pub data Repeat<K> {
  key: K,
  count: Size,
  // One of the rules that cover the key says single.
  is_single: Bool,
  // More than one rule covers the key, and none of them says single.
  is_ambiguous: Bool = false,
}

// Every repeat that stopped a collapse, in the order of their keys' first occurrences.
pub data Repeats<K> { repeats: List<Repeat<K>> }

// The values are left out, since one may be a secret.
pub Repeats<K: Shown> is Shown {
  fn text(self) -> Text {
    @repeats
      .map(repeat => {
        reason = if repeat.is_single {
          "is single"
        } else if repeat.is_ambiguous {
          "has more than one rule"
        } else {
          "has no rule"
        }

        "{repeat.key} occurs {repeat.count} times, but {reason}"
      })
      .join("; ")
  }
}

// Returns a map from each key's standard form to one value, in the order of their first
// occurrences. A joinable key's values are joined from first to last, and a replaceable key gets
// its last. If any other key is repeated, this fails with all such keys, and runs no join. The
// values are copied, so V has to be copyable.
pub fn Fields.collapse<K, V: Owned + Copy>(self, rules: Rules<K, V>) -> Map<K, V> fails Repeats<K> {
  claim fails == any key: K { @offends(key, rules) }
  claim if succeeds {
    every key: K { result.has(@form_of(key)) == (@values_of(key).size > 0) }
  }

  claim if succeeds { identical(result.keys(), @forms_of(@key_order())) }

  // A key that isn't joinable gets one of its own values, untouched.
  claim if succeeds {
    every key: K {
      @rule_for(key, rules) is some(:joinable(_))
        or identical(result.get(@form_of(key)), @values_of(key).last())
    }
  }

  // A joinable key gets all of its values, joined from first to last by its own rule.
  claim if succeeds {
    every key: K {
      if @rule_for(key, rules) is some(:joinable(join)) {
        identical(result.get(@form_of(key)), all_joined(@values_of(key), join))
      }
    }
  }

  // No value is lost or changed if its key occurs once, whatever its rule.
  claim if succeeds {
    every key: K {
      if @values_of(key).size == 1 {
        identical(result.get(@form_of(key)), @values_of(key).first())
      }
    }
  }

  claim if fails Repeats { repeats } {
    every key: K {
      @offends(key, rules) == repeats.any(repeat => repeat.key == @form_of(key))
    }
  }

  // The offending keys are listed in order, and none of them twice.
  claim if fails Repeats { repeats } {
    identical(
      repeats.map(repeat => repeat.key),
      @forms_of(@key_order().filter(key => @offends(key, rules))),
    )
  }

  claim if fails Repeats { repeats } {
    every j in 0..repeats.size {
      every i in 0..j { repeats[i].key != repeats[j].key }
    }
  }

  claim if fails Repeats { repeats } {
    every repeat in repeats {
      every key: K {
        if repeat.key == @form_of(key) {
          repeat.count == @values_of(key).size
            and repeat.is_single == @is_declared_single(key, rules)
            and repeat.is_ambiguous == @is_ambiguous(key, rules)
        }
      }
    }
  }

  rulings = @rulings(rules)

  // The steps below speak of standard forms and rulings, and the claims above of keys and rules.
  proof same_keys_offend(self, @key_order(), rules, rulings)

  // A join may panic or be slow, so every key is checked before any is joined.
  repeats = @offending_repeats(rulings)
  if not repeats.is_empty() { fail Repeats { repeats } }

  map = @one_value_each(rulings)

  // The claims about each kind of rule all follow from this.
  prove every key: K {
    identical(map.get(@form_of(key)), collapsed(@values_of(key), @rule_for(key, rules)))
  }

  map
}

// Leaves each key with one field, which has the value that `collapse` gives it, in that map's
// order. The field is spelled as the key's first occurrence was. If `collapse` would fail, this
// fails in the same way and changes nothing.
pub fn Fields.collapse_in_place<K, V: Owned + Copy>(edit self, rules: Rules<K, V>)
    fails Repeats<K> {
  claim fails == any key: K { (old self).offends(key, rules) }
  claim if fails { identical(self, old self) }
  claim if fails Repeats { repeats } {
    (old self).collapse(rules) fails Repeats { repeats: expected } and identical(repeats, expected)
  }

  // No key is lost, gained, moved or respelled, and none is left repeated.
  claim identical(@key_order(), (old self).key_order())
  claim if succeeds {
    every key: K {
      @values_of(key).size == min((old self).values_of(key).size, 1)
    }
  }

  // The fields are those keys with the map's values, and a lookup finds what the map has.
  claim if succeeds {
    identical(@sequence().map(field => field.key), (old self).key_order())
  }

  claim if succeeds {
    (old self).collapse(rules) returns map
      and identical(@sequence().map(field => field.value), map.values())
      and every key: K { identical(@values_of(key).first(), map.get(@form_of(key))) }
  }

  map = @collapse(rules)
  spec wanted = map

  // The map's keys are standard forms. Adding those would lose the spellings, and would take the
  // form of a form.
  keys = @keys()
  @take_slots()
  for at, (_, value) in take map.into_list() {
    invariant identical(@sequence().map(field => field.key), keys[..at])
    invariant identical(@key_order(), keys[..at])
    invariant identical(@sequence().map(field => field.value), wanted.values()[..at])
    invariant every key: K {
      @values_of(key).size == if @forms_of(keys[..at]).has(@form_of(key)) { 1 } else { 0 }
    }

    invariant every key: K {
      if @values_of(key).size > 0 {
        identical(@values_of(key).first(), wanted.get(@form_of(key)))
      }
    }

    // The key isn't there yet, so adding it gives it one value and puts it last among the keys.
    prove not @forms_of(keys[..at]).has(@form_of(keys[at]))
    prove identical(@forms_of(keys[..at + 1]), @forms_of(keys[..at]) + [@form_of(keys[at])])
    proof new_key_added(@sequence(), @matching, Field { key: keys[at], value })
    @add(keys[at], value)
  }
}

// The steps of a collapse name each key by its standard form, and read the index directly. The
// calls that take a key won't do, since they would take the form of that form.
//
// Their claims hold for any rulings, and only `collapse` ties those to the rules. Don't state that
// tie here in a `proved require`. One left the package proving, but users could no longer release a
// program that says `must not panic`. test/never_panics.sh has such a program.

// Returns the repeats that stop a collapse.
fn Fields.offending_repeats(self, rulings: Rulings<K, V>) -> List<Repeat<K>> {
  claim result.is_empty() == every form: K { not @offends_under(form, rulings) }
  claim every form: K {
    @offends_under(form, rulings) == result.any(repeat => repeat.key == form)
  }

  claim identical(
    result.map(repeat => repeat.key),
    @forms_of(@key_order()).filter(form => @offends_under(form, rulings)),
  )
  claim every j in 0..result.size {
    every i in 0..j { result[i].key != result[j].key }
  }

  claim every repeat in result {
    repeat.count == @values_under(repeat.key).size
      and repeat.is_single == (rulings.get(repeat.key) is :declared(:single))
      and repeat.is_ambiguous == (rulings.get(repeat.key) is :ambiguous)
  }

  // The index has each key's count.
  prove every form: K { indexed_slots(@index, form).size == @values_under(form).size } by {
    fields_are_in_slots(@slots, @matching, form)
  }

  // The index isn't in order, but it's much the quickest way to see that nothing offends.
  var repeats = List<Repeat<K>>()
  if not @index.any(
    (form, key_slots) => key_slots.size > 1 and rulings.get(form).stops_collapse()
  ) {
    return repeats
  }

  for at, form in take @forms() {
    spec done = @forms_of(@key_order())[..at]

    invariant identical(
      repeats.map(repeat => repeat.key),
      done.filter(other => @offends_under(other, rulings)),
    )
    invariant every repeat in repeats {
      repeat.count == @values_under(repeat.key).size
        and repeat.is_single == (rulings.get(repeat.key) is :declared(:single))
        and repeat.is_ambiguous == (rulings.get(repeat.key) is :ambiguous)
    }

    count = @index.get(form)?.size else 0
    if count <= 1 { continue }
    ruling = rulings.get(form)
    if ruling.stops_collapse() {
      is_single = ruling is :declared(:single)
      repeats.push(Repeat { key: form, count, is_single, is_ambiguous: ruling is :ambiguous })
    }
  }

  repeats
}

// Says whether a key with this ruling offends if it's repeated.
fn Ruling.stops_collapse(self) -> Bool { self is :undeclared | :declared(:single) | :ambiguous }

// Returns the map that a collapse gives if no repeat offends.
fn Fields.one_value_each<K, V: Owned + Copy>(self, rulings: Rulings<K, V>) -> Map<K, V> {
  claim identical(result.keys(), @forms_of(@key_order()))
  claim every form: K { result.has(form) == (@values_under(form).size > 0) }
  claim every form: K {
    identical(result.get(form), collapsed(@values_under(form), rulings.get(form).rule()))
  }

  var map = Map<K, V>()
  for at, form in take @forms() {
    invariant identical(map.keys(), @forms_of(@key_order())[..at])
    invariant every other: K {
      if map.has(other) {
        identical(map.get(other), collapsed(@values_under(other), rulings.get(other).rule()))
      }
    }

    value = @one_value(form, rulings) else panic("a listed key has a value")
    map[form] = value
  }

  map
}

// Returns the value that a key collapses to, if it doesn't offend. It's none if the key is absent.
fn Fields.one_value<K, V: Owned + Copy>(self, form: K, rulings: Rulings<K, V>) -> V? {
  claim (result is none) == (@values_under(form).size == 0)
  claim identical(result, collapsed(@values_under(form), rulings.get(form).rule()))

  proof fields_are_in_slots(@slots, @matching, form)
  key_slots = try @index.get(form)
  last = @field_at(try key_slots.last()).value
  if key_slots.size == 1 { return last }
  :declared(rule) = rulings.get(form) else return last
  :joinable(join) = rule else return last

  // Where the fields are far apart, it's quicker to find them all before joining any.
  values = @all_under(form)
  var joined: V = values[0]
  for n in 1..values.size {
    // What's been built so far is the join of every value before this one.
    invariant identical(some(joined), all_joined(@values_under(form)[..n], join))

    join(edit joined, values[n])
  }

  // The claim's `rule()` is a copy of this rule, and the prover has to be told that they agree.
  prove identical(some(joined), collapsed(@values_under(form), rule))
  proof same_rule_collapses_alike(@values_under(form), rule, rulings.get(form).rule())
  joined
}

// Returns each key's standard form, in the order of their first occurrences.
fn Fields.forms(self) -> List<K> {
  claim identical(result, @forms_of(@key_order()))
  claim every form: K { result.has(form) == (@values_under(form).size > 0) }
  claim every j in 0..result.size {
    every i in 0..j { result[i] != result[j] }
  }

  var forms = List<K>()
  for key in take @keys() { forms.push(@chosen_form(key) else key) }
  prove every form: K { forms.has(form) == (@values_under(form).size > 0) } by {
    forms_are_listed(@sequence(), @matching, form)
  }

  forms
}
