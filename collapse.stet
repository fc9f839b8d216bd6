// Giving each key one value, in an ordinary map or in the collection itself.

part of ordered_fields

// The standard form of a key that occurs more than once, and can't be given one value. If it's
// neither single nor ambiguous, then it has no rule. Unless it's single, the oversight may be the
// caller's and not the sender's.
pub data Repeat<K> {
  key: K,
  count: Size,
  // One of the rules that cover the key says single.
  is_single: Bool,
  // More than one rule covers the key, and none of them says single.
  is_ambiguous: Bool = false,
}

// Every repeat that stopped a collapse, in the order of their keys' first occurrences.
pub data Repeats<K> { repeats: List<Repeat<K>> }

// The values are left out, since one may be a secret.
pub Repeats<K: Shown> is Shown {
  fn text(self) -> Text {
    @repeats
      .map(repeat => {
        reason = if repeat.is_single {
          "is single"
        } else if repeat.is_ambiguous {
          "has more than one rule"
        } else {
          "has no rule"
        }

        "{repeat.key} occurs {repeat.count} times, but {reason}"
      })
      .join("; ")
  }
}

// Returns a map from each key's standard form to one value, in the order of their first
// occurrences. A joinable key's values are joined from first to last, and a replaceable key gets
// its last. If any other key is repeated, this fails with all such keys, and runs no join. The
// values are copied, so V has to be copyable.
pub fn Fields.collapse<K, V: Owned + Copy>(self, rules: Rules<K, V>) -> Map<K, V> fails Repeats<K> {
  claim fails == any key: K { @offends(key, rules) }
  claim if succeeds {
    every key: K { result.has(@form_of(key)) == (@values_of(key).size > 0) }
  }

  claim if succeeds { identical(result.keys(), @forms_of(@key_order())) }

  // A key that isn't joinable gets one of its own values, untouched.
  claim if succeeds {
    every key: K {
      @rule_for(key, rules) is some(:joinable(_))
        or identical(result.get(@form_of(key)), @values_of(key).last())
    }
  }

  // A joinable key gets all of its values, joined from first to last by its own rule.
  claim if succeeds {
    every key: K {
      if @rule_for(key, rules) is some(:joinable(join)) {
        identical(result.get(@form_of(key)), all_joined(@values_of(key), join))
      }
    }
  }

  // No value is lost or changed if its key occurs once, whatever its rule.
  claim if succeeds {
    every key: K {
      if @values_of(key).size == 1 {
        identical(result.get(@form_of(key)), @values_of(key).first())
      }
    }
  }

  claim if fails Repeats { repeats } {
    every key: K {
      @offends(key, rules) == repeats.any(repeat => repeat.key == @form_of(key))
    }
  }

  // The offending keys are listed in order, and none of them twice.
  claim if fails Repeats { repeats } {
    identical(
      repeats.map(repeat => repeat.key),
      @forms_of(@key_order().filter(key => @offends(key, rules))),
    )
  }

  claim if fails Repeats { repeats } {
    every j in 0..repeats.size {
      every i in 0..j { repeats[i].key != repeats[j].key }
    }
  }

  claim if fails Repeats { repeats } {
    every repeat in repeats {
      every key: K {
        if repeat.key == @form_of(key) {
          repeat.count == @values_of(key).size
            and repeat.is_single == @is_declared_single(key, rules)
            and repeat.is_ambiguous == @is_ambiguous(key, rules)
        }
      }
    }
  }

  rulings = @rulings(rules)
  prove every key: K { @offends_by_form(key, rulings) == @offends(key, rules) }

  // A join may panic or be slow, so every key is checked before any is joined.
  repeats = @offending_repeats(rulings)
  if not repeats.is_empty() { fail Repeats { repeats } }

  var map = Map<K, V>()
  keys = @keys()
  for at, key in keys {
    spec done = keys[..at]

    invariant identical(map.keys(), @forms_of(done))
    invariant every other: K {
      map.has(@form_of(other)) == @forms_of(done).has(@form_of(other))
    }

    invariant every other: K {
      if map.has(@form_of(other)) {
        identical(map.get(@form_of(other)), collapsed(@values_of(other), @rule_for(other, rules)))
      }
    }

    prove not @forms_of(done).has(@form_of(key))
    prove identical(@forms_of(keys[..at + 1]), @forms_of(done) + [@form_of(key)])
    prove every other: K {
      if @matches(other, key) {
        identical(@values_of(other), @values_of(key))
          and identical(@rule_for(other, rules), @rule_for(key, rules))
      }
    }

    chosen = @chosen_form(key)
    form = chosen else key
    value = @one_value(key, form, rulings) else panic("a listed key has a value")
    prove identical(some(value), collapsed(@values_of(key), rulings.get(form).rule())) by {
      unfold collapsed(@values_of(key), rulings.get(form).rule()) 1
    }

    prove identical(rulings.get(form).rule(), @rule_for(key, rules))
    prove identical(
      collapsed(@values_of(key), rulings.get(form).rule()),
      collapsed(@values_of(key), @rule_for(key, rules)),
    )
    prove identical(some(value), collapsed(@values_of(key), @rule_for(key, rules)))
    prove every other: K {
      if @matches(other, key) {
        identical(some(value), collapsed(@values_of(other), @rule_for(other, rules)))
      }
    }

    map[form] = value
  }

  prove every key: K { map.has(@form_of(key)) == (@values_of(key).size > 0) }
  prove every key: K {
    identical(map.get(@form_of(key)), collapsed(@values_of(key), @rule_for(key, rules)))
  } by {
    unfold collapsed(@values_of(key), @rule_for(key, rules)) 2
    cases map.has(@form_of(key))
  }

  map
}

// Leaves each key with one field, which has the value that `collapse` gives it, in that map's
// order. The field is spelled as the key's first occurrence was. If `collapse` would fail, this
// fails in the same way and changes nothing.
pub fn Fields.collapse_in_place<K, V: Owned + Copy>(edit self, rules: Rules<K, V>)
    fails Repeats<K> {
  claim fails == any key: K { (old self).offends(key, rules) }
  claim if fails { identical(self, old self) }
  claim if fails Repeats { repeats } {
    (old self).collapse(rules) fails Repeats { repeats: expected } and identical(repeats, expected)
  }

  // No key is lost, gained, moved or respelled, and none is left repeated.
  claim identical(@key_order(), (old self).key_order())
  claim if succeeds {
    every key: K {
      @values_of(key).size == min((old self).values_of(key).size, 1)
    }
  }

  // The fields are those keys with the map's values, and a lookup finds what the map has.
  claim if succeeds {
    identical(@sequence().map(field => field.key), (old self).key_order())
  }

  claim if succeeds {
    (old self).collapse(rules) returns map
      and identical(@sequence().map(field => field.value), map.values())
      and every key: K { identical(@values_of(key).first(), map.get(@form_of(key))) }
  }

  map = @collapse(rules)
  spec wanted = map

  // The map's keys are standard forms. Adding those would lose the spellings, and would take the
  // form of a form.
  keys = @keys()
  @slots = []
  @index = Map()
  @size = 0
  for at, (_, value) in take map.into_list() {
    invariant identical(@sequence().map(field => field.key), keys[..at])
    invariant identical(@key_order(), keys[..at])
    invariant identical(@sequence().map(field => field.value), wanted.values()[..at])
    invariant every key: K {
      @values_of(key).size == if @forms_of(keys[..at]).has(@form_of(key)) { 1 } else { 0 }
    }

    invariant every key: K {
      if @values_of(key).size > 0 {
        identical(@values_of(key).first(), wanted.get(@form_of(key)))
      }
    }

    prove not @forms_of(keys[..at]).has(@form_of(keys[at]))
    prove identical(@forms_of(keys[..at + 1]), @forms_of(keys[..at]) + [@form_of(keys[at])])
    proof new_key_added(@sequence(), @matching, Field { key: keys[at], value })
    @add(keys[at], value)
  }
}

// Returns the repeats that stop a collapse.
fn Fields.offending_repeats(self, rulings: Rulings<K, V>) -> List<Repeat<K>> {
  // A `proved require` that tied `rulings` to the rules would fail test/never_panics.sh.
  claim result.is_empty() == every key: K { not @offends_by_form(key, rulings) }
  claim every key: K {
    @offends_by_form(key, rulings) == result.any(repeat => repeat.key == @form_of(key))
  }

  claim identical(
    result.map(repeat => repeat.key),
    @forms_of(@key_order().filter(key => @offends_by_form(key, rulings))),
  )
  claim every j in 0..result.size {
    every i in 0..j { result[i].key != result[j].key }
  }

  claim every repeat in result {
    repeat.count == values_in(@sequence(), @matching, repeat.key).size
      and repeat.is_single == (rulings.get(repeat.key) is :declared(:single))
      and repeat.is_ambiguous == (rulings.get(repeat.key) is :ambiguous)
  }

  prove every key: K {
    indexed_slots(@index, @form_of(key)).size == @values_of(key).size
  } by {
    values_are_in_slots(@slots, @matching, @form_of(key))
  }

  // The index isn't in order, but it's much the quickest way to see that nothing offends.
  var repeats = List<Repeat<K>>()
  if not @index.any((form, key_slots) => is_offending(form, key_slots.size, rulings)) {
    prove every key: K { not @offends_by_form(key, rulings) }
    return repeats
  }

  keys = @keys()
  for at, key in keys {
    spec done = keys[..at]

    invariant identical(
      repeats.map(repeat => repeat.key),
      @forms_of(done.filter(other => @offends_by_form(other, rulings))),
    )
    invariant every other: K {
      repeats.any(repeat => repeat.key == @form_of(other))
        == (@forms_of(done).has(@form_of(other)) and @offends_by_form(other, rulings))
    }

    invariant every repeat in repeats {
      repeat.count == values_in(@sequence(), @matching, repeat.key).size
        and repeat.is_single == (rulings.get(repeat.key) is :declared(:single))
        and repeat.is_ambiguous == (rulings.get(repeat.key) is :ambiguous)
    }

    invariant every repeat in repeats { @forms_of(done).has(repeat.key) }
    invariant every j in 0..repeats.size {
      every i in 0..j { repeats[i].key != repeats[j].key }
    }

    prove not @forms_of(done).has(@form_of(key))
    prove identical(@forms_of(keys[..at + 1]), @forms_of(done) + [@form_of(key)])
    chosen = @chosen_form(key)
    form = chosen else key
    count = @count(key)
    if is_offending(form, count, rulings) {
      ruling = rulings.get(form)
      is_single = ruling is :declared(:single)
      is_ambiguous = ruling is :ambiguous
      repeats.push(Repeat { key: form, count, is_single, is_ambiguous })
    }
  }

  repeats
}

fn is_offending<K: Key, V>(form: K, count: Size, rulings: Rulings<K, V>) -> Bool {
  count > 1 and rulings.get(form) is :undeclared | :declared(:single) | :ambiguous
}

// Returns the value that a key collapses to, if it doesn't offend. It's none if the key is absent.
fn Fields.one_value<K, V: Owned + Copy>(self, key: K, form: K, rulings: Rulings<K, V>) -> V? {
  claim (result is none) == (@values_of(key).size == 0)
  claim identical(result, collapsed(@values_of(key), rulings.get(form).rule()))

  if @count(key) <= 1 { return try @first(key) }
  :declared(:joinable(join)) = rulings.get(form) else return try @last(key)

  values = @all(key)
  var joined: V = values[0]
  for at, value in values[1..] {
    // What's been built so far is the join of every value before this one.
    invariant identical(some(joined), all_joined(@values_of(key)[..at + 1], join))

    join(edit joined, value)
  }

  prove identical(some(joined), collapsed(@values_of(key), rulings.get(form).rule()))

  joined
}
