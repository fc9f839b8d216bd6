// Working out what a key is held to, from all of the rules that cover it.

part of ordered_fields

// What a key is held to, and why. The rule is lent, since a join's arguments may be large.
type Ruling<V> =
  // No rule covers the key.
  | undeclared
  // The one rule that covers the key, or a rule that says single, whatever the others say.
  | declared(read Rule<V>)
  // More than one rule covers the key, and none of them says single.
  | ambiguous

// Returns the ruling for a key that one more rule covers.
fn Ruling.with_rule(self, rule: Rule<V>) -> Ruling<V> {
  if self is :undeclared or rule is :single { return :declared(rule) }
  if self is :declared(:single) { self } else { :ambiguous }
}

// Where keys match exactly, only a key's own rule covers it.
fn exact_ruling<K: Key, V>(key: K, rules: Rules<K, V>) -> Ruling<V> {
  from rules

  if rules.get(key) is some(rule) { :declared(rule) } else { :undeclared }
}

// Returns one key's ruling. If a form was chosen, that takes a pass over the rules.
fn Fields.ruling_for(self, key: K, rules: Rules<K, V>) -> Ruling<V> {
  from rules
  claim result.follows(rules, @matching, @form_of(key))

  // These follow, but save the proof of a caller of `put` from having to find them.
  claim if result is :declared(rule) { identical(some(rule), @rule_for(key, rules)) }
  claim @matching.is_chosen() or identical(result.rule(), rules.get(key))

  if not @matching.is_chosen() { return exact_ruling(key, rules) }
  form = @chosen_form(key) else key
  var ruling: Ruling<V> = :undeclared
  for declared, rule in rules {
    if (@chosen_form(declared) else declared) != form { continue }
    ruling = ruling.with_rule(rule)

    // No later rule could change this.
    if rule is :single { break }
  }

  ruling
}

// Every key's ruling, so that a collapse needn't pass over the rules for each key.
type Rulings<K: Key, V> =
  // Each key is its own standard form, so the rules will do as they are.
  | exact(read Rules<K, V>)
  | by_form(Map<K, Ruling<V>>)

fn Rulings.get(self, form: K) -> Ruling<V> {
  from self

  match self {
    :exact(rules) => exact_ruling(form, rules)
    :by_form(rulings) => rulings.get(form) else :undeclared
  }
}

fn Fields.rulings(self, rules: Rules<K, V>) -> Rulings<K, V> {
  from rules
  claim every form: K { result.get(form).follows(rules, @matching, form) }

  if not @matching.is_chosen() { return :exact(rules) }
  var rulings = Map<K, Ruling<V>>()
  for declared, rule in rules {
    spec done = rules.entry_list()[..rules.size - _rest.size()]

    invariant every form: K {
      (rulings.get(form) else :undeclared).sums_up(done, @matching, form)
    }

    edit ruling = rulings.get_or_insert(@chosen_form(declared) else declared, :undeclared)
    ruling = ruling.with_rule(rule)
  }

  :by_form(rulings)
}
