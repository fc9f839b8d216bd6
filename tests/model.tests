// Compares the package with a plain list that's searched from the start.
import ordered_fields { Duplicate, Field, Fields, Repeat, Repeats, Rules, joined_by }

// With so few keys and occurrence numbers, generated steps often name the same field.
type Name = red | green | blue
type Nth = Int where -1 <= it <= 3
type Model = List<Field<Name, Text>>

type Policy = undeclared | single | replaceable | joinable
type Policies = [Policy; 3]

type Step =
  | add(Name)
  | put(Name)
  | set(Name)
  | replace_nth(Name, Nth)
  | edit_nth(Name, Nth)
  | remove_nth(Name, Nth)
  | remove(Name)
  | drop_ending(Nth)

fn rules_for(policies: Policies) -> Rules<Name, Text> {
  var rules = Rules<Name, Text>()
  for key in Name.all {
    match policies[Int(key)] {
      :undeclared => {}
      :single => rules[key] = :single
      :replaceable => rules[key] = :replaceable
      :joinable => rules[key] = joined_by("<{key}>")
    }
  }

  rules
}

fn values_of(model: Model, key: Name) -> List<Text> {
  model.filter(field => field.key == key).map(field => field.value)
}

fn position_of(model: Model, key: Name, n: Int) -> Int? {
  var seen = 0
  for at, field in model {
    if field.key != key { continue }
    if seen == n { return at }
    seen += 1
  }

  none
}

fn keys_of(model: Model) -> List<Name> {
  var keys = List<Name>()
  for field in model { keys.push_unique(field.key) }
  keys
}

fn set_in(edit model: Model, key: Name, value: Str) {
  at = position_of(model, key, 0) else return model.push(Field { key, value })
  model[at].value = value
  while position_of(model, key, 1) is some(later) { model.remove(later) }
}

// Returns false if the field is refused.
fn put_in(edit model: Model, key: Name, value: Str, policy: Policy) -> Bool {
  last = model.find_last_where(field => field.key == key)
  match (policy, last) {
    (:undeclared, _) | (_, none) => model.push(Field { key, value })
    (:single, some(_)) => return false
    (:replaceable, some(_)) => set_in(edit model, key, value)
    (:joinable, some(at)) => model[at].value.add("<{key}>{value}")
  }

  true
}

// Takes a step in both, and compares what they return.
fn take_step(
  edit fields: Fields<Name, Text>,
  edit model: Model,
  step: Step,
  value: Str,
  policies: Policies,
) {
  match step {
    :add(key) => {
      fields.add(key, value)
      model.push(Field { key, value })
    }
    :put(key) => if put_in(edit model, key, value, policies[Int(key)]) {
      fields.put(key, value, rules_for(policies))
    } else {
      expect fields.put(key, value, rules_for(policies)) fails Duplicate { key }
    }
    :set(key) => {
      fields.set(key, value)
      set_in(edit model, key, value)
    }
    :replace_nth(key, n) => {
      expect fields.replace_nth(key, n, value) == values_of(model, key).get(n)
      if position_of(model, key, n) is some(at) { model[at].value = value }
    }
    :edit_nth(key, n) => {
      found = position_of(model, key, n)
      expect fields.edit_nth(key, n, (edit text) => text.add(value)) == (found is not none)
      if found is some(at) { model[at].value.add(value) }
    }
    :remove_nth(key, n) => {
      expect fields.remove_nth(key, n) == values_of(model, key).get(n)
      if position_of(model, key, n) is some(at) { model.remove(at) }
    }
    :remove(key) => {
      expect fields.remove(key) == values_of(model, key)
      model.retain(field => field.key != key)
    }
    :drop_ending(digit) => {
      fields.retain(field => not field.value.ends_with("{digit}"))
      model.retain(field => not field.value.ends_with("{digit}"))
    }
  }
}

fn expect_same_reads(fields: Fields<Name, Text>, model: Model) {
  expect fields.list() == model and fields.iter().map(field => copy field) == model
  expect fields.size == model.size and fields.is_empty() == model.is_empty()
  expect fields.keys() == keys_of(model)
  expect fields == Fields.of(model.map(field => (field.key, copy field.value)))
  for key in Name.all {
    values = values_of(model, key)
    expect fields.all(key).map(value => copy value) == values
    expect fields.count(key) == values.size and fields.has(key) == not values.is_empty()
    expect fields.first(key) == values.first() and fields.last(key) == values.last()
    for n in -1..=values.size { expect fields.nth(key, n) == values.get(n) }
  }
}

fn expect_same_collapse(fields: Fields<Name, Text>, model: Model, policies: Policies) {
  var entries = List<(Name, Text)>(), repeats = List<Repeat<Name>>()
  for key in keys_of(model) {
    values = values_of(model, key)
    policy = policies[Int(key)]
    if values.size == 1 or policy == :replaceable {
      entries.push((key, values[values.size - 1]))
    } else if policy == :joinable {
      entries.push((key, values.join("<{key}>")))
    } else {
      repeats.push(Repeat { key, count: values.size, is_single: policy == :single })
    }
  }

  if repeats.is_empty() {
    expect fields.collapse(rules_for(policies)).into_list() == entries
  } else {
    expect fields.collapse(rules_for(policies)) fails Repeats { repeats }
  }
}

test "it behaves like a plain list" (policies: Policies, start: List<Name>, steps: List<Step>) {
  var fields = Fields<Name, Text>.new(), model = Model()
  for number, step in start.map(key => Step.add(key)) + steps {
    // Each step has a value of its own, so that no two occurrences can be mistaken for each other.
    take_step(edit fields, edit model, step, "{number}", policies)
    expect_same_reads(fields, model)
    expect_same_collapse(fields, model, policies)
  }
}

// Three slots are few enough to try every pair of collections, with their gaps anywhere.
fn any_small_collection() -> (Fields<Name, Int>, List<(Name, Int)>) {
  var pairs = List<(Name, Int)>()
  for _ in 0..3 {
    pairs.push(each((Name.red, 0), (Name.red, 1), (Name.green, 0), (Name.blue, 0)))
  }

  var fields = Fields.of(pairs)
  fields.remove(:blue)
  (fields, pairs.filter(((key, _)) => key != :blue))
}

test "two collections are equal exactly when their plain lists are" {
  (a, pairs_of_a) = any_small_collection()
  (b, pairs_of_b) = any_small_collection()
  expect (a == b) == (pairs_of_a == pairs_of_b)
}
