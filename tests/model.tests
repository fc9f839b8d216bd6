// Compares the package with a plain list that's searched from the start.
import ordered_fields { Duplicate, Field, Fields, Repeat, Repeats, Rules, joined_by }

// With so few keys and occurrence numbers, generated steps often name the same field.
type Name = red | green | blue
type Nth = Int where -1 <= it <= 3

// Each name's standard form. A generated one may merge any names, and a form may have another form.
type Forms = [Name; 3]

type Model { forms: Forms, fields: List<Field<Name, Text>> = [] }

type Policy = undeclared | single | replaceable | joinable
type Policies = [Policy; 3]

type Step =
  | add(Name)
  | put(Name)
  | set(Name)
  | replace_nth(Name, Nth)
  | edit_nth(Name, Nth)
  | remove_nth(Name, Nth)
  | remove(Name)
  | drop_ending(Nth)
  | collapse_in_place

fn rules_for(policies: Policies) -> Rules<Name, Text> {
  var rules = Rules<Name, Text>()
  for key in Name.all {
    match policies[Int(key)] {
      :undeclared => {}
      :single => rules[key] = :single
      :replaceable => rules[key] = :replaceable
      :joinable => rules[key] = joined_by("<{key}>")
    }
  }

  rules
}

fn forbidden_join(edit _earlier: Text, _later: Text) { panic("a refusal ran a join") }

// The same rules for a call that the model refuses, which mustn't run any of their joins.
fn rules_for_refusal(policies: Policies) -> Rules<Name, Text> {
  var rules = rules_for(policies)
  for _, edit rule in rules {
    if rule is :joinable(_) { rule = :joinable(forbidden_join) }
  }

  rules
}

fn form_in(key: Name, forms: Forms) -> Name { forms[Int(key)] }

fn Model.matches(self, a: Name, b: Name) -> Bool { form_in(a, @forms) == form_in(b, @forms) }

fn fields_of(model: Model, key: Name) -> List<Field<Name, Text>> {
  model.fields.filter(field => model.matches(field.key, key))
}

fn values_of(model: Model, key: Name) -> List<Text> {
  fields_of(model, key).map(field => field.value)
}

fn place_of(model: Model, key: Name, n: Int) -> Int? {
  var seen = 0
  for at, field in model.fields {
    if not model.matches(field.key, key) { continue }
    if seen == n { return at }
    seen += 1
  }

  none
}

fn keys_of(model: Model) -> List<Name> {
  var keys = List<Name>()
  for field in model.fields {
    if not keys.any(key => model.matches(key, field.key)) { keys.push(field.key) }
  }

  keys
}

// Returns the names whose rules cover a key.
fn names_covering(model: Model, key: Name, policies: Policies) -> List<Name> {
  Name.all.filter(name => policies[Int(name)] != :undeclared and model.matches(name, key))
}

// Returns the policy that a key is held to, and the separator that joins it.
fn policy_of(model: Model, key: Name, policies: Policies) -> (Policy, Text) {
  match names_covering(model, key, policies) {
    [] => (:undeclared, "")
    [name] => (policies[Int(name)], "<{name}>")
    else => (:single, "")
  }
}

fn is_single_in(model: Model, key: Name, policies: Policies) -> Bool {
  Name.all.any(name => policies[Int(name)] == :single and model.matches(name, key))
}

fn is_ambiguous_in(model: Model, key: Name, policies: Policies) -> Bool {
  names_covering(model, key, policies).size > 1 and not is_single_in(model, key, policies)
}

fn set_in(edit model: Model, key: Name, value: Str) {
  at = place_of(model, key, 0) else return model.fields.push(Field { key, value })
  model.fields[at].value = value
  while place_of(model, key, 1) is some(later) { model.fields.remove(later) }
}

// Returns false if the field is refused.
fn put_in(edit model: Model, key: Name, value: Str, policies: Policies) -> Bool {
  (policy, separator) = policy_of(model, key, policies)
  last = model.fields.find_last_where(field => model.matches(field.key, key))
  match (policy, last) {
    (:undeclared, _) | (_, none) => model.fields.push(Field { key, value })
    (:single, some(_)) => return false
    (:replaceable, some(_)) => set_in(edit model, key, value)
    (:joinable, some(at)) => model.fields[at].value.add("{separator}{value}")
  }

  true
}

// Returns the entries of the keys that collapse, and the repeats of those that offend.
fn collapse_of(model: Model, policies: Policies) -> (List<(Name, Text)>, List<Repeat<Name>>) {
  var entries = List<(Name, Text)>(), repeats = List<Repeat<Name>>()
  for key in keys_of(model) {
    values = values_of(model, key)
    form = form_in(key, model.forms)
    (policy, separator) = policy_of(model, key, policies)
    if values.size == 1 or policy == :replaceable {
      entries.push((form, values[values.size - 1]))
    } else if policy == :joinable {
      entries.push((form, values.join(separator)))
    } else {
      is_single = is_single_in(model, key, policies)
      is_ambiguous = is_ambiguous_in(model, key, policies)
      repeats.push(Repeat { key: form, count: values.size, is_single, is_ambiguous })
    }
  }

  (entries, repeats)
}

// Takes a step in both, and compares what they return.
fn take_step(
  edit fields: Fields<Name, Text>,
  edit model: Model,
  step: Step,
  value: Str,
  policies: Policies,
) {
  match step {
    :add(key) => {
      fields.add(key, value)
      model.fields.push(Field { key, value })
    }
    :put(key) => if put_in(edit model, key, value, policies) {
      fields.put(key, value, rules_for(policies))
    } else {
      form = form_in(key, model.forms)
      is_ambiguous = is_ambiguous_in(model, key, policies)
      expect fields.put(key, value, rules_for_refusal(policies)) fails Duplicate {
        key: form,
        is_ambiguous,
      }
    }
    :set(key) => {
      fields.set(key, value)
      set_in(edit model, key, value)
    }
    :replace_nth(key, n) => {
      expect fields.replace_nth(key, n, value) == values_of(model, key).get(n)
      if place_of(model, key, n) is some(at) { model.fields[at].value = value }
    }
    :edit_nth(key, n) => {
      found = place_of(model, key, n)
      expect fields.edit_nth(key, n, (edit text) => text.add(value)) == (found is not none)
      if found is some(at) { model.fields[at].value.add(value) }
    }
    :remove_nth(key, n) => {
      expect fields.remove_nth(key, n) == values_of(model, key).get(n)
      if place_of(model, key, n) is some(at) { model.fields.remove(at) }
    }
    :remove(key) => {
      expect fields.remove(key) == values_of(model, key)
      model.fields = model.fields.filter(field => not model.matches(field.key, key))
    }
    :drop_ending(digit) => {
      fields.retain(field => not field.value.ends_with("{digit}"))
      model.fields.retain(field => not field.value.ends_with("{digit}"))
    }
    :collapse_in_place => {
      (entries, repeats) = collapse_of(model, policies)
      if repeats.is_empty() {
        fields.collapse_in_place(rules_for(policies))
        expect fields.collapse(Rules<Name, Text>()).into_list() == entries
        keys = keys_of(model)
        model.fields =
          List.filled_by(keys.size, at => Field { key: keys[at], value: entries[at].1 })
      } else {
        expect fields.collapse_in_place(rules_for_refusal(policies)) fails Repeats { repeats }
      }
    }
  }
}

fn expect_same_reads(fields: Fields<Name, Text>, model: Model) {
  expect fields.list() == model.fields and fields.iter().map(field => copy field) == model.fields
  expect fields.size == model.fields.size and fields.is_empty() == model.fields.is_empty()
  expect fields.keys() == keys_of(model)
  expect fields == Fields.of(model.fields.map(field => (field.key, copy field.value)))
  for key in Name.all {
    values = values_of(model, key)
    expect fields.all(key).map(value => copy value) == values
    expect fields.occurrences(key).map(field => copy field) == fields_of(model, key)
    expect fields.count(key) == values.size and fields.has(key) == not values.is_empty()
    expect fields.first(key) == values.first() and fields.last(key) == values.last()
    for n in -1..=values.size { expect fields.nth(key, n) == values.get(n) }
  }
}

fn expect_same_collapse(fields: Fields<Name, Text>, model: Model, policies: Policies) {
  (entries, repeats) = collapse_of(model, policies)
  if repeats.is_empty() {
    expect fields.collapse(rules_for(policies)).into_list() == entries
  } else {
    expect fields.collapse(rules_for_refusal(policies)) fails Repeats { repeats }
  }
}

fn expect_same_run(
  take fields: Fields<Name, Text>,
  forms: Forms,
  policies: Policies,
  start: [Name],
  steps: [Step],
) {
  var model = Model { forms }
  for number, step in start.map(key => Step.add(key)) + steps {
    // Each step has a value of its own, so that no two occurrences can be mistaken for each other.
    take_step(edit fields, edit model, step, "{number}", policies)
    expect_same_reads(fields, model)
    expect_same_collapse(fields, model, policies)
  }
}

test "it behaves like a plain list" (policies: Policies, start: List<Name>, steps: List<Step>) {
  expect_same_run(Fields.new(), [:red, :green, :blue], policies, start, steps)
}

test "it behaves like a plain list with any form" (
  forms: Forms,
  policies: Policies,
  start: List<Name>,
  steps: List<Step>,
) {
  expect_same_run(Fields.matched_by(form_in(_, forms)), forms, policies, start, steps)
}

// Three slots are few enough to try every pair of collections, with their gaps anywhere.
fn any_small_collection() -> (Fields<Name, Int>, List<(Name, Int)>) {
  var pairs = List<(Name, Int)>()
  for _ in 0..3 {
    pairs.push(each((Name.red, 0), (Name.red, 1), (Name.green, 0), (Name.blue, 0)))
  }

  var fields = Fields.of(pairs)
  fields.remove(:blue)
  (fields, pairs.filter(((key, _)) => key != :blue))
}

test "two collections are equal exactly when their plain lists are" {
  (a, pairs_of_a) = any_small_collection()
  (b, pairs_of_b) = any_small_collection()
  expect (a == b) == (pairs_of_a == pairs_of_b)
}
