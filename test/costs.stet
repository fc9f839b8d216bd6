// Checks that a call doesn't pay for the fields, rules or joins that it has no use for. Each job
// takes a tenth of a second or less, and is stopped if it uses a second of CPU time.
import random
import tasks

import ordered_fields { Fields, Repeat, Rules, header_form, joined_by }
import ../tests/joins { bracket }

type Form = Fields<Text, Text>

// The ways in which the rest of a form can be large.
type Bystanders = long_key | long_value | many_keys | many_repeats | many_removed_keys

type Choice = exact | any_case

type Call = add | put | set | replace_nth | edit_nth | remove_nth | remove | look_up

const keys: List<Text> = ["replaced", "joined", "plain"]
const rules = Rules<Text, Text>.of_pairs([("replaced", :replaceable), ("joined", joined_by(","))])

fn check_job(job: Str, memory: Int = 256 << 20, run: concurrent fn() -> Bool) {
  limits = tasks.Limits { cpu: :total(1s), memory }
  is_right = tasks.isolated(limits: limits, run) catch e { panic("{job}: {e}") }
  if not is_right { panic("{job}: wrong answer") }
}

// A sender's form has one very long name, and the program moves each repeat to the end.
fn move_repeats_beside_a_long_key(choice: Choice) -> Bool {
  var form = form_of(:long_key, choice)
  for n in 0..100_000 {
    form.remove("page")
    form.add("page", "{n}")
  }

  form.size == 2 and form.all("page") == ["99999"]
}

fn form_of(bystanders: Bystanders, choice: Choice) -> Form {
  pairs: List<(Text, Text)> = match bystanders {
    :long_key => [("x".repeat(8 << 20), "")]
    :long_value => [("x", "x".repeat(8 << 20))]
    :many_keys | :many_removed_keys => List.filled_by(100_000, n => ("x{n}", ""))
    :many_repeats => List.filled_by(100_000, n => ("x", "{n}"))
  }

  var form = if choice is :exact { Form.of(pairs) } else { Form.matched_by(header_form, pairs) }
  if bystanders is :many_removed_keys {
    for key in form.keys() { form.remove(key) }
  }

  form
}

// Makes every call that names a key, in a random order, on keys that the bystanders don't have.
fn call_at_random_beside(bystanders: Bystanders, choice: Choice) -> Bool {
  spellings = if choice is :exact { keys } else { keys + keys.map(key => key.upper_ascii()) }
  var form = form_of(bystanders, choice), rng = random.new(1)
  for _ in 0..500_000 {
    key = spellings[rng.below(spellings.size)]
    n = rng.below(2)
    match Call.all[rng.below(Call.all.size)] {
      :add => form.add(key, "v")
      :put => form.put(key, "v", rules) catch _ { return false }
      :set => form.set(key, "v")
      :replace_nth => _ = form.replace_nth(key, n, "v")
      :edit_nth => _ = form.edit_nth(key, n, (edit value) => value.add("!"))
      :remove_nth => _ = form.remove_nth(key, n)
      :remove => form.remove(key)
      :look_up => if not lookups_agree(form, key, n) { return false }
    }
  }

  for key in keys { form.remove(key) }
  form == form_of(bystanders, choice)
}

fn lookups_agree(form: Form, key: Text, n: Int) -> Bool {
  values = form.all(key)
  form.count(key) == values.size
    and form.occurrences(key).size == values.size
    and form.has(key) == not values.is_empty()
    and form.first(key) == values.first()
    and form.last(key) == values.last()
    and form.nth(key, n) == values.get(n)
}

// If each key kept the room for the repeats that it once had, this would need 16 MB.
fn set_each_key_after_many_repeats() -> Bool {
  var form = Fields<Int, Int>.new()
  for key in 0..1000 {
    for n in 0..2000 { form.add(key, n) }
    form.set(key, 0)
  }

  form.size == 1000
}

// Only a collection that has a form needs to pass over the rules.
fn use_many_rules_with_exact_keys() -> Bool {
  many = Rules<Int, Int>.of_pairs(List.filled_by(100_000, key => (key, :replaceable)))
  var form = Fields<Int, Int>.new()
  for n in 0..100_000 {
    form.put(99_999, n, many) catch _ { return false }
    map = form.collapse(many) catch _ { return false }
    if map[99_999] != n { return false }
  }

  true
}

fn unaliased(key: Int, aliases: [Int]) -> Int { aliases.get(key) else key }

fn add_weighted(edit total: Int, amount: Int, weights: [Int]) { total += weights[amount] }

// A form and a join may hold large tables, which mustn't be copied for each call.
fn put_with_large_tables() -> Bool {
  ones = List.filled(1_000_000, 1)
  weighted = Rules<Int, Int>.of_pairs([(0, :joinable(add_weighted(_, _, ones)))])
  var form = Fields<Int, Int>.matched_by(unaliased(_, ones), [(0, 0)])
  for key in 0..100_000 {
    form.put(key, key, weighted) catch _ { return false }
    form.retain(_ => true)
  }

  form.all(7) == [100_000]
}

// Running this join on so many values would take far longer than the job is given.
fn refuse_beside_a_slow_join() -> Bool {
  slow = Rules<Text, Text>.of_pairs([("host", :single), ("n", :joinable(bracket))])
  var form = Form.new(), refusals = List<List<Repeat<Text>>>()
  for _ in 0..200_000 { form.add("n", "0123456789") }
  for host in ["a", "b"] { form.add("host", host) }

  _ = form.collapse(slow) catch e { refusals.push(e.repeats) }
  form.collapse_in_place(slow) catch e { refusals.push(e.repeats) }
  hosts = Repeat<Text> { key: "host", count: 2, is_single: true }
  refusals == [[hosts], [hosts]]
}

fn main() {
  for choice in Choice.all {
    for bystanders in Bystanders.all {
      check_job(
        "{choice} calls beside {bystanders}",
        () => call_at_random_beside(bystanders, choice),
      )
    }

    check_job(
      "moving {choice} repeats beside a long key",
      () => move_repeats_beside_a_long_key(choice),
    )
  }

  check_job("many rules with exact keys", () => use_many_rules_with_exact_keys())
  check_job("a form and a join with large tables", () => put_with_large_tables())
  check_job("a refusal beside a slow join", () => refuse_beside_a_slow_join())
  check_job("setting keys that had many repeats", 4 << 20, () => set_each_key_after_many_repeats())
}
