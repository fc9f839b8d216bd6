// Checks that a call doesn't pay for the fields, rules or joins that it has no use for. Each job
// takes a tenth of a second or less, and is stopped if it uses a second of CPU time.
import random
import tasks

import ordered_fields { Fields, Repeat, Rules, header_form, joined_by }
import ../tests/joins { bracket }

type Headers = Fields<Text, Text>

// The ways in which the rest of a collection can be large.
type Bystanders = long_key | long_value | many_keys | many_repeats | many_removed_keys

type Choice = exact | any_case

type Call = add | put | set | replace_nth | edit_nth | remove_nth | remove | look_up

const keys: List<Text> = ["replaced", "joined", "plain"]
const rules = Rules<Text, Text>.of_pairs([("replaced", :replaceable), ("joined", joined_by(","))])

fn check_job(job: Str, memory: Int = 256 << 20, run: concurrent fn() -> Bool) {
  limits = tasks.Limits { cpu: :total(1s), memory }
  is_right = tasks.isolated(limits: limits, run) catch e { panic("{job}: {e}") }
  if not is_right { panic("{job}: wrong answer") }
}

// A sender gives one very long name, and the program moves each repeat to the end.
fn move_repeats_beside_a_long_key(choice: Choice) -> Bool {
  var fields = bystander_fields(:long_key, choice)
  for n in 0..100_000 {
    fields.remove("page")
    fields.add("page", "{n}")
  }

  fields.size == 2 and fields.all("page") == ["99999"]
}

fn bystander_fields(bystanders: Bystanders, choice: Choice) -> Headers {
  pairs: List<(Text, Text)> = match bystanders {
    :long_key => [("x".repeat(8 << 20), "")]
    :long_value => [("x", "x".repeat(8 << 20))]
    :many_keys | :many_removed_keys => List.filled_by(100_000, n => ("x{n}", ""))
    :many_repeats => List.filled_by(100_000, n => ("x", "{n}"))
  }

  var fields = if choice is :exact {
    Headers.of(pairs)
  } else {
    Headers.matched_by(header_form, pairs)
  }

  if bystanders is :many_removed_keys {
    for key in fields.keys() { fields.remove(key) }
  }

  fields
}

// Makes every call that names a key, in a random order, on keys that the bystanders don't have.
fn call_at_random_beside(bystanders: Bystanders, choice: Choice) -> Bool {
  spellings = if choice is :exact { keys } else { keys + keys.map(key => key.upper_ascii()) }
  var fields = bystander_fields(bystanders, choice), rng = random.new(1)
  for _ in 0..500_000 {
    key = spellings[rng.below(spellings.size)]
    n = rng.below(2)
    match Call.all[rng.below(Call.all.size)] {
      :add => fields.add(key, "v")
      :put => fields.put(key, "v", rules) catch _ { return false }
      :set => fields.set(key, "v")
      :replace_nth => _ = fields.replace_nth(key, n, "v")
      :edit_nth => _ = fields.edit_nth(key, n, (edit value) => value.add("!"))
      :remove_nth => _ = fields.remove_nth(key, n)
      :remove => fields.remove(key)
      :look_up => if not lookups_agree(fields, key, n) { return false }
    }
  }

  for key in keys { fields.remove(key) }
  fields == bystander_fields(bystanders, choice)
}

fn lookups_agree(fields: Headers, key: Text, n: Int) -> Bool {
  values = fields.all(key)
  fields.count(key) == values.size
    and fields.occurrences(key).size == values.size
    and fields.has(key) == not values.is_empty()
    and fields.first(key) == values.first()
    and fields.last(key) == values.last()
    and fields.nth(key, n) == values.get(n)
}

// If each key kept the room for the repeats that it once had, this would need 16 MB.
fn set_each_key_after_many_repeats() -> Bool {
  var fields = Fields<Int, Int>.new()
  for key in 0..1000 {
    for n in 0..2000 { fields.add(key, n) }
    fields.set(key, 0)
  }

  fields.size == 1000
}

// Only a collection that has a form needs to pass over the rules.
fn use_many_rules_with_exact_keys() -> Bool {
  many = Rules<Int, Int>.of_pairs(List.filled_by(100_000, key => (key, :replaceable)))
  var fields = Fields<Int, Int>.new()
  for n in 0..100_000 {
    fields.put(99_999, n, many) catch _ { return false }
    map = fields.collapse(many) catch _ { return false }
    if map[99_999] != n { return false }
  }

  true
}

fn unaliased(key: Int, aliases: [Int]) -> Int { aliases.get(key) else key }

fn add_weighted(edit total: Int, amount: Int, weights: [Int]) { total += weights[amount] }

// A form and a join may hold large tables, which mustn't be copied for each call.
fn put_with_large_tables() -> Bool {
  ones = List.filled(1_000_000, 1)
  weighted = Rules<Int, Int>.of_pairs([(0, :joinable(add_weighted(_, _, ones)))])
  var fields = Fields<Int, Int>.matched_by(unaliased(_, ones), [(0, 0)])
  for key in 0..100_000 {
    fields.put(key, key, weighted) catch _ { return false }
    fields.retain(_ => true)
  }

  fields.all(7) == [100_000]
}

// Running this join on so many values would take far longer than the job is given.
fn refuse_beside_a_slow_join() -> Bool {
  slow = Rules<Text, Text>.of_pairs([("host", :single), ("n", :joinable(bracket))])
  var fields = Headers.new(), refusals = List<List<Repeat<Text>>>()
  for _ in 0..200_000 { fields.add("n", "0123456789") }
  for host in ["a", "b"] { fields.add("host", host) }

  _ = fields.collapse(slow) catch e { refusals.push(e.repeats) }
  fields.collapse_in_place(slow) catch e { refusals.push(e.repeats) }
  hosts = Repeat<Text> { key: "host", count: 2, is_single: true }
  refusals == [[hosts], [hosts]]
}

fn main() {
  for choice in Choice.all {
    for bystanders in Bystanders.all {
      check_job(
        "{choice} calls beside {bystanders}",
        () => call_at_random_beside(bystanders, choice),
      )
    }

    check_job(
      "moving {choice} repeats beside a long key",
      () => move_repeats_beside_a_long_key(choice),
    )
  }

  check_job("many rules with exact keys", () => use_many_rules_with_exact_keys())
  check_job("a form and a join with large tables", () => put_with_large_tables())
  check_job("a refusal beside a slow join", () => refuse_beside_a_slow_join())
  check_job("setting keys that had many repeats", 4 << 20, () => set_each_key_after_many_repeats())
}
