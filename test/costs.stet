// Checks that a call on one key doesn't pay for the fields that it leaves alone. Each job takes a
// tenth of a second or less, and is stopped if it uses a second of CPU time.
import random
import tasks

import ordered_fields { Fields, Rules, joined_by }

type Form = Fields<Text, Text>

// The ways in which the rest of a form can be large.
type Bystanders = long_key | long_value | many_keys | many_repeats | many_removed_keys

type Call = add | put | set | replace_nth | edit_nth | remove_nth | remove | look_up

const keys: List<Text> = ["replaced", "joined", "plain"]
const rules = Rules<Text, Text>.of_pairs([("replaced", :replaceable), ("joined", joined_by(","))])

fn check_job(job: Str, memory: Int = 256 << 20, run: concurrent fn() -> Bool) {
  limits = tasks.Limits { cpu: :total(1s), memory }
  is_right = tasks.isolated(limits: limits, run) catch e { panic("{job}: {e}") }
  if not is_right { panic("{job}: wrong answer") }
}

// A sender's form has one very long name, and the program moves each repeat to the end.
fn move_repeats_beside_a_long_key() -> Bool {
  var form = form_of(:long_key)
  for n in 0..100_000 {
    form.remove("page")
    form.add("page", "{n}")
  }

  form.size == 2 and form.all("page") == ["99999"]
}

fn form_of(bystanders: Bystanders) -> Form {
  var form = Form.of(match bystanders {
    :long_key => [("x".repeat(8 << 20), "")]
    :long_value => [("x", "x".repeat(8 << 20))]
    :many_keys | :many_removed_keys => List.filled_by(100_000, n => ("x{n}", ""))
    :many_repeats => List.filled_by(100_000, n => ("x", "{n}"))
  })

  if bystanders is :many_removed_keys {
    for key in form.keys() { form.remove(key) }
  }

  form
}

// Makes every call that names a key, in a random order, on keys that the bystanders don't have.
fn call_at_random_beside(bystanders: Bystanders) -> Bool {
  var form = form_of(bystanders), rng = random.new(1)
  for _ in 0..500_000 {
    key = keys[rng.below(keys.size)]
    n = rng.below(2)
    match Call.all[rng.below(Call.all.size)] {
      :add => form.add(key, "v")
      :put => form.put(key, "v", rules) catch _ { return false }
      :set => form.set(key, "v")
      :replace_nth => _ = form.replace_nth(key, n, "v")
      :edit_nth => _ = form.edit_nth(key, n, (edit value) => value.add("!"))
      :remove_nth => _ = form.remove_nth(key, n)
      :remove => form.remove(key)
      :look_up => if not lookups_agree(form, key, n) { return false }
    }
  }

  for key in keys { form.remove(key) }
  form == form_of(bystanders)
}

fn lookups_agree(form: Form, key: Text, n: Int) -> Bool {
  values = form.all(key)
  form.count(key) == values.size
    and form.has(key) == not values.is_empty()
    and form.first(key) == values.first()
    and form.last(key) == values.last()
    and form.nth(key, n) == values.get(n)
}

// If each key kept the room for the repeats that it once had, this would need 16 MB.
fn set_each_key_after_many_repeats() -> Bool {
  var form = Fields<Int, Int>.new()
  for key in 0..1000 {
    for n in 0..2000 { form.add(key, n) }
    form.set(key, 0)
  }

  form.size == 1000
}

fn main() {
  for bystanders in Bystanders.all {
    check_job("random calls beside {bystanders}", () => call_at_random_beside(bystanders))
  }

  check_job("moving repeats beside a long key", () => move_repeats_beside_a_long_key())
  check_job("setting keys that had many repeats", 4 << 20, () => set_each_key_after_many_repeats())
}
