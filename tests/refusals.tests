// What a refusal says, and that it comes before any join.
import sim
import tasks

import ordered_fields { Fields, Repeat, Repeats, Rules }

fn expect_refused<V: Owned + Copy + Equal>(
  fields: Fields<Text, V>,
  rules: Rules<Text, V>,
  repeats: List<Repeat<Text>>,
) {
  expect fields.collapse(rules) fails Repeats { repeats }

  var edited = copy fields
  expect edited.collapse_in_place(rules) fails Repeats { repeats }
  expect edited == fields
}

type Numbers = Fields<Text, u8>

fn add_up(edit total: u8, amount: u8) { total += amount }

const sums = Rules<Text, u8>.of_pairs([("host", :single), ("n", :joinable(add_up))])

test "a refusal isn't stopped by a later key's sum that would overflow" {
  numbers = Numbers.of([("host", 1), ("host", 2), ("n", 200), ("n", 200)])
  expect_refused(numbers, sums, [Repeat { key: "host", count: 2, is_single: true }])
}

test "a refusal isn't stopped by an earlier key's sum that would overflow" {
  var numbers =
    Numbers.of([("n", 200), ("n", 200), ("via", 1), ("host", 1), ("via", 2), ("host", 2)])
  via = Repeat<Text> { key: "via", count: 2, is_single: false }
  expect_refused(numbers, sums, [via, Repeat { key: "host", count: 2, is_single: true }])

  numbers.remove("host")
  expect_refused(numbers, sums, [via])
}

test "joins run when no repeat offends" {
  var numbers = Numbers.of([("n", 100), ("host", 1), ("n", 55), ("n", 100)])
  expect numbers.collapse(sums).into_list() == [("n", 255), ("host", 1)]
  numbers.collapse_in_place(sums)
  expect numbers == Numbers.of([("n", 255), ("host", 1)])
}

test "a join that overflows panics when no repeat offends" {
  sim.allow_panics(1)
  is_in_place = each(false, true)
  expect tasks.isolated(() => {
    var numbers = Numbers.of([("host", 1), ("n", 200), ("n", 200)])
    if is_in_place { numbers.collapse_in_place(sums) } else { _ = numbers.collapse(sums) }
  }) fails tasks.StopReport { reason: :panic, .. }
}
