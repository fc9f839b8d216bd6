// Collapsing to a map, and when either collapse runs a join.
import sim
import tasks

import ordered_fields { Fields, Repeat, Repeats, Rules }
import ./helpers { expect_refused, parsed, sample_rules }
import ./joins { bracket }

test "fields with no repeats collapse to a map in their order, with or without rules" {
  map = parsed("other=1 host=2 accept=3 mode=4").collapse(each(sample_rules, Rules<Text, Text>()))
  expect map.keys() == ["other", "host", "accept", "mode"] and map.values() == ["1", "2", "3", "4"]
  expect parsed("").collapse(sample_rules).is_empty()
}

test "collapsing joins the joinable keys, and takes a replaceable one's last value" {
  map = parsed("accept=a mode=1 cookie=x accept= mode=2 cookie=y accept=c").collapse(sample_rules)
  expect map.keys() == ["accept", "mode", "cookie"] and map.values() == ["a,,c", "2", "x;y"]
}

test "collapsing joins from the left, and leaves a value that occurs once alone" {
  brackets = Rules<Text, Text>.of_pairs([("a", :joinable(bracket)), ("b", :joinable(bracket))])
  map = parsed("a=1 a=2 b=3 a=4 a=5").collapse(brackets)
  expect map["a"] == "(((1 2) 4) 5)" and map["b"] == "3"
}

test "collapsing lists every offending repeat, and no others" {
  fields = parsed("other=1 accept=a length=5 host=h accept=b length=5 other=2 other=3")
  expect fields.collapse(sample_rules) fails Repeats {
    repeats: [
      Repeat { key: "other", count: 3, is_single: false, is_ambiguous: false },
      Repeat { key: "length", count: 2, is_single: true, is_ambiguous: false },
    ],
  }
}

test "the message about repeats names their keys and not their values" {
  var message = ""
  _ = parsed("host=a token=secret host=b token=secret").collapse(sample_rules) catch e {
    message = "{e}"
  }

  expect message == "host occurs 2 times, but is single; token occurs 2 times, but has no rule"
}

test "a repeat that was edited away no longer offends" {
  var fields = parsed("host=a x=1 host=b")
  _ = fields.remove_nth("host", 0)
  map = fields.collapse(sample_rules)
  expect map.keys() == ["x", "host"] and map["host"] == "b"
}

type Numbers = Fields<Text, u8>

fn add_bytes(edit total: u8, amount: u8) { total += amount }

const sums = Rules<Text, u8>.of_pairs([("host", :single), ("n", :joinable(add_bytes))])

test "a refusal isn't stopped by a later key's sum that would overflow" {
  numbers = Numbers.of([("host", 1), ("host", 2), ("n", 200), ("n", 200)])
  expect_refused(numbers, sums, [Repeat { key: "host", count: 2, is_single: true }])
}

test "a refusal isn't stopped by an earlier key's sum that would overflow" {
  var numbers =
    Numbers.of([("n", 200), ("n", 200), ("via", 1), ("host", 1), ("via", 2), ("host", 2)])
  via = Repeat<Text> { key: "via", count: 2, is_single: false }
  expect_refused(numbers, sums, [via, Repeat { key: "host", count: 2, is_single: true }])

  numbers.remove("host")
  expect_refused(numbers, sums, [via])
}

test "joins run when no repeat offends" {
  var numbers = Numbers.of([("n", 100), ("host", 1), ("n", 55), ("n", 100)])
  expect numbers.collapse(sums).into_list() == [("n", 255), ("host", 1)]
  numbers.collapse_in_place(sums)
  expect numbers == Numbers.of([("n", 255), ("host", 1)])
}

test "a join that overflows panics when no repeat offends" {
  sim.allow_panics(1)
  is_in_place = each(false, true)
  expect tasks.isolated(() => {
    var numbers = Numbers.of([("host", 1), ("n", 200), ("n", 200)])
    if is_in_place { numbers.collapse_in_place(sums) } else { _ = numbers.collapse(sums) }
  }) fails tasks.StopReport { reason: :panic, .. }
}
