// What a refusal says, and that it comes before any join.
import sim
import tasks

import ordered_fields { Duplicate, Fields, Repeat, Repeats, Rule, Rules, header_form, joined_by }
import ./helpers { Headers }

fn expect_refused<V: Owned + Copy + Equal>(
  fields: Fields<Text, V>,
  rules: Rules<Text, V>,
  repeats: List<Repeat<Text>>,
) {
  expect fields.collapse(rules) fails Repeats { repeats }

  var edited = copy fields
  expect edited.collapse_in_place(rules) fails Repeats { repeats }
  expect edited == fields
}

type Numbers = Fields<Text, u8>

fn add_up(edit total: u8, amount: u8) { total += amount }

const sums = Rules<Text, u8>.of_pairs([("host", :single), ("n", :joinable(add_up))])

test "a refusal isn't stopped by a later key's sum that would overflow" {
  numbers = Numbers.of([("host", 1), ("host", 2), ("n", 200), ("n", 200)])
  expect_refused(numbers, sums, [Repeat { key: "host", count: 2, is_single: true }])
}

test "a refusal isn't stopped by an earlier key's sum that would overflow" {
  var numbers =
    Numbers.of([("n", 200), ("n", 200), ("via", 1), ("host", 1), ("via", 2), ("host", 2)])
  via = Repeat<Text> { key: "via", count: 2, is_single: false }
  expect_refused(numbers, sums, [via, Repeat { key: "host", count: 2, is_single: true }])

  numbers.remove("host")
  expect_refused(numbers, sums, [via])
}

test "joins run when no repeat offends" {
  var numbers = Numbers.of([("n", 100), ("host", 1), ("n", 55), ("n", 100)])
  expect numbers.collapse(sums).into_list() == [("n", 255), ("host", 1)]
  numbers.collapse_in_place(sums)
  expect numbers == Numbers.of([("n", 255), ("host", 1)])
}

test "a join that overflows panics when no repeat offends" {
  sim.allow_panics(1)
  is_in_place = each(false, true)
  expect tasks.isolated(() => {
    var numbers = Numbers.of([("host", 1), ("n", 200), ("n", 200)])
    if is_in_place { numbers.collapse_in_place(sums) } else { _ = numbers.collapse(sums) }
  }) fails tasks.StopReport { reason: :panic, .. }
}

type HeaderRules = Rules<Text, Text>

fn two_cookies() -> Headers {
  Headers.matched_by(header_form, [("Cookie", "a"), ("Cookie", "b")])
}

// Returns the failure that both collapses give.
fn repeats_of(headers: Headers, rules: HeaderRules) -> Repeats<Text> {
  _ = headers.collapse(rules) catch e {
    expect_refused(headers, rules, e.repeats)
    return e
  }

  panic("the collapse wasn't refused")
}

fn third_cookie_refusal(rules: HeaderRules) -> Duplicate<Text> {
  var headers = two_cookies()
  headers.put("COOKIE", "c", rules) catch e {
    expect headers == two_cookies()
    return e
  }

  panic("the field wasn't refused")
}

test "a key with two rules that agree is refused for that, and isn't called single" {
  rules = HeaderRules.of_pairs([("Cookie", joined_by(";")), ("cookie", joined_by(";"))])
  refusal = repeats_of(two_cookies(), rules)
  expect "{refusal}" == "cookie occurs 2 times, but has more than one rule"
  expect not refusal.repeats[0].is_single and refusal.repeats[0].is_ambiguous

  duplicate = third_cookie_refusal(rules)
  expect "{duplicate}" == "cookie has more than one rule, so may occur only once"
  expect duplicate.is_ambiguous

  one_cookie = Headers.matched_by(header_form, [("Cookie", "a")])
  expect one_cookie.collapse(rules).into_list() == [("cookie", "a")]
}

test "a key is called single if any of its rules says so, in any order" {
  var left: List<(Text, Rule<Text>)> = [
    ("Cookie", joined_by(";")),
    ("COOKIE", :replaceable),
    ("cookie", :single),
  ]
  rules = HeaderRules.of_pairs([left.remove(each(0..3)), left.remove(each(0..2)), left.remove(0)])
  refusal = repeats_of(two_cookies(), rules)
  expect "{refusal}" == "cookie occurs 2 times, but is single"
  expect refusal.repeats[0].is_single and not refusal.repeats[0].is_ambiguous
  expect "{third_cookie_refusal(rules)}" == "cookie may occur only once"
}

test "each offending repeat has its own reason" {
  rules =
    HeaderRules.of_pairs([("host", :single), ("Accept", joined_by(", ")), ("accept", :replaceable)])
  headers = Headers.matched_by(header_form, [
    ("Via", "1"),
    ("Accept", "x"),
    ("Host", "a"),
    ("accept", "y"),
    ("HOST", "b"),
    ("via", "2"),
    ("ACCEPT", "z"),
  ])
  expect "{repeats_of(headers, rules)}"
    == "via occurs 2 times, but has no rule; accept occurs 3 times, but has more than one rule; "
      + "host occurs 2 times, but is single"
}

test "a single rule that was replaced is no longer a reason" {
  var rules = HeaderRules.of_pairs([("cookie", :single)])
  rules["cookie"] = joined_by(";")
  expect two_cookies().collapse(rules).into_list() == [("cookie", "a;b")]

  rules["Cookie"] = :replaceable
  expect "{repeats_of(two_cookies(), rules)}" == "cookie occurs 2 times, but has more than one rule"

  exact = Headers.of([("Cookie", "a"), ("Cookie", "b")])
  expect exact.collapse(rules).into_list() == [("Cookie", "b")]
}
