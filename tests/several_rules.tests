// Keys that more than one rule covers, and the reason that a refusal gives for them.
import ordered_fields { Duplicate, Repeat, Repeats, Rule, Rules, header_form, joined_by }
import ./helpers { Headers, repeats_of, request, without_x, written }

type HeaderRules = Rules<Text, Text>

const clashing_rules = Rules<Text, Text>.of_pairs([
  ("Accept", joined_by(", ")),
  ("accept", :replaceable),
  ("host", :replaceable),
])

test "put refuses a repeat of a key that two rules cover, even if they agree" {
  agreeing = Rules<Text, Text>.of_pairs([("Accept", :replaceable), ("accept", :replaceable)])
  both = each(clashing_rules, agreeing)
  var headers = request()
  expect headers.put("ACCEPT", "z", both) fails Duplicate { key: "accept", is_ambiguous: true }
  expect headers == request()

  headers.remove("accept")
  headers.put("ACCEPT", "z", both)
  expect written(headers) == "Host=a HOST=b X-Id=1 ACCEPT=z"
}

test "a key with one rule is held to it beside a key that has two" {
  var headers = request()
  headers.put("hOST", "c", clashing_rules)
  expect written(headers) == "Host=c Accept=x accept=y X-Id=1"
}

test "rules only clash in a collection where their keys match" {
  expect request().collapse(clashing_rules) fails Repeats {
    repeats: [Repeat { key: "accept", count: 2, is_single: false, is_ambiguous: true }],
  }

  exact = Headers.of([("Accept", "x"), ("Accept", "y")])
  expect exact.collapse(clashing_rules).into_list() == [("Accept", "x, y")]
}

fn two_cookies() -> Headers {
  Headers.matched_by(header_form, [("Cookie", "a"), ("Cookie", "b")])
}

// Returns the failure that putting a field gives, which has to leave the fields as they were.
fn duplicate_of(headers: Headers, key: Text, value: Text, rules: HeaderRules) -> Duplicate<Text> {
  var edited = copy headers
  edited.put(key, value, rules) catch e {
    expect edited == headers
    return e
  }

  panic("the field wasn't refused")
}

test "a key with two rules that agree is refused for that, and isn't called single" {
  rules = HeaderRules.of_pairs([("Cookie", joined_by(";")), ("cookie", joined_by(";"))])
  refusal = repeats_of(two_cookies(), rules)
  expect "{refusal}" == "cookie occurs 2 times, but has more than one rule"
  expect not refusal.repeats[0].is_single and refusal.repeats[0].is_ambiguous

  duplicate = duplicate_of(two_cookies(), "COOKIE", "c", rules)
  expect "{duplicate}" == "cookie has more than one rule, so may occur only once"
  expect duplicate.is_ambiguous

  one_cookie = Headers.matched_by(header_form, [("Cookie", "a")])
  expect one_cookie.collapse(rules).into_list() == [("cookie", "a")]
}

test "a key is called single if any of its rules says so, in any order" {
  var left: List<(Text, Rule<Text>)> = [
    ("Cookie", joined_by(";")),
    ("COOKIE", :replaceable),
    ("cookie", :single),
  ]
  rules = HeaderRules.of_pairs([left.remove(each(0..3)), left.remove(each(0..2)), left.remove(0)])
  refusal = repeats_of(two_cookies(), rules)
  expect "{refusal}" == "cookie occurs 2 times, but is single"
  expect refusal.repeats[0].is_single and not refusal.repeats[0].is_ambiguous
  duplicate = duplicate_of(two_cookies(), "COOKIE", "c", rules)
  expect "{duplicate}" == "cookie may occur only once"
}

test "each offending repeat has its own reason" {
  rules =
    HeaderRules.of_pairs([("host", :single), ("Accept", joined_by(", ")), ("accept", :replaceable)])
  headers = Headers.matched_by(header_form, [
    ("Via", "1"),
    ("Accept", "x"),
    ("Host", "a"),
    ("accept", "y"),
    ("HOST", "b"),
    ("via", "2"),
    ("ACCEPT", "z"),
  ])
  expect "{repeats_of(headers, rules)}"
    == "via occurs 2 times, but has no rule; accept occurs 3 times, but has more than one rule; "
      + "host occurs 2 times, but is single"
}

test "a single rule that was replaced is no longer a reason" {
  var rules = HeaderRules.of_pairs([("cookie", :single)])
  rules["cookie"] = joined_by(";")
  expect two_cookies().collapse(rules).into_list() == [("cookie", "a;b")]

  rules["Cookie"] = :replaceable
  expect "{repeats_of(two_cookies(), rules)}" == "cookie occurs 2 times, but has more than one rule"

  exact = Headers.of([("Cookie", "a"), ("Cookie", "b")])
  expect exact.collapse(rules).into_list() == [("Cookie", "b")]
}

test "a key with two single rules is single, and isn't ambiguous" {
  rules = HeaderRules.of_pairs([("host", :single), ("Host", :single)])
  headers = Headers.matched_by(header_form, [("Host", "a"), ("HOST", "b")])
  refusal = repeats_of(headers, rules)
  expect "{refusal}" == "host occurs 2 times, but is single" and not refusal.repeats[0].is_ambiguous

  duplicate = duplicate_of(headers, "hOst", "c", rules)
  expect "{duplicate}" == "host may occur only once" and not duplicate.is_ambiguous
}

test "a refusal's reason doesn't come from the form of a form" {
  rules = HeaderRules.of_pairs([("x-x-a", :single), ("x-a", :replaceable), ("a", joined_by("+"))])
  fields = Headers.matched_by(without_x, [("x-x-a", "1"), ("x-a", "2"), ("x-x-a", "3"), ("a", "4")])
  expect "{repeats_of(fields, rules)}"
    == "x-a occurs 2 times, but is single; a occurs 2 times, but has more than one rule"
  expect "{duplicate_of(fields, "x-a", "5", rules)}"
    == "a has more than one rule, so may occur only once"
  expect "{duplicate_of(fields, "x-x-a", "5", rules)}" == "x-a may occur only once"
  expect written(fields) == "x-x-a=1 x-a=2 x-x-a=3 a=4"
}
