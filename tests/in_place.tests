// Collapsing a collection in place.
import ordered_fields { Duplicate, Repeat, Repeats, Rules, header_form, joined_by }
import ./helpers { Headers, pairs_of, repeats_of }

const sent: List<(Text, Text)> = [
  ("cookie", "a=1"),
  ("agent", "old"),
  ("host", "h"),
  ("cookie", "b=2"),
  ("via", "p"),
  ("agent", "new"),
]

const collapsed: List<(Text, Text)> = [
  ("cookie", "a=1; b=2"),
  ("agent", "new"),
  ("host", "h"),
  ("via", "p"),
]

const rules = Rules<Text, Text>.of_pairs([
  ("host", :single),
  ("agent", :replaceable),
  ("cookie", joined_by("; ")),
])

const no_rules = Rules<Text, Text>()

test "each key is left with one field, and collapsing again changes nothing" {
  var headers = Headers.of(sent)
  headers.collapse_in_place(rules)
  expect headers.size == 4 and pairs_of(headers) == collapsed and headers == Headers.of(collapsed)

  headers.collapse_in_place(each(rules, no_rules))
  expect pairs_of(headers) == collapsed
}

test "keys can repeat again afterward" {
  var headers = Headers.of(sent)
  headers.collapse_in_place(rules)
  headers.add("via", "q")
  headers.add("cookie", "c=3")
  expect pairs_of(headers) == collapsed + [("via", "q"), ("cookie", "c=3")]

  expect headers.remove_nth("via", 0) == "p"
  headers.collapse_in_place(rules)
  expect pairs_of(headers)
    == [("cookie", "a=1; b=2; c=3"), ("agent", "new"), ("host", "h"), ("via", "q")]
}

test "a failure names every offending repeat, and collapses no key" {
  var headers = Headers.of(sent)
  headers.add("via", "q")
  headers.add("host", "h")
  expect headers.collapse_in_place(rules) fails Repeats {
    repeats: [
      Repeat { key: "host", count: 2, is_single: true, is_ambiguous: false },
      Repeat { key: "via", count: 2, is_single: false, is_ambiguous: false },
    ],
  }

  expect pairs_of(headers) == sent + [("via", "q"), ("host", "h")]
  expect headers.count("cookie") == 2 and headers.count("agent") == 2
}

test "a copy collapses in the order of its remaining fields, and the original is left alone" {
  original = Headers.of(sent)
  var headers = copy original
  _ = headers.remove_nth("cookie", 0)
  headers.collapse_in_place(rules)
  expect pairs_of(headers) == [("agent", "new"), ("host", "h"), ("cookie", "b=2"), ("via", "p")]
  expect pairs_of(original) == sent
}

test "an empty collection stays empty" {
  var headers = Headers.new()
  headers.collapse_in_place(rules)
  expect headers.is_empty()
}

test "an empty value is joined like any other" {
  var headers = Headers.of([("cookie", "a"), ("cookie", ""), ("cookie", "c")])
  headers.collapse_in_place(rules)
  expect pairs_of(headers) == [("cookie", "a; ; c")]
}

test "rules match in any spelling, and the choice of form lasts" {
  capitals = Rules<Text, Text>.of_pairs(rules.map((key, rule) => (key.upper_ascii(), copy rule)))
  var headers = Headers.matched_by(header_form, sent)
  headers.collapse_in_place(capitals)
  expect pairs_of(headers) == collapsed and headers.first("Cookie") == "a=1; b=2"
  expect headers.put("Host", "g", capitals) fails Duplicate { key: "host", is_ambiguous: false }
}

test "each field is spelled as its key's first occurrence was" {
  var headers = Headers.matched_by(header_form, [
    ("Cookie", "a=1"),
    ("AGENT", "old"),
    ("Host", "h"),
    ("COOKIE", "b=2"),
    ("Agent", "new"),
  ])
  headers.collapse_in_place(rules)
  expect pairs_of(headers) == [("Cookie", "a=1; b=2"), ("AGENT", "new"), ("Host", "h")]
}

test "a key takes the place and the spelling of its first remaining occurrence" {
  joined = Rules<Text, Text>.of_pairs([("cookie", joined_by(";"))])
  var headers = Headers.matched_by(header_form, [
    ("Cookie", "a"),
    ("Host", "h"),
    ("COOKIE", "b"),
    ("cookie", "c"),
  ])
  expect headers.remove_nth("cookie", 0) == "a"
  expect headers.collapse(joined).into_list() == [("host", "h"), ("cookie", "b;c")]
  headers.collapse_in_place(joined)
  expect pairs_of(headers) == [("Host", "h"), ("COOKIE", "b;c")]
}

test "a key that has to repeat can be taken out for a collapse, and added back" {
  joined = Rules<Text, Text>.of_pairs([("vary", joined_by(";"))])
  var headers = Headers.matched_by(header_form, [
    ("Set-Cookie", "a"),
    ("Vary", "x"),
    ("set-cookie", "b"),
    ("VARY", "y"),
  ])
  expect "{repeats_of(headers, joined)}" == "set-cookie occurs 2 times, but has no rule"

  cookies = headers.remove("SET-COOKIE")
  expect cookies == ["a", "b"]
  headers.collapse_in_place(joined)
  for cookie in cookies { headers.add("Set-Cookie", cookie) }
  expect pairs_of(headers) == [("Vary", "x;y"), ("Set-Cookie", "a"), ("Set-Cookie", "b")]
}
