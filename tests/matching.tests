// Collections whose keys match in more than one spelling.
import ordered_fields { Duplicate, Field, Fields, Repeat, Repeats, Rules, header_form, joined_by }
import ./helpers { Headers, pairs_of, prefixed, request, request_lines, written }

test "a key is found by any spelling, and its fields keep their own" {
  headers = request()
  expect headers.has("host") and headers.count("host") == 2 and headers.all("hosT") == ["a", "b"]
  expect headers.first("host") == "a" and headers.last("host") == "b"
  expect headers.nth("hOsT", 1) == "b"
  expect headers.keys() == ["Host", "Accept", "X-Id"]
  expect written(headers) == "Host=a Accept=x HOST=b accept=y X-Id=1"
  expect headers.list()[2] == Field { key: "HOST", value: "b" }
}

test "a key's occurrences can be read with their spellings" {
  headers = request()
  expect headers.occurrences("host").map(field => "{field.key}={field.value}")
    == ["Host=a", "HOST=b"]
  expect headers.occurrences("via").is_empty()
}

test "a collection that's made without a choice matches exactly" {
  headers = Headers.of(request_lines)
  expect headers.keys().size == 5 and not headers.has("host")
}

test "edits take any spelling, and change no field's" {
  var headers = request()
  headers.set("ACCEPT", "z")
  headers.set("vIa", "p")
  expect written(headers) == "Host=a Accept=z HOST=b X-Id=1 vIa=p"

  expect headers.replace_nth("host", 1, "c") == "b"
  expect headers.remove_nth("host", 0) == "a"
  expect written(headers) == "Accept=z HOST=c X-Id=1 vIa=p"
  expect headers.keys() == ["Accept", "HOST", "X-Id", "vIa"]

  expect headers.edit_nth("x-ID", 0, (edit value) => value.add("0"))
  expect headers.remove_nth("hoSt", 0) == "c" and not headers.has("HOST")
  expect written(headers) == "Accept=z X-Id=10 vIa=p"
}

test "a copy has the choice, and keeps it when it's filtered or emptied" {
  original = request()
  var headers = copy original
  headers.retain(field => field.key == "HOST")
  expect headers.size == 1 and headers.first("host") == "b"
  expect headers.remove("Host") == ["b"] and headers.is_empty()
  headers.add("ETag", "e")
  expect headers.first("etag") == "e"
  expect written(original) == "Host=a Accept=x HOST=b accept=y X-Id=1"
}

test "equality goes by spelling, and not by the choice" {
  expect request() == Headers.of(request_lines)
  var respelled = copy request_lines
  respelled[2] = ("host", "b")
  expect request() != each(Headers.of(respelled), Headers.matched_by(header_form, respelled))
}

test "a name with a space after it is another key, and a collapsed map matches exactly" {
  var headers = Headers.matched_by(header_form)
  headers.add("Host", "h")
  headers.add("Host ", "g")
  map = headers.collapse(Rules<Text, Text>.of_pairs([("Host", :single)]))
  expect map.into_list() == [("host", "h"), ("host ", "g")]
  expect map.get("Host") is none and headers.first("HOST") == "h"
}

const near_misses: List<Text> = ["É", "é", "k", "\u{212A}", "[", "\{", "Host", "Host "]

test "header names only ignore the case of A to Z" {
  var headers = Headers.matched_by(header_form)
  for name in near_misses { headers.add(name, "") }
  expect headers.keys() == near_misses
  expect headers.collapse(Rules<Text, Text>()).keys() == near_misses[..6] + ["host", "host "]
  expect header_form("@AZ[`az\{") == "@az[`az\{"
}

test "the form of a form is never used" {
  var fields = prefixed()
  fields.retain(_ => true)
  expect fields.all("x-a") == ["2", "3"] and fields.all("x-x-a") == ["1"]
  fields.set("x-x-x-a", "4")
  expect fields.remove_nth("x-x-a", 0) == "1"
  expect fields.keys() == ["x-a", "x-x-x-a"] and fields.all("x-x-x-a") == ["4"]
}

fn last_digit(number: Int) -> Int { number % 10 }

test "keys of any type can have a form" {
  fields = Fields<Int, Text>.matched_by(last_digit, [(12, "a"), (7, "b"), (22, "c")])
  expect fields.all(2) == ["a", "c"] and fields.keys() == [12, 7]
}

const rules = Rules<Text, Text>.of_pairs([("HOST", :single), ("Accept", joined_by(", "))])

test "put refuses a single key in any spelling, and names its standard form" {
  var headers = request()
  expect headers.put(each("hoST", "HOST", "host"), "c", rules) fails Duplicate {
    key: "host",
    is_ambiguous: false,
  }

  expect headers == request()
}

test "put joins or replaces a value, and leaves the field's spelling" {
  var headers = request()
  headers.put("ACCEPT", "z", rules)
  expect written(headers) == "Host=a Accept=x HOST=b accept=y, z X-Id=1"

  headers = request()
  headers.put("hOST", "c", Rules<Text, Text>.of_pairs([("host", :replaceable)]))
  expect written(headers) == "Host=c Accept=x accept=y X-Id=1"
}

test "put doesn't take the form of a form, for a key or for a rule" {
  var fields = prefixed()
  single = Rules<Text, Text>.of_pairs([("x-x-a", :single)])
  expect fields.put("x-x-a", "4", single) fails Duplicate { key: "x-a", is_ambiguous: false }
  fields.put("x-a", "5", single)
  expect fields.all("a") == ["2", "3", "5"]
}

test "collapsing counts every spelling, and names keys by their standard forms" {
  var headers = request()
  expect headers.collapse(rules) fails Repeats {
    repeats: [Repeat { key: "host", count: 2, is_single: true, is_ambiguous: false }],
  }

  headers.put("ACCEPT", "z", rules)
  headers.set("host", "c")
  expect headers.collapse(rules).into_list()
    == [("host", "c"), ("accept", "x, y, z"), ("x-id", "1")]
}

test "collapsing doesn't take the form of a form" {
  joined = Rules<Text, Text>.of_pairs([("a", joined_by("+"))])
  expect prefixed().collapse(joined).into_list() == [("x-a", "1"), ("a", "2+3")]
}

test "collapsing in place doesn't merge two keys by the form of a form" {
  var fields = prefixed()
  fields.collapse_in_place(Rules<Text, Text>.of_pairs([("a", joined_by("+"))]))
  expect pairs_of(fields) == [("x-x-a", "1"), ("x-a", "2+3")]
  expect fields.collapse(Rules<Text, Text>()).into_list() == [("x-a", "1"), ("a", "2+3")]
}

type Name = host | accept | agent | via

// A name, and which of its letters are capitals.
data Spelled { name: Name, capitals: [Bool; 6] }

fn Spelled.as_sent(self) -> Text {
  var text = ""
  for at, letter in @name.name.bytes {
    text.push_char(Char(if @capitals[at] { letter.upper_ascii() } else { letter }))
  }

  text
}

// Adds some fields and puts others, and returns all that a user can see apart from their spellings.
fn outcome(added: [Text], put: [Text]) -> List<Text> {
  var all_rules = copy rules, headers = Headers.matched_by(header_form), seen = List<Text>()
  all_rules["aGent"] = :replaceable
  for n, name in added { headers.add(name, "added {n}") }
  for n, name in put {
    headers.put(name, "put {n}", all_rules) catch e { seen.push("{n}: {e}") }
  }

  for name in added + put { seen.push("{headers.all(name)}") }
  seen + ["{headers.collapse(all_rules)}" catch e { "{e}" }]
}

test "spelling changes no value, refusal or collapse" (added: List<Spelled>, put: List<Spelled>) {
  expect outcome(added.map(key => key.as_sent()), put.map(key => key.as_sent()))
    == outcome(added.map(key => "{key.name}"), put.map(key => "{key.name}"))
}
