// What the tests of several subjects share.
import ordered_fields { Fields, Repeat, Repeats, Rules, header_form, joined_by }

pub type Headers = Fields<Text, Text>

// Builds fields from a text such as "a=1 b=2". Their keys match exactly.
pub fn parsed(text: Str) -> Headers {
  var fields = Headers.new()
  for word in text.words() {
    (key, value) = word.cut('=')
    fields.add(key, value else "")
  }

  fields
}

// The reverse of `parsed`.
pub fn written<V: Owned + Shown>(fields: Fields<Text, V>) -> Text {
  fields.iter().map(field => "{field.key}={field.value}").join(" ")
}

// For values that hold a space or an "=", where `written` would hide where each one ends.
pub fn pairs_of(fields: Headers) -> List<(Text, Text)> {
  fields.iter().map(field => (copy field.key, copy field.value))
}

// The form of "x-x-a" is "x-a", whose own form is "a".
pub fn without_x(name: Str) -> Text { name.trim_prefix("x-") }

pub fn prefixed() -> Headers {
  Headers.matched_by(without_x, [("x-x-a", "1"), ("x-a", "2"), ("a", "3")])
}

pub const request_lines: List<(Text, Text)> = [
  ("Host", "a"),
  ("Accept", "x"),
  ("HOST", "b"),
  ("accept", "y"),
  ("X-Id", "1"),
]

pub fn request() -> Headers { Headers.matched_by(header_form, request_lines) }

pub const sample_rules = Rules<Text, Text>.of_pairs([
  ("host", :single),
  ("length", :single),
  ("mode", :replaceable),
  ("accept", joined_by(",")),
  ("cookie", joined_by(";")),
])

// Expects both collapses to fail with these repeats, and the one in place to change nothing.
pub fn expect_refused<V: Owned + Copy + Equal>(
  fields: Fields<Text, V>,
  rules: Rules<Text, V>,
  repeats: List<Repeat<Text>>,
) {
  expect fields.collapse(rules) fails Repeats { repeats }

  var edited = copy fields
  expect edited.collapse_in_place(rules) fails Repeats { repeats }
  expect edited == fields
}

// Returns the failure that both collapses give.
pub fn repeats_of(headers: Headers, rules: Rules<Text, Text>) -> Repeats<Text> {
  _ = headers.collapse(rules) catch e {
    expect_refused(headers, rules, e.repeats)
    return e
  }

  panic("the collapse wasn't refused")
}
