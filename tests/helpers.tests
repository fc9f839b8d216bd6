// What the tests of several subjects share.
import ordered_fields { Fields }

pub type Headers = Fields<Text, Text>

// Builds fields from a text such as "a=1 b=2". Their keys match exactly.
pub fn parsed(text: Str) -> Headers {
  var fields = Headers.new()
  for word in text.words() {
    (key, value) = word.cut('=')
    fields.add(key, value else "")
  }

  fields
}

// The reverse of `parsed`.
pub fn written<V: Owned + Shown>(fields: Fields<Text, V>) -> Text {
  fields.iter().map(field => "{field.key}={field.value}").join(" ")
}

// For values that hold a space or an "=", where `written` would hide where each one ends.
pub fn pairs_of(fields: Headers) -> List<(Text, Text)> {
  fields.iter().map(field => (copy field.key, copy field.value))
}

// The form of "x-x-a" is "x-a", whose own form is "a".
pub fn without_x(name: Str) -> Text { name.trim_prefix("x-") }

pub fn prefixed() -> Headers {
  Headers.matched_by(without_x, [("x-x-a", "1"), ("x-a", "2"), ("a", "3")])
}
