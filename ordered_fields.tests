type Headers = Fields<Text, Text>

// Builds fields from a text such as "a=1 b=2".
fn parsed(text: Str) -> Headers {
  var fields = Headers.new()
  for word in text.words() {
    (key, value) = word.cut('=')
    fields.add(key, value else "")
  }

  fields
}

fn written(fields: Headers) -> Text {
  fields.iter().map(field => "{field.key}={field.value}").join(" ")
}

test "fields keep their order, with repeats among the others" {
  fields = Headers.of([("b", "1"), ("a", "2"), ("b", "3"), ("b", "3")])
  expect written(fields) == "b=1 a=2 b=3 b=3"
  expect fields.size == 4 and not fields.is_empty()
  expect fields.keys() == ["b", "a"]
  expect fields.list()[1] == Field { key: "a", value: "2" }
}

test "a key's first, last, nth and all values can be read" {
  fields = parsed("a=1 b=2 a=3 c=4 a=5")
  expect fields.has("a") and fields.count("a") == 3
  expect fields.first("a") == "1" and fields.nth("a", 1) == "3" and fields.last("a") == "5"
  expect fields.all("a") == ["1", "3", "5"]
  expect fields.first("b") == "2" and fields.last("b") == "2"
}

test "a key that's absent has no values" {
  fields = parsed(each("", "a=1 B=2"))
  expect not fields.has("b") and fields.count("b") == 0 and fields.all("b").is_empty()
  expect fields.first("b") is none and fields.last("b") is none and fields.nth("b", 0) is none
}

test "an occurrence that's out of range is absent" {
  expect parsed("a=1 a=2").nth("a", each(-1, 2, Int.min_value(), Int.max_value())) is none
}

test "an empty key or value is like any other" {
  fields = parsed("=1 a= =")
  expect fields.all("") == ["1", ""] and fields.first("a") == ""
}
