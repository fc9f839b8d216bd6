// Reading and editing fields whose keys match exactly. Only this file sees the slots and the index.
import ./tests/helpers { Headers, parsed, written }

test "fields keep their order, with repeats among the others" {
  fields = Headers.of([("b", "1"), ("a", "2"), ("b", "3"), ("b", "3")])
  expect written(fields) == "b=1 a=2 b=3 b=3"
  expect fields.size == 4 and not fields.is_empty()
  expect fields.keys() == ["b", "a"]
  expect fields.list()[1] == Field { key: "a", value: "2" }
}

test "a key's first, last, nth and all values can be read" {
  fields = parsed("a=1 b=2 a=3 c=4 a=5")
  expect fields.has("a") and fields.count("a") == 3
  expect fields.first("a") == "1" and fields.nth("a", 1) == "3" and fields.last("a") == "5"
  expect fields.all("a") == ["1", "3", "5"]
  expect fields.first("b") == "2" and fields.last("b") == "2"
}

test "a key that's absent has no values" {
  fields = parsed(each("", "a=1 B=2"))
  expect not fields.has("b") and fields.count("b") == 0 and fields.all("b").is_empty()
  expect fields.first("b") is none and fields.last("b") is none and fields.nth("b", 0) is none
}

test "an occurrence that's out of range is absent" {
  expect parsed("a=1 a=2").nth("a", each(-1, 2, Int.min_value(), Int.max_value())) is none
}

test "an empty key or value is like any other" {
  fields = parsed("=1 a= =")
  expect fields.all("") == ["1", ""] and fields.first("a") == ""
}

test "setting a key replaces its first occurrence in place and removes the rest" {
  var fields = parsed("x=1 a=2 y=3 a=4 x=5 a=6")
  fields.set("a", "new")
  expect written(fields) == "x=1 a=new y=3 x=5"
  expect fields.all("a") == ["new"] and fields.size == 4
}

test "setting an absent key adds it at the end" {
  var fields = parsed("a=1 b=2")
  fields.remove("a")
  fields.set("a", "3")
  expect written(fields) == "b=2 a=3"
}

test "one occurrence can be replaced, edited or removed" {
  var fields = parsed("a=1 b=2 a=3 b=4 a=5")
  expect fields.replace_nth("a", 1, "x") == "3"
  expect fields.edit_nth("b", 1, (edit value) => value.add("!"))
  expect fields.remove_nth("a", 0) == "1"
  expect written(fields) == "b=2 a=x b=4! a=5"
  expect fields.keys() == ["b", "a"]
}

test "editing an occurrence that isn't there changes nothing" {
  var fields = parsed("a=1 a=2")
  (key, n) = each(("a", -1), ("a", 2), ("a", Int.min_value()), ("a", Int.max_value()), ("b", 0))
  expect fields.replace_nth(key, n, "x") is none
  expect not fields.edit_nth(key, n, (edit value) => value.add("!"))
  expect fields.remove_nth(key, n) is none
  expect written(fields) == "a=1 a=2"
}

test "removing a key returns its values in order" {
  var fields = parsed("a=1 b=2 a=3 c=4 b=5")
  expect fields.remove("a") == ["1", "3"] and fields.remove("a").is_empty()
  expect written(fields) == "b=2 c=4 b=5" and not fields.has("a")
}

test "retain keeps the order of what's left" {
  var fields = parsed("a=1 b= a= c=4 a=5")
  fields.retain(field => not field.value.is_empty())
  expect written(fields) == "a=1 c=4 a=5"
  expect fields.last("a") == "5" and not fields.has("b")
}

test "retain asks about each field once, in order, even if two are alike" {
  var fields = parsed("a=1 gone=0 b=2 a=1 b=3"), seen = Set<Text>(), asked = List<Text>()
  fields.remove("gone")
  fields.retain(field => {
    asked.push(field.value)
    seen.add(field.key)
  })

  expect asked == ["1", "2", "1", "3"] and written(fields) == "a=1 b=2"
}

test "equality goes by the fields and their order, and not by past edits" {
  var fields = parsed("a=1 gone=0 b=2")
  fields.remove("gone")
  expect fields == parsed("a=1 b=2")
  expect fields != parsed(each("b=2 a=1", "a=1 b=3", "a=1", "a=1 b=2 b=2"))
}

test "an iterator skips gaps at the start, between fields and at the end, and then stays ended" {
  var fields = parsed("gone=0 a=1 b=2 gone=0 a=3 gone=0")
  fields.remove("gone")
  expect fields.slots.size == 6
  var rest = fields.iter()
  for value in ["1", "2", "3"] { expect rest.next()?.value == value }
  expect rest.next() is none and rest.next() is none
}

test "a steady turnover of fields needs no more memory" {
  var fields = Fields<Int, Int>.of([(-1, 0)])
  for n in 0..1000 {
    fields.add(n, 1)
    fields.add(-1, n)
    fields.set(-1, n)
    if n % 2 == 0 { fields.remove(n) } else { _ = fields.remove_nth(n, 0) }
    expect fields.slots.size <= 2 and fields.index.size == 1
  }
}
