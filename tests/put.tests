// Adding a field under its key's rule.
import ordered_fields { Duplicate, Field, Fields, Rules }
import ./helpers { parsed, sample_rules, written }
import ./joins { add_up }

test "put adds a new key at the end, whatever its rule" {
  var fields = parsed("x=1")
  key = each("host", "mode", "accept", "other")
  fields.put(key, "2", sample_rules)
  expect written(fields) == "x=1 {key}=2"
}

test "put refuses a single key's repeat, even with the same value, and changes nothing" {
  var fields = parsed("host=a x=1")
  expect fields.put("host", each("a", "b"), sample_rules) fails Duplicate {
    key: "host",
    is_ambiguous: false,
  }

  expect written(fields) == "host=a x=1"
  expect "{Duplicate<Text> { key: "host" }}" == "host may occur only once"
}

test "put replaces a replaceable key in its first place" {
  var fields = parsed("mode=a x=1 mode=b")
  fields.put("mode", "c", sample_rules)
  expect written(fields) == "mode=c x=1"
}

test "put joins a value on to its key's last occurrence, with that key's separator" {
  var fields = parsed("accept=a cookie=b accept=c x=1")
  fields.put("accept", "d", sample_rules)
  fields.put("cookie", "e", sample_rules)
  expect written(fields) == "accept=a cookie=b;e accept=c,d x=1"
}

test "put keeps the repeats of a key that has no rule" {
  var fields = parsed("other=a x=1")
  fields.put("other", "b", sample_rules)
  expect written(fields) == "other=a x=1 other=b"
}

test "values of any type can be joined" {
  totals = Rules<Int, Int>.of_pairs([(7, :joinable(add_up))])
  var fields = Fields<Int, Int>.new()
  for amount in [1, 20, 300] { fields.put(7, amount, totals) }
  expect fields.list() == [Field { key: 7, value: 321 }]
}

fn average(edit earlier: Int, later: Int) { earlier = (earlier + later) / 2 }

test "putting and adding can collapse to different values, where a join's grouping matters" {
  averages = Rules<Text, Int>.of_pairs([("n", :joinable(average))])
  var added = Fields<Text, Int>.of([("n", 0), ("n", 8)])
  var put = copy added
  added.add("n", 16)
  expect added.collapse(averages).into_list() == [("n", 10)]

  put.put("n", 16, averages)
  expect written(put) == "n=0 n=12" and put.collapse(averages).into_list() == [("n", 6)]
}
