// Only `list` and the two collapses copy values. This stops compiling if another call starts to.
import ordered_fields { Duplicate, Fields, Rules }
import ./helpers { written }

unique type Upload { bytes: Int }

Upload is Shown {
  fn text(self) -> Text { "{@bytes}" }
}

fn append(edit earlier: Upload, later: Upload) { earlier.bytes += later.bytes }

fn sample() -> Fields<Text, Upload> {
  var form = Fields<Text, Upload>.of([("a", Upload { bytes: 1 }), ("b", Upload { bytes: 2 })])
  form.add("a", Upload { bytes: 3 })
  form
}

test "values that can't be copied can be read" {
  form = sample()
  expect form.size == 3 and not form.is_empty() and form.keys() == ["a", "b"]
  expect form.has("a") and form.count("a") == 2
  expect form.first("a")?.bytes == 1 and form.last("a")?.bytes == 3 and form.nth("b", 0)?.bytes == 2
  expect form.all("a").map(upload => upload.bytes) == [1, 3]
  expect form.occurrences("a").map(field => field.value.bytes) == [1, 3]
}

test "values that can't be copied can be edited and taken out" {
  var form = sample()
  expect form.replace_nth("a", 0, Upload { bytes: 4 })?.bytes == 1
  expect form.edit_nth("a", 1, (edit upload) => upload.bytes += 10)
  form.set("b", Upload { bytes: 5 })
  expect written(form) == "a=4 b=5 a=13"
  expect form.remove_nth("a", 0)?.bytes == 4
  expect form.remove("a").map(upload => upload.bytes) == [13]
  form.retain(field => field.value.bytes != 5)
  expect form.is_empty()
}

test "values that can't be copied can be put under every rule" {
  var form = sample()
  rules =
    Rules<Text, Upload>.of_pairs([("a", :joinable(append)), ("b", :replaceable), ("c", :single)])
  for key in ["a", "b", "c", "d", "d"] { form.put(key, Upload { bytes: 10 }, rules) }
  expect form.put("c", Upload { bytes: 20 }, rules) fails Duplicate {
    key: "c",
    is_ambiguous: false,
  }

  expect written(form) == "a=1 b=10 a=13 c=10 d=10 d=10"
}
