// Only `list` and the two collapses copy values. This stops compiling if another call starts to.
import ordered_fields { Duplicate, Fields, Rules }
import ./helpers { written }

unique type Upload { bytes: Int }

Upload is Shown {
  fn text(self) -> Text { "{@bytes}" }
}

fn append(edit earlier: Upload, later: Upload) { earlier.bytes += later.bytes }

fn sample() -> Fields<Text, Upload> {
  var uploads = Fields<Text, Upload>.of([("a", Upload { bytes: 1 }), ("b", Upload { bytes: 2 })])
  uploads.add("a", Upload { bytes: 3 })
  uploads
}

test "values that can't be copied can be read" {
  uploads = sample()
  expect uploads.size == 3 and not uploads.is_empty() and uploads.keys() == ["a", "b"]
  expect uploads.has("a") and uploads.count("a") == 2
  expect uploads.first("a")?.bytes == 1
    and uploads.last("a")?.bytes == 3
    and uploads.nth("b", 0)?.bytes == 2
  expect uploads.all("a").map(upload => upload.bytes) == [1, 3]
  expect uploads.occurrences("a").map(field => field.value.bytes) == [1, 3]
}

test "values that can't be copied can be edited and taken out" {
  var uploads = sample()
  expect uploads.replace_nth("a", 0, Upload { bytes: 4 })?.bytes == 1
  expect uploads.edit_nth("a", 1, (edit upload) => upload.bytes += 10)
  uploads.set("b", Upload { bytes: 5 })
  expect written(uploads) == "a=4 b=5 a=13"
  expect uploads.remove_nth("a", 0)?.bytes == 4
  expect uploads.remove("a").map(upload => upload.bytes) == [13]
  uploads.retain(field => field.value.bytes != 5)
  expect uploads.is_empty()
}

test "values that can't be copied can be put under every rule" {
  var uploads = sample()
  rules =
    Rules<Text, Upload>.of_pairs([("a", :joinable(append)), ("b", :replaceable), ("c", :single)])
  for key in ["a", "b", "c", "d", "d"] { uploads.put(key, Upload { bytes: 10 }, rules) }
  expect uploads.put("c", Upload { bytes: 20 }, rules) fails Duplicate {
    key: "c",
    is_ambiguous: false,
  }

  expect written(uploads) == "a=1 b=10 a=13 c=10 d=10 d=10"
}
