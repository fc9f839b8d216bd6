// Runs a million fields through each call, checks the answers and prints the times. A call that
// searched or moved all of the fields would take hours here.
import ordered_fields { Fields, Rules, header_form, joined_by }
import ../tests/joins { add_up }

type Headers = Fields<Text, Text>

const total = 1_000_000

fn timed(job: Str, run: fn() -> Bool) {
  start = Clock.monotonic()
  if not run() { panic("wrong answer: {job}") }
  Console.print("{job.pad_end(40)} {(Clock.monotonic() - start).ms()} ms")
}

// Gives each key its turn, so that every key's repeats are spread over the whole sequence.
fn interleaved(keys: [Text]) -> Headers {
  var fields = Headers.new()
  for n in 0..total { fields.add(keys[n % keys.size], "{n}") }
  fields
}

fn run_calls(key_count: Size) {
  Console.print("{total} fields with {key_count} keys")
  keys = List.filled_by(key_count, n => "key-{n}")
  rules = Rules<Text, Text>.of(keys, key => (copy key, joined_by(",")))
  repeats = total / key_count
  var fields = Headers.new()

  timed("  add", () => {
    fields = interleaved(keys)
    fields.size == total
  })

  timed("  read each occurrence", () => {
    for n in 0..total {
      if fields.nth(keys[n % key_count], n / key_count) != "{n}" { return false }
    }

    keys.all(key => fields.all(key).size == repeats)
  })

  timed("  collapse", () => {
    map = fields.collapse(rules) catch _ { return false }
    map.size == key_count and map[keys[0]].count(",") == repeats - 1
  })

  timed("  collapse with no rules", () => {
    map = fields.collapse(Rules<Text, Text>()) catch e {
      return repeats > 1 and e.repeats.size == key_count
    }

    repeats == 1 and map.size == total
  })

  timed("  list and compare", () => {
    fields == Headers.of(fields.list().map(field => (copy field.key, copy field.value)))
  })

  timed("  edit each occurrence", () => {
    for n in 0..total {
      if not fields.edit_nth(keys[n % key_count], n / key_count, (edit value) => value.add("!")) {
        return false
      }
    }

    fields.iter().all(field => field.value.ends_with("!"))
  })

  timed("  replace each occurrence", () => {
    for n in 0..total {
      if fields.replace_nth(keys[n % key_count], n / key_count, "") != "{n}!" { return false }
    }

    fields.iter().all(field => field.value.is_empty())
  })

  timed("  put a joinable value", () => {
    for n in 0..total {
      fields.put(keys[n % key_count], "", rules) catch _ { return false }
    }

    fields.size == total and fields.last(keys[0])?.size == repeats
  })

  timed("  remove each occurrence, oldest first", () => {
    for n in 0..total {
      if fields.remove_nth(keys[n % key_count], 0) is none { return false }
    }

    fields.is_empty()
  })

  fields = interleaved(keys)
  timed("  remove each occurrence, newest first", () => {
    for n in reverse 0..total {
      if fields.remove_nth(keys[n % key_count], n / key_count) != "{n}" { return false }
    }

    fields.is_empty()
  })

  fields = interleaved(keys)
  timed("  retain a tenth", () => {
    fields.retain(field => field.value.ends_with("0"))
    fields.size == total / 10
  })

  fields = interleaved(keys)
  timed("  set each key", () => {
    for key in keys { fields.set(key, "new") }
    fields.size == key_count and fields.keys() == keys
  })

  fields = interleaved(keys)
  timed("  collapse in place", () => {
    fields.collapse_in_place(rules) catch _ { return false }
    fields.size == key_count and fields.first(keys[0])?.count(",") == repeats - 1
  })

  fields = interleaved(keys)
  timed("  remove each key", () => keys.all(key => fields.remove(key).size == repeats))
}

const name = "abcdefghijklmnopqrst"

// Each bit of n says whether one of the name's letters is a capital.
fn spelling(n: Int) -> Text {
  var text = ""
  for at in 0..name.size {
    text.push_char(Char(if ((n >> at) & 1) == 1 { name[at].upper_ascii() } else { name[at] }))
  }

  text
}

fn run_spellings() {
  Console.print("{total} spellings of one key")
  spellings = List.filled_by(total, n => spelling(n))
  rules = Rules<Text, Int>.of_pairs([(name, :replaceable)])
  var headers = Fields<Text, Int>.matched_by(header_form)

  timed("  add", () => {
    for n, key in spellings { headers.add(key, n) }
    headers.count(name) == total
  })

  timed("  list the keys", () => headers.keys() == [name])

  timed("  read each occurrence", () => {
    for n in 0..total {
      if headers.nth(spellings[total - 1 - n], n) != n { return false }
    }

    true
  })

  timed("  read the spellings", () => {
    fields = headers.occurrences(name)
    fields.size == total and fields.all(field => field.key == spellings[field.value])
  })

  timed("  collapse", () => {
    map = headers.collapse(rules) catch _ { return false }
    map.size == 1 and map[name] == total - 1
  })

  timed("  collapse by joining", () => {
    sums = Rules<Text, Int>.of_pairs([(name, :joinable(add_up))])
    map = headers.collapse(sums) catch _ { return false }
    map[name] == total * (total - 1) / 2
  })

  timed("  remove each occurrence, oldest first", () => {
    for n in 0..total {
      if headers.remove_nth(name, 0) != n { return false }
    }

    headers.is_empty()
  })
}

fn run_many_rules(key_count: Size) {
  Console.print("{key_count} keys, each with a rule in capitals")
  keys = List.filled_by(key_count, n => "key-{n}")
  rules = Rules<Text, Text>.of(keys, key => (key.upper_ascii(), :replaceable))
  var headers = Headers.matched_by(header_form)
  for value in ["earlier", "later"] {
    for key in keys { headers.add(key, value) }
  }

  timed("  collapse", () => {
    map = headers.collapse(rules) catch _ { return false }
    map.keys() == keys and map.all((_, value) => value == "later")
  })

  timed("  collapse in place", () => {
    headers.collapse_in_place(rules) catch _ { return false }
    headers == Headers.of(keys.map(key => (copy key, "later")))
  })
}

fn run_replaceable_numbers(key_count: Size) {
  Console.print("{total} numbers with {key_count} replaceable keys")
  timed("  add, and collapse in place", () => {
    var numbers = Fields<Int, Int>.new()
    for n in 0..total { numbers.add(n % key_count, n) }
    rules = Rules<Int, Int>.of_pairs(List.filled_by(key_count, key => (key, :replaceable)))
    numbers.collapse_in_place(rules) catch _ { return false }
    numbers == Fields<Int, Int>.of(List.filled_by(key_count, key => (key, total - key_count + key)))
  })
}

fn main() {
  for key_count in [1, 1000, total] { run_calls(key_count) }
  run_spellings()
  run_many_rules(100_000)
  run_replaceable_numbers(100_000)
}
