// Checks that an edit doesn't pay for the fields that it leaves alone. Each job takes a few
// milliseconds, and is stopped if it uses a second of CPU time.
import tasks

import ordered_fields { Fields }

type Form = Fields<Text, Text>

const limits = tasks.Limits { cpu: :total(1s) }

// A sender's form has one very long name, and the program moves each repeat to the end.
fn move_repeats_beside_a_long_key() -> Bool {
  var form = Form.of([("x".repeat(8 << 20), "")])
  for n in 0..100_000 {
    form.remove("page")
    form.add("page", "{n}")
  }

  form.size == 2 and form.all("page") == ["99999"]
}

fn main() {
  if not tasks.isolated(limits: limits, () => move_repeats_beside_a_long_key()) {
    panic("wrong answer beside a long key")
  }
}
