// This file is only here for its proofs, which use the package as a caller would. After the
// stand-ins, its sections follow those of "What's proved" in README.md. Most of those promises are
// claims on the calls themselves, so each section says where they are, and then proves the rest.
//
// The calls that run a caller's closure or join panic if that does. So they claim `never panics`
// here, where the code is known. The other calls claim it themselves, for forms that don't panic.
import ./ordered_fields {
  Field, Fields, Rule, Rules, all_joined, fits_in_text, header_form, joined_by,
  joined_by_keeps_every_text,
}

pub type Headers = Fields<Text, Text>

// ---- Stand-ins ----
// These take the place of a caller's own forms and joins.

// A stored function is proved for the ones that the package stores. So these make collections with
// no form, with the ready-made one, and with one that could give any answer.
pub fn exact_headers() -> Headers { Headers.new() }

pub fn exact_numbers(take pairs: List<(Int, Int)>) -> Fields<Int, Int> { Fields.of(pairs) }

pub fn headers() -> Headers {
  claim every name: Text { result.form_of(name) == name.lower_ascii() }

  Headers.matched_by(header_form)
}

pub fn with_any_form(take forms: Map<Int, Int>, take pairs: List<(Int, Int)>) -> Fields<Int, Int> {
  Fields.matched_by(form_in(_, forms), pairs)
}

fn form_in(key: Int, forms: Map<Int, Int>) -> Int { forms.get(key) else key }

// This stores a join that could give any answer.
pub fn any_join(take answers: Map<(Int, Int), Int>) -> Rule<Int> {
  :joinable(look_up(_, _, answers))
}

fn look_up(edit earlier: Int, later: Int, answers: Map<(Int, Int), Int>) {
  earlier = answers.get((earlier, later)) else earlier
}

// No rule that was declared for another spelling covers the key.
pub spec fn has_no_rival(fields: Headers, key: Text, rules: Rules<Text, Text>) -> Bool {
  every declared, _ in rules { declared == key or not fields.matches(declared, key) }
}

// ---- Matching ----
// How keys match is claimed by `new`, `of`, `matched_by` and the type `Fields`, in
// ordered_fields.stet, and by `headers` above. Which rule a key has is claimed by `rule_in`, in
// terms.stet.

// No spelling of a name hides a value that another spelling finds.
pub fn read_by_both(fields: Headers, a: Text, b: Text, n: Int) -> Bool {
  claim result or not fields.matches(a, b)

  fields.count(a) == fields.count(b) and fields.nth(a, n) == fields.nth(b, n)
}

// No spelling gets a repeat past a rule that its key is single, whatever other rules there are.
pub fn put_past_single(
  edit fields: Fields<Int, Int>,
  declared: Int,
  sent: Int,
  rules: Rules<Int, Int>,
) {
  claim if rules.get(declared) is some(:single)
      and (old fields).matches(declared, sent)
      and (old fields).values_of(declared).size > 0 {
    fails
  }

  fields.put(sent, 0, rules)
}

// Nor does a collapse let one through.
pub fn collapse_past_single(fields: Fields<Int, Int>, declared: Int, rules: Rules<Int, Int>) {
  claim if rules.get(declared) is some(:single) and fields.values_of(declared).size > 1 { fails }

  _ = fields.collapse(rules)
}

// ---- Reading ----
// Each call that reads claims its result, in ordered_fields.stet.

// A message that's written out by a loop over `iter` has every field, in order.
pub fn written_out(fields: Headers) -> List<Field<Text, Text>> {
  claim result == fields.sequence()

  var written = List<Field<Text, Text>>()
  for field in fields.iter() { written.push(field) }
  written
}

// `==` goes by the fields and their order alone.
pub fn are_equal(a: Headers, b: Headers) -> Bool {
  claim result == (a.sequence() == b.sequence())

  a == b
}

// ---- Editing ----
// Each edit claims the sequence that it leaves, and the type `Fields` claims the limit on gaps, in
// ordered_fields.stet.

// A function that takes a closure is proved for the closures that the package gives it. So this and
// `change_to_any` give it ones that could do anything.
pub fn keep_any(edit fields: Fields<Int, Int>, kept: [Field<Int, Int>]) {
  claim never panics
  claim fields.sequence() == (old fields).sequence().filter(field => kept.has(field))

  fields.retain(field => kept.has(field))
}

// Returns the values that the closure was called with.
pub fn change_to_any(edit fields: Fields<Int, Int>, key: Int, n: Int, changed: Int) -> List<Int> {
  claim never panics

  // The closure is called once, with that occurrence's value, and what it leaves there is kept.
  spec values = (old fields).values_of(key)
  claim if 0 <= n < values.size {
    result == [values[n]] and fields.values_of(key) == values.with_item_at(n, changed)
  } else {
    result == [] and fields.values_of(key) == values
  }

  claim fields.differs_only_at(key, old fields)

  var given = List<Int>()
  _ = fields.edit_nth(key, n, (edit value) => given.push(replace(edit value, changed)))
  given
}

// A caller can prove that editing one key leaves each other key's values alone, with no steps of
// its own, and for its own types too.
pub type Name = host | accept | other(Text)
pub data Upload { file_name: Text?, bytes: List<u8> }

pub fn set_host(edit fields: Fields<Name, Upload>, take upload: Upload) {
  claim fields.matches(:host, :accept)
    or fields.values_of(:accept) == (old fields).values_of(:accept)

  fields.set(:host, upload)
}

// ---- Putting ----
// `put` claims when it refuses a field and why, and the sequence that it leaves, in rules.stet.

// A refused field runs no join, and a joinable one is joined on to its key's last value. `put`
// can't claim that value itself, since its V may not be copyable.
pub fn put_by_any(edit fields: Fields<Int, Int>, key: Int, value: Int, rules: Rules<Int, Int>) {
  claim never panics
  claim if fails { look_up never called }
  spec values = (old fields).values_of(key)
  claim if (old fields).rule_for(key, rules) is some(:joinable(join))
      and values.last() is some(last) {
    fields.values_of(key).last() == all_joined([last, value], join)
  }

  fields.put(key, value, rules)

  // This is the claim in terms of `last`, which reads the very slot that `put` edited, where
  // `values_of` searches the whole sequence. Without it, the proof needs the prover's longer
  // search.
  prove if fields.rule_for(key, rules) is some(:joinable(join))
      and (old fields).last(key) is some(last) {
    fields.last(key) == all_joined([last, value], join)
  }
}

// With `joined_by`, that's the last text, the separator and the new text.
pub fn put_text(
  edit fields: Headers,
  key: Text,
  value: Text,
  separator: Str,
  take rules: Rules<Text, Text>,
) {
  spec values = (old fields).values_of(key)
  claim if has_no_rival(old fields, key, old rules) and values.last() is some(last) {
    fields.values_of(key).last() is some(joined) and joined == last + separator + value
  }

  rules[key] = joined_by(separator)

  // With no rival, the key is held to the rule that was just declared.
  prove if has_no_rival(fields, key, old rules) {
    identical(fields.rule_for(key, rules), rules.get(key))
  }

  fields.put(key, value, rules)
}

// ---- Collapsing ----
// `collapse` claims when it fails, its repeats and its map, in collapse.stet.

// A joinable key gets all of its values, joined from first to last by any join of its own.
pub fn collapse_by_any(fields: Fields<Int, Int>, rules: Rules<Int, Int>) -> Map<Int, Int>? {
  claim never panics
  claim every key: Int {
    if result is some(map) and fields.rule_for(key, rules) is some(:joinable(join)) {
      map.get(fields.form_of(key)) == all_joined(fields.values_of(key), join)
    }
  }

  // A refusal runs no join, so none can crash it or hold it up. Every join here is a `look_up`.
  claim if result is none { look_up never called }

  fields.collapse(rules) catch _ { return none }
}

// A key that's `joined_by` a separator loses none of its text, whatever the other keys' rules are.
pub fn collapse_texts(
  fields: Headers,
  key: Text,
  separator: Str,
  take rules: Rules<Text, Text>,
) -> Map<Text, Text> {
  spec values = fields.values_of(key)
  claim if succeeds
      and has_no_rival(fields, key, old rules)
      and values.size > 0
      and fits_in_text(values.join(separator)) {
    result.get(fields.form_of(key)) is some(joined) and joined == values.join(separator)
  }

  proof if fits_in_text(values.join(separator)) { joined_by_keeps_every_text(values, separator) }
  rules[key] = joined_by(separator)

  fields.collapse(rules)
}

// ---- Collapsing in place ----
// `collapse_in_place` claims that it agrees with `collapse`, in collapse.stet.

// A refusal in place runs no join either.
pub fn collapse_in_place_by_any(edit fields: Fields<Int, Int>, rules: Rules<Int, Int>) {
  claim never panics
  claim if fails { look_up never called }

  fields.collapse_in_place(rules)
}

// After collapsing in place, any rules give the map that was there before, in the same order. That
// holds even for a form that would change its own result.
pub fn collapses_as_before(
  edit fields: Fields<Int, Int>,
  rules: Rules<Int, Int>,
  later_rules: Rules<Int, Int>,
) -> Bool {
  claim result

  before = fields.collapse(rules) catch _ { return true }
  fields.collapse_in_place(rules) catch _ { return false }
  after = fields.collapse(later_rules) catch _ { return false }
  prove after.keys() == before.keys()
  prove every key: Int {
    after.get(fields.form_of(key)) == before.get(fields.form_of(key))
  }

  prove every form in before.keys() { after.get(form) == before.get(form) }
  after == before and after.keys() == before.keys()
}

// A proxy that collapses in place never goes on to forward a name twice, however it was spelled.
pub fn collapse_to_forward(edit fields: Headers, rules: Rules<Text, Text>) {
  claim if succeeds {
    every j in 0..fields.sequence().size {
      every i in 0..j {
        not fields.matches(fields.sequence()[i].key, fields.sequence()[j].key)
      }
    }
  }

  fields.collapse_in_place(rules)
}
