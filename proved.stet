// This file is only here for its proofs. A function that takes a closure is proved for the closures
// that the package gives it, so these give it ones that could do anything.
import ./ordered_fields { Field, Fields }

pub fn keep_any(edit fields: Fields<Int, Int>, kept: [Field<Int, Int>]) {
  claim fields.sequence() == (old fields).sequence().filter(field => kept.has(field))

  fields.retain(field => kept.has(field))
}

pub fn change_to_any(edit fields: Fields<Int, Int>, key: Int, n: Int, changed: Int) {
  claim fields.differs_only_at(key, old fields)

  _ = fields.edit_nth(key, n, (edit value) => value = changed)
}
