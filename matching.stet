// How a collection tells whether two keys are spellings of the same one.

part of ordered_fields

// The standard form of a header name. It lowers A to Z, and changes nothing else.
pub fn header_form(name: Text) -> Text { name.lower_ascii() }

// An optional `fn(K) -> K` would run just as well. But a proof about a stored function has to cover
// all that the program stores with its type, and needs there to be one. So `Chosen` makes the type
// the package's own, and `exactly` stands for no choice. A program that never chooses a form can
// then prove that its keys match exactly, and that matching them can't panic.
type Matching<K: Owned> { choose: fn(K) -> Chosen<K> }

type Chosen<K> { form: K? }

// This mustn't copy the key, or a caller could no longer claim that a lookup never allocates.
fn exactly<K>(_key: K) -> Chosen<K> { Chosen { form: none } }

fn standardized<K: Owned>(key: K, to_form: fn(K) -> K) -> Chosen<K> {
  Chosen { form: to_form(key) }
}

fn Matching.exact<K: Copy + Owned>() -> Matching<K> { Matching { choose: exactly } }

fn Matching.is_chosen<K: Copy + Owned>(self) -> Bool { self != Matching<K>.exact() }

// This is none if no form was chosen, so that an exact key isn't copied to look it up. A key's
// standard form is `@chosen_form(key) else key`. Never pass that to a call that takes a key, which
// would take the form of the form.
fn Fields.chosen_form(self, key: K) -> K? {
  claim identical(result else key, @form_of(key))

  if @matching.is_chosen() { @matching.choose(key).form } else { none }
}
