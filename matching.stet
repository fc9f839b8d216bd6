// How a collection tells whether two keys are spellings of the same one.

part of ordered_fields

// The standard form of a header name. It lowers A to Z, and changes nothing else.
pub fn header_form(name: Text) -> Text { name.lower_ascii() }

// A proof about a stored function has to cover all that the program stores with its type. So this
// type is the package's own, and `exactly` is stored rather than none. A program that never chooses
// a form can then prove that its keys match exactly, and that matching them can't panic.
type Matching<K> = fn(K) -> Chosen<K>

// The form is none if no form was chosen, so that an exact key isn't copied to look it up.
type Chosen<K> { form: K? }

fn exactly<K>(_key: K) -> Chosen<K> { Chosen { form: none } }

fn by_form<K: Owned>(key: K, form: fn(K) -> K) -> Chosen<K> { Chosen { form: form(key) } }

// A key's standard form is `@chosen_form(key) else key`. Never pass that to a call that takes a
// key, which would take the form of the form.
fn Fields.chosen_form(self, key: K) -> K? { @matching(key).form }
