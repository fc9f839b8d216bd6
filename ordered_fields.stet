// A sequence of keyed fields in which keys may repeat, such as a message's headers or a submitted
// form. It keeps every field in order, and finds a key's occurrences without a search.

pub module

part matching
part rules
part rulings
part collapse
part terms
part proofs/slots
part proofs/edits
part proofs/rulings
part proofs/collapsing

const stale_index = "the index only has slots that hold a field"

pub data Field<K, V> { key: K, value: V }

// Keys match exactly, unless the collection was made by `matched_by`. A call that names a key takes
// any spelling that matches, and each field keeps the spelling that it was added with.
pub type Fields<K: Key + Copy + Owned, V: Owned> {
  // The fields, in order. A slot is none if its field was removed, and is then called a gap. A
  // field's *slot* counts the gaps before it, and its *place* in the sequence doesn't.
  slots: List<Field<K, V>?>,
  matching: Matching<K>,
  // For each standard form, the slots that its key occurs in, in ascending order. A key that
  // doesn't occur has no entry.
  index: Map<K, Deque<Size>>,
  // The number of fields, counting every repeat.
  pub readonly size: Size,
}
  claim @size == @slots.count(slot => slot is not none)
  claim every form: K {
    indexed_slots(@index, form) == slots_of(@slots, @matching, form)
  }
  claim every _, key_slots in @index { key_slots.size > 0 }
  claim every pub method {
    if (old self).has_few_gaps() { @has_few_gaps() }
  }
  claim every pub method { @matches_like(old self) }

// Two collections are equal if they have the same fields in the same order, wherever their gaps
// are. Spelling counts, and the way that they match keys doesn't.
pub Fields<K, V: Equal> is Equal {
  fn equals(self, other: Self) -> Bool {
    claim never panics
    claim result == (@sequence() == other.sequence())

    proof live_size(@slots)
    if @size != other.size { return false }
    var others = other.iter()
    for at, slot in @slots {
      spec done = live(@slots[..at])

      invariant done == other.sequence()[..done.size]
      invariant identical(others.remaining(), other.sequence()[done.size..])

      proof live_around(@slots, at)
      if slot is not none and others.next() != slot { return false }
    }

    true
  }
}

pub fn Fields.new() -> Fields<K, V> {
  claim result.sequence().size == 0
  claim result.is_exact()
  claim result.has_few_gaps()

  Fields.empty(Matching.exact())
}

pub fn Fields.of(take pairs: List<(K, V)>) -> Fields<K, V> {
  claim never panics
  claim identical(result.sequence(), (old pairs).map(((key, value)) => Field { key, value }))
  claim result.is_exact()
  claim result.has_few_gaps()

  var fields = Fields<K, V>.new()
  for (key, value) in take pairs { fields.add(key, value) }
  fields
}

// Returns a collection in which two keys match if `form` gives them the same standard form. For
// header names, pass `header_form`.
pub fn Fields.matched_by(take form: fn(K) -> K, take pairs: List<(K, V)> = []) -> Fields<K, V> {
  claim never panics
  claim identical(result.sequence(), (old pairs).map(((key, value)) => Field { key, value }))
  claim every key: K { result.form_of(key) == (old form)(key) }
  claim result.has_few_gaps()

  var fields = Fields<K, V>.empty(Matching { choose: standardized(_, form) })
  for (key, value) in take pairs { fields.add(key, value) }
  fields
}

fn Fields.empty(take matching: Matching<K>) -> Fields<K, V> {
  Fields { slots: [], matching, index: Map(), size: 0 }
}

// Empties the collection, and returns the slots that it had. This doesn't start again from `empty`,
// which would copy the choice of form, and a form's arguments may be large.
//
// It's inline so that it's only checked where it's used. By itself, it makes the proofs of a
// program that never calls it assume that a form returns.
inline fn Fields.take_slots(edit self) -> ignorable List<Field<K, V>?> {
  @index = Map()
  @size = 0
  replace(edit @slots, [])
}

// Adds a field at the end, whether or not its key is already there.
pub fn Fields.add(edit self, take key: K, take value: V) {
  claim never panics
  claim identical(@sequence(), (old self).sequence() + [Field { key: old key, value: old value }])
  claim @differs_only_at(old key, old self)

  @index.get_or_insert(@chosen_form(key) else key, Deque()).push_back(@slots.size)
  @slots.push(Field { key, value })
  @size += 1
}

// Replaces the value of a key's first occurrence and removes the rest. If the key is absent, it's
// added at the end.
pub fn Fields.set(edit self, take key: K, take value: V) {
  claim never panics
  spec fields = (old self).sequence()
  claim if places_in(fields, @matching, @form_of(old key)).first() is some(place) {
    identical(
      @sequence(),
      fields[..place]
        + [Field { key: fields[place].key, value: old value }]
        + others_in(fields[place + 1..], @matching, @form_of(old key)),
    )
  } else {
    identical(@sequence(), fields + [Field { key: old key, value: old value }])
  }

  claim identical(@values_of(old key), [old value])
  claim @differs_only_at(old key, old self)

  spec form = @form_of(key)
  spec before = @slots
  spec found = slots_of(before, @matching, form)
  proof places_are_slots(before, @matching, form)
  proof fields_are_in_slots(before, @matching, form)
  edit key_slots = @index.get(@chosen_form(key) else key) else return @add(key, value)
  while key_slots.size > 1 {
    invariant 1 <= key_slots.size <= found.size and key_slots.items() == found[..key_slots.size]
    invariant @size == @slots.count(slot => slot is not none)
    invariant @slots.size == before.size
    invariant every at in 0..before.size {
      identical(
        @slots[at],
        if holds(before[at], @matching, form) and at > found[key_slots.size - 1] {
          none
        } else {
          before[at]
        },
      )
    }

    @slots[key_slots.remove(key_slots.size - 1)] = none
    @size -= 1
  }

  edit kept = @slots[key_slots[0]] else panic(stale_index)
  kept.value = value
  proof other_keys_stay(before, @slots, @matching, form)
  proof only_slot(@slots, @matching, form, found[0])
  proof if @slots[found[0]] is some(field) { key_set(before, @slots, @matching, field, found[0]) }
  proof fields_are_in_slots(@slots, @matching, form)
  prove identical(@values_of(old key), [old value])
  @compact_if_sparse()
}

// Replaces the value of a key's nth occurrence, counting from 0, and returns the old one. If
// there's no such occurrence, it changes nothing and returns none.
pub fn Fields.replace_nth(edit self, key: K, n: Int, take value: V) -> V? {
  claim never panics
  spec fields = (old self).sequence()
  claim identical(result, (old self).values_of(key).get(n))
  claim if places_in(fields, @matching, @form_of(key)).get(n) is some(place) {
    identical(
      @sequence(),
      fields.with_item_at(place, Field { key: fields[place].key, value: old value }),
    )
  } else {
    identical(@sequence(), fields)
  }

  claim @differs_only_at(key, old self)

  proof fields_are_in_slots(@slots, @matching, @form_of(key))
  proof places_are_slots(@slots, @matching, @form_of(key))
  at = try @nth_slot(key, n)
  edit field = @slots[at] else panic(stale_index)
  replaced = replace(edit field.value, value)
  proof all_keys_stay(old @slots, @slots, @matching)
  proof other_keys_stay(old @slots, @slots, @matching, @form_of(key))
  proof if @slots[at] is some(edited) { field_replaced(old @slots, at, edited) }
  replaced
}

// Changes the value of a key's nth occurrence in place. Returns false if there isn't one.
pub fn Fields.edit_nth(edit self, key: K, n: Int, change: fn(edit V)) -> Bool {
  spec fields = (old self).sequence()
  spec values = (old self).values_of(key)
  claim result == (0 <= n < values.size)

  // A claim here can't call `change`, since a V may not be copyable. What it's given and what it
  // leaves are claimed by `change_to_any`, in proved.stet.
  claim @values_of(key).size == values.size
  claim every other in 0..values.size {
    other == n or identical(@values_of(key)[other], values[other])
  }

  claim if places_in(fields, @matching, @form_of(key)).get(n) is some(place) {
    @sequence().get(place) is some(edited)
      and identical(edited.key, fields[place].key)
      and identical(@sequence(), fields.with_item_at(place, edited))
  } else {
    identical(@sequence(), fields)
  }

  claim @differs_only_at(key, old self)

  proof fields_are_in_slots(@slots, @matching, @form_of(key))
  proof places_are_slots(@slots, @matching, @form_of(key))
  at = @nth_slot(key, n) else return false
  edit field = @slots[at] else panic(stale_index)
  change(edit field.value)
  proof all_keys_stay(old @slots, @slots, @matching)
  proof other_keys_stay(old @slots, @slots, @matching, @form_of(key))
  proof if @slots[at] is some(edited) { field_replaced(old @slots, at, edited) }
  proof fields_are_in_slots(@slots, @matching, @form_of(key))
  true
}

// Removes a key's nth occurrence and returns its value, or returns none if there isn't one. The
// key's later occurrences are then numbered one lower.
pub fn Fields.remove_nth(edit self, key: K, n: Int) -> V? {
  claim never panics
  spec fields = (old self).sequence()
  claim identical(result, (old self).values_of(key).get(n))
  claim identical(
    @sequence(),
    if places_in(fields, @matching, @form_of(key)).get(n) is some(place) {
      fields.without(place)
    } else {
      fields
    },
  )
  claim @differs_only_at(key, old self)

  proof fields_are_in_slots(@slots, @matching, @form_of(key))
  proof places_are_slots(@slots, @matching, @form_of(key))
  form = @chosen_form(key)
  edit key_slots = try @index.get(form else key)
  if not 0 <= n < key_slots.size { return none }
  field = @slots[key_slots.remove(n)].take() else panic(stale_index)
  if key_slots.is_empty() { @index.swap_remove(form else key) }
  @size -= 1
  proof slot_emptied(old @slots, @matching, @form_of(key), n)
  proof field_removed(old @slots, slots_of(old @slots, @matching, @form_of(key))[n])
  proof other_keys_stay(old @slots, @slots, @matching, @form_of(key))
  @compact_if_sparse()
  field.value
}

// Removes every occurrence of a key, and returns their values in order.
pub fn Fields.remove(edit self, key: K) -> ignorable List<V> {
  claim never panics
  claim identical(result, (old self).values_of(key))
  claim identical(@sequence(), others_in((old self).sequence(), @matching, @form_of(key)))
  claim @differs_only_at(key, old self)

  spec form = @form_of(key)
  proof fields_are_in_slots(@slots, @matching, form)
  proof if slots_of(@slots, @matching, form).size == 0 {
    key_removed(@slots, @slots, @matching, form)
  }

  var values = List<V>()
  key_slots = @index.swap_remove(@chosen_form(key) else key) else return values
  spec before = @slots
  for n, at in key_slots {
    invariant identical(values, values_in(live(before), @matching, form)[..n])
    invariant @size == @slots.count(slot => slot is not none)
    invariant @slots.size == before.size
    invariant every other in 0..before.size {
      identical(
        @slots[other],
        if holds(before[other], @matching, form) and (n == key_slots.size or other < key_slots[n]) {
          none
        } else {
          before[other]
        },
      )
    }

    field = @slots[at].take() else panic(stale_index)
    values.push(field.value)
    @size -= 1
  }

  prove slots_of(@slots, @matching, form).size == 0
  proof other_keys_stay(before, @slots, @matching, form)
  proof key_removed(before, @slots, @matching, form)
  @compact_if_sparse()
  values
}

// Removes the fields for which keep returns false, in one pass.
pub fn Fields.retain(edit self, keep: fn(Field<K, V>) -> Bool) {
  claim identical(@sequence(), (old self).sequence().filter(keep))
  claim @has_few_gaps()

  for at, slot in take @take_slots() {
    invariant identical(@sequence(), live((old @slots)[..at]).filter(keep))

    if take slot is some(field) and keep(field) { @add(field.key, field.value) }
  }
}

// A removal leaves a gap, since closing it would move every later field. The gaps are closed once
// they outnumber the fields, which spreads the cost over the removals that made them.
fn Fields.compact_if_sparse(edit self) {
  claim identical(@sequence(), (old self).sequence())
  claim @has_few_gaps()

  if @slots.size - @size <= @size { return }

  new_slots = slots_once_compacted(@slots)
  renumber(edit @index, new_slots)
  prove every form: K {
    indexed_slots(@index, form) == slots_of(without_gaps(@slots), @matching, form)
  } by {
    key_renumbered(@slots, @matching, form)
  }

  @slots.retain(slot => slot is not none)
  @slots.shrink_to_fit()
  proof gaps_closed(old @slots)
}

// The index is edited where it is. To rebuild it, or even shrink it, would hash every key, and then
// one long key would slow the removals of all the others.
fn renumber<K: Key>(edit index: Map<K, Deque<Size>>, new_slots: [Size]) {
  proved require every _, key_slots in index {
    every at in key_slots.items() { at < new_slots.size }
  }

  claim never panics
  claim every key: K { index.has(key) == (old index).has(key) }
  claim every key: K {
    indexed_slots(index, key) == indexed_slots(old index, key).map(at => new_slots[at])
  }

  for _, edit key_slots in index { key_slots = Deque.of(key_slots.map(at => new_slots[at])) }
  prove every key, key_slots in index {
    (old index).get(key) is some(before)
      and key_slots.items() == before.items().map(at => new_slots[at])
  }
}

// Returns the slot that each field will have once the gaps are closed, which is the number of
// fields before it.
fn slots_once_compacted<K, V>(slots: [Field<K, V>?]) -> List<Size> {
  claim result.size == slots.size
  claim every at in 0..slots.size { result[at] == live(slots[..at]).size }

  var new_slots = List<Size>(), fields_before: Size = 0
  for at, slot in slots {
    // Each earlier slot has its new one, and the fields among them have been counted.
    invariant new_slots.size == at and fields_before == live(slots[..at]).size

    new_slots.push(fields_before)
    if slot is not none { fields_before += 1 }
  }

  new_slots
}

pub fn Fields.is_empty(self) -> Bool {
  claim never panics
  claim result == (@sequence().size == 0) and @size == @sequence().size

  proof live_size(@slots)
  @size == 0
}

pub fn Fields.has(self, key: K) -> Bool {
  claim never panics
  claim result == (@values_of(key).size > 0)

  proof fields_are_in_slots(@slots, @matching, @form_of(key))
  @key_slots(key) is not none
}

// Returns how many times a key occurs.
pub fn Fields.count(self, key: K) -> Size {
  claim never panics
  claim result == @values_of(key).size

  proof fields_are_in_slots(@slots, @matching, @form_of(key))
  @key_slots(key)?.size else 0
}

pub fn Fields.first(self, key: K) -> read V? {
  from self
  claim never panics
  claim identical(result, @values_of(key).first())

  @nth(key, 0)
}

pub fn Fields.last(self, key: K) -> read V? {
  from self
  claim never panics
  claim identical(result, @values_of(key).last())

  proof fields_are_in_slots(@slots, @matching, @form_of(key))
  key_slots = try @key_slots(key)
  @field_at(try key_slots.last()).value
}

// Returns the value of a key's nth occurrence, counting from 0, or none if there isn't one.
pub fn Fields.nth(self, key: K, n: Int) -> read V? {
  from self
  claim never panics
  claim identical(result, @values_of(key).get(n))

  proof fields_are_in_slots(@slots, @matching, @form_of(key))
  @field_at(try @nth_slot(key, n)).value
}

// Returns all of a key's values, in order.
pub fn Fields.all(self, key: K) -> List<read V> {
  from self
  claim never panics
  claim result.size == @values_of(key).size
  claim every n in 0..result.size { identical(result[n], @values_of(key)[n]) }

  @all_under(@chosen_form(key) else key)
}

// The same for a key that's named by its standard form.
fn Fields.all_under(self, form: K) -> List<read V> {
  from self
  claim never panics
  claim result.size == @values_under(form).size
  claim every n in 0..result.size { identical(result[n], @values_under(form)[n]) }

  proof fields_are_in_slots(@slots, @matching, form)
  var values = List<read V>()
  key_slots = @index.get(form) else return values
  for at in key_slots { values.push(@field_at(at).value) }
  values
}

// Returns all of a key's fields, in order, each with the spelling that it was added with.
pub fn Fields.occurrences(self, key: K) -> List<read Field<K, V>> {
  from self
  claim never panics
  claim result.size == @fields_of(key).size
  claim every n in 0..result.size { identical(result[n], @fields_of(key)[n]) }

  proof fields_are_in_slots(@slots, @matching, @form_of(key))
  var fields = List<read Field<K, V>>()
  key_slots = @key_slots(key) else return fields
  for at in key_slots { fields.push(@field_at(at)) }
  fields
}

// Returns each key once, in the order of their first occurrences and spelled as those are.
pub fn Fields.keys(self) -> List<K> {
  claim never panics
  claim identical(result, @key_order())
  claim every key: K { result.has(key) == (@fields_of(key).first()?.key == key) }
  claim every key: K {
    @forms_of(result).has(@form_of(key)) == (@values_of(key).size > 0)
  }

  claim every j in 0..result.size {
    every i in 0..j { not @matches(result[i], result[j]) }
  }

  var keys = List<K>()
  for at, slot in @slots {
    invariant identical(keys, keys_in(live(@slots[..at]), @matching))
    invariant every form: K {
      @forms_of(keys).has(form)
        == (slots_of(@slots, @matching, form).size > 0
          and slots_of(@slots, @matching, form)[0] < at)
    }

    invariant every key: K {
      keys.has(key)
        == (slots_of(@slots, @matching, @form_of(key)).first() is some(first)
          and first < at
          and @slots[first]?.key == key)
    }

    invariant every j in 0..keys.size {
      every i in 0..j { not @matches(keys[i], keys[j]) }
    }

    if slot is some(field) and @nth_slot(field.key, 0) == at { keys.push(field.key) }
  }

  prove every key: K {
    slots_of(@slots, @matching, @form_of(key)).size == @values_of(key).size
  } by {
    fields_are_in_slots(@slots, @matching, @form_of(key))
  }

  prove every key: K { keys.has(key) == (@fields_of(key).first()?.key == key) } by {
    fields_are_in_slots(@slots, @matching, @form_of(key))
  }

  keys
}

// Returns a copy of the fields, in order. To read them without copying, loop over `iter`.
pub fn Fields.list<K, V: Owned + Copy>(self) -> List<Field<K, V>> {
  claim never panics
  claim identical(result, @sequence())

  @slots.filter_map(slot => slot)
}

// Goes through the fields in order, as in `for field in fields.iter()`.
pub fn Fields.iter(self) -> Iter<K, V> {
  claim identical(result.remaining(), @sequence())

  Iter { rest: @slots }
}

pub type Iter<K, V> { rest: [Field<K, V>?] }

pub Iter<K, V> is Iterator {
  fn next(edit self) -> read Field<K, V>? {
    claim if result is some(field) {
      identical((old self).remaining(), [field] + @remaining())
    } else {
      (old self).remaining().size == 0 and @remaining().size == 0
    }

    claim never panics
    claim terminates

    while not @rest.is_empty() {
      invariant identical(@remaining(), (old self).remaining())

      slots = @rest
      @rest = slots[1..]
      if slots[0] is some(field) { return field }
    }

    none
  }
}

// Returns the slots of a key's occurrences, or none if it has none.
fn Fields.key_slots(self, key: K) -> read Deque<Size>? {
  from self

  @index.get(@chosen_form(key) else key)
}

// Returns the slot of a key's nth occurrence.
fn Fields.nth_slot(self, key: K, n: Int) -> Size? {
  claim result == slots_of(@slots, @matching, @form_of(key)).get(n)

  try (try @key_slots(key)).get(n)
}

// This is inline so that its guards are proved where the slot is known to come from the index.
// Otherwise a user's program that says `must not panic` couldn't collapse.
inline fn Fields.field_at(self, at: Size) -> read Field<K, V> { @slots[at] else panic(stale_index) }
