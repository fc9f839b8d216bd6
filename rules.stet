// What each key does about its repeats.

part of ordered_fields

pub type Rule<V> =
  // The key may occur only once, and a repeat is refused.
  | single
  // A later value replaces an earlier one, in the earlier one's place.
  | replaceable
  // The function joins a later value on to an earlier one. For text, see `joined_by`.
  | joinable(fn(edit V, V))

// Rules are kept apart from the fields, so that one set of them serves every message. A key that
// has no rule may repeat, and its values are never joined or dropped. A rule covers every key that
// matches its own, and a key that two rules cover may not repeat, whatever they say.
pub type Rules<K: Key, V> = Map<K, Rule<V>>

// Returns the rule that joins texts with a separator between them, such as ", ".
pub fn joined_by(separator: Str) -> Rule<Text> {
  claim result is :joinable(_)

  :joinable(append_text(_, _, separator))
}

// Joining by that rule gives every text in order, with the separator between each and the next.
pub proof fn joined_by_keeps_every_text(values: [Text], separator: Str) {
  require fits_in_text(values.join(separator))
  claim if joined_by(separator) is :joinable(join) and all_joined(values, join) is some(joined) {
    joined == values.join(separator)
  }

  if values.size > 1 {
    joined_by_keeps_every_text(values[..values.size - 1], separator)
  }
}

fn append_text(edit joined: Text, later: Text, separator: Str) {
  claim joined == old joined + separator + later

  joined.add(separator)
  joined.add(later)
}

// `put` was given a key that's already there, and may not repeat. This has its standard form.
pub data Duplicate<K> {
  key: K,
  // More than one rule covers the key, and none of them says single. Otherwise the key is single.
  is_ambiguous: Bool = false,
}

pub Duplicate<K: Shown> is Shown {
  fn text(self) -> Text {
    if @is_ambiguous {
      "{@key} has more than one rule, so may occur only once"
    } else {
      "{@key} may occur only once"
    }
  }
}

// Adds a field under its key's rule. If the key is already there, a replaceable one is `set`, a
// joinable one has the value joined on to its last occurrence, and one that's single or has more
// than one rule is refused.
pub fn Fields.put(edit self, take key: K, take value: V, rules: Rules<K, V>) fails Duplicate<K> {
  spec fields = (old self).sequence()
  spec field = Field { key: old key, value: old value }
  spec places = places_in(fields, old @matching, (old self).form_of(old key))
  spec values = (old self).values_of(old key)
  spec rule = (old self).rule_for(old key, rules)
  claim fails == (values.size > 0 and rule is some(:single))
  claim if fails { identical(self, old self) }
  claim if fails Duplicate { key: refused, is_ambiguous } {
    refused == @form_of(old key)
      and is_ambiguous == @is_ambiguous(old key, rules)
      and is_ambiguous != @is_declared_single(old key, rules)
  }

  claim if values.size == 0 or rule is none { identical(@sequence(), fields + [field]) }

  claim if rule is some(:replaceable) { identical(@values_of(old key), [old value]) }
  claim if rule is some(:replaceable) and places.first() is some(place) {
    identical(
      @sequence(),
      fields[..place]
        + [Field { key: fields[place].key, value: old value }]
        + others_in(fields[place + 1..], @matching, @form_of(old key)),
    )
  }

  // Joining changes nothing but the value of the key's last occurrence.
  claim if rule is some(:joinable(_)) and places.last() is some(place) {
    @sequence().get(place) is some(joined)
      and identical(joined.key, fields[place].key)
      and identical(@sequence(), fields.with_item_at(place, joined))
  }

  claim if rule is some(:joinable(_)) and values.size > 0 {
    @values_of(old key).size == values.size
      and every n in 0..values.size - 1 { identical(@values_of(old key)[n], values[n]) }
  }

  claim @differs_only_at(old key, old self)

  proof fields_are_in_slots(@slots, @matching, @form_of(key))
  proof places_are_slots(@slots, @matching, @form_of(key))
  count = @count(key)
  if count == 0 { return @add(key, value) }

  match @ruling_for(key, rules) {
    :undeclared => @add(key, value)
    :declared(:single) => fail Duplicate { key: @chosen_form(key) else key }
    :ambiguous => fail Duplicate { key: @chosen_form(key) else key, is_ambiguous: true }
    :declared(:replaceable) => @set(key, value)
    :declared(:joinable(join)) =>
      _ = @edit_nth(key, count - 1, (edit last) => join(edit last, value))
  }
}
