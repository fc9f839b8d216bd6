# Notes

## Open questions about the spec
- **What does collapsing do with a repeated key that has no rule?** A map has room for one value,
  joining is forbidden and dropping a value would be a silent loss. So it's reported as an offending
  repeat, with a reason that tells it from a repeat of a single key.
- **When do the rules apply?** The spec wants every field kept, and also duplicates replaced, joined
  or refused. So `add` never looks at the rules, and they apply only when the caller passes them, to
  `put` for one field or to `collapse` for all.
- **Which value wins when a key's rule is to replace?** The latest, in the place of the first, as
  with setting a key.
- **Do keys ignore case, as header names do?** No, since the names in a form don't. Keys are compared
  with `==`, so a caller who reads headers has to lower their case first. One who forgets lets
  "HOST" past a rule that "host" is single, and one who remembers loses the sender's spelling. The
  alternative is to let a collection be given a function that normalizes its keys.
- **Should a key be allowed to repeat without stopping a collapse?** Set-Cookie has to repeat and
  can't be joined, so today it has to be removed first. The alternative is a rule that leaves a key
  out of the map.
- **Does every removal have to be fast?** The spec only asks for fast lookup. Removing every other one
  of a key's 200,000 occurrences with `remove_nth` takes about 2 s, and emptying 200,000 fields by
  taking the first that `iter` gives takes about 7 s. Both are quadratic. A linked list would cure
  the second and a tree for each key the first, at some cost to every other call.
- **Do values that can't be copied need full support?** They can't be collapsed or listed, and one
  that `put` refuses is dropped. The alternative is a collapse that uses up the collection, and a
  refusal that hands the value back.

## Rules that must always hold
1. Every field that I add is kept, in the order I added it, until I remove or replace it.
2. Looking up a key gives me that key's values, all of them and in order, whatever edits came before.
3. Editing one key never disturbs the other fields or their relative order.
4. Setting a key replaces its first occurrence in place and removes the rest.
5. Collapsing never joins the values of a key that I didn't declare joinable.
6. Collapsing never loses a value unless I declared its key replaceable. It gives me a map with every
   key, or else names every offending repeat.
7. A field that's refused changes nothing.
8. A call on one key isn't slowed, over many calls, by how many or how long the other fields are.

## Other rules
- A repeat offends even if its values are equal.
- An empty value is joined like any other, so "a", "" and "c" give "a,,c".
- A failure's message names keys and never values, which may be secrets.
