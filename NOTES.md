# Notes

## Open questions about the spec
None.

## Rules that must always hold
Two keys match exactly when their standard forms are equal, and matching keys count as one key in
all of these. In a collection that was made without a choice of form, a key only matches itself.

1. Every field that I add is kept, in the order I added it, until I remove or replace it.
2. Looking up a key gives me that key's values, all of them and in order, whatever edits came before.
3. Editing one key never disturbs the other fields or their relative order.
4. Setting a key replaces its first occurrence in place and removes the rest.
5. Collapsing never joins the values of a key that I didn't declare joinable.
6. Collapsing never loses a value unless I declared its key replaceable. It gives me a map with every
   key, or else names every offending repeat.
7. A field that's refused changes nothing.
8. A call on one key isn't slowed, over many calls, by how many or how long the other fields are, or
   by how many spellings the key has.
9. Whichever matching spelling a field or a call uses, I find the same values for that key, the same
   fields are refused, and collapsing gives the same result.
10. A field keeps its spelling for as long as it's in the collection.
11. My choice of form lasts through every edit, and a copy has it too. The form of a form is never
    used.
12. After I collapse in place, no key repeats, and collapsing to a map gives me the map that I would
    have got before.
13. If collapsing in place fails, my collection is as it was.
14. A collapse that's refused runs none of my joins, whether it's to a map or in place.
15. A failure calls a key single exactly when one of the rules that cover it says single.

## Other rules
- A rule covers every key that matches the one it was declared for. If two or more rules match a key,
  it may not repeat, even if they agree. But a second rule for the very same key, written
  identically, replaces the first.
- Collapsing in place leaves one field for each entry of the collapsed map, with its value and in its
  order, or fails with the same repeats. Each field is spelled as its key's first occurrence was. The
  rules aren't remembered, so keys can repeat again.
- A collapsed map, a refusal and an offending repeat name a key by its standard form. The list of
  keys spells each as its first remaining occurrence does.
- Equality compares the fields as they're spelled, and ignores the choice of form.
- A repeat offends even if its values are equal.
- An empty value is joined like any other, so "a", "" and "c" give "a,,c".
- A failure's message names keys and never values, which may be secrets.
