# Notes

## Open questions about the spec
None.

## Rules that must always hold
Two keys match exactly when their standard forms are equal, and matching keys count as one key in
all of these. In a collection that was made without a choice of form, a key only matches itself.

1. Every field that I add is kept, in the order I added it and spelled as I spelled it, until I
   remove or replace it. Replacing its value doesn't respell it.
2. Looking up a key gives me all of its values in order, whatever edits came before. Whichever
   matching spelling a field or a call uses, I find the same values, the same fields are refused, and
   collapsing gives the same result.
3. Editing one key never disturbs the other fields or their relative order.
4. Setting a key replaces its first occurrence in place and removes the rest.
5. Collapsing never joins the values of a key that I didn't declare joinable, and never loses a value
   unless I declared its key replaceable. It gives me a map with every key, or else names every
   offending repeat.
6. After I collapse in place, no key repeats, and collapsing to a map gives me the map that I would
   have got before.
7. A field or a collapse that's refused changes nothing and runs none of my joins, whether the
   collapse is to a map or in place.
8. A failure calls a key single exactly when one of the rules that cover it says single.
9. My choice of form lasts through every edit, and a copy has it too. The form of a form is never
   used.
10. A call on one key isn't slowed, over many calls, by how many or how long the other fields are, or
    by how many spellings the key has.

## Other rules
- A repeat offends even if its values are equal.
- An empty value is joined like any other, so "a", "" and "c" give "a,,c".
- A failure's message names keys and never values, which may be secrets.
