# Reviews

## 2027-01-06, at 3532e9d
No bug found.

### What I tried
All from a separate program that adds the package with `stet add`.

- 3 million random edits beside a plain list, half of them under random forms, comparing the reads
  after each. They used types that the proofs don't: optional keys and values, empty records, byte
  lists, tuples, variants, floats as values, and collections inside a collection.
- README's example, the demo, collections built as constants, ranged and decimal types, a value from
  a collection passed back into it, and the smallest and largest occurrence numbers.
- A form that changes its own result, before and after collapsing in place.
- Names with newlines and escape codes. The log escapes them, and no failure shows a value.
- A `retain` whose test fails, or panics inside `tasks.isolated`. Neither compiles, so neither can
  leave a collection half filtered.
- Times: 200,000 new keys added and removed beside an 8 MB key, edits after a million keys were
  removed, 2 million joins, a sliding window, 500,000 offending keys, and a million Int keys that
  share their low bits. None took a second.
- A slip planted in a copy, where `remove` took the form of a form. The prover refused it.

### For the owner to decide
README.md or NOTES.md gives each of these, so none counts as a bug, but each could hurt a user.

1. **Collapsing in place keeps the first spelling,** where the ticket says "that entry's key". Among
   headers, Host: a, HOST: b with "host" replaceable leaves Host: b, and the map has host: b. This is
   the open question in NOTES.md. I'd keep it, since a field is meant to keep its spelling.
2. **A repeat can pass a single rule under a name that doesn't match.** Made by `Fields.of`, Host: a,
   HOST: b collapses to both entries although "host" is single. With `header_form`, "Host" and "Host"
   with a space after it are two keys too. So a proxy has to choose the form and check names itself.
3. **Two rules for one key act differently by their spelling.** "host" single and then "host"
   replaceable silently takes the last Host. "Cookie" and "cookie", both joined by ";", refuse a
   second cookie with "cookie occurs 2 times, but is single", though no rule says single.
4. **The two slow loops are within a sender's reach.** On 200,000 fields, removing every other
   occurrence of one key by `remove_nth` took 4 to 7 s. Emptying the collection by calling `iter`
   afresh for each field took 12 to 14 s.
5. **With a form, each `put` of a repeat passes over every rule.** 20,000 of them under 10,000 rules
   took 2.4 s, against 1 ms with exact keys. Under 100 rules they took 39 ms.

## 2027-01-06, at ef47364
No bug found. This looked where the review above didn't, and that review's five points still stand.

### What I tried
All from separate programs that add the package with `stet add`.

- 2 million edits beside a plain list, in waves that grow to thousands of fields and then shrink,
  on four cores with one constant set of rules. A shorter run passed from Python too.
- Values with a `cleanup`, through 20,000 random edits. Each was cleaned up exactly once, as it left
  the collection or was refused.
- `Frozen` values that several fields and copies share. A join changed none of the others, even in a
  collapse in place that failed.
- A separator that's changed after `joined_by`, a form that looks up aliases in another collection,
  a join that collapses nested collections 1,000 deep, and values that are 64 KB arrays.
- Names that are empty, a NUL, the Kelvin sign or a dotted İ, under `header_form` and `unicode.lower`.
- Using a value from `first` after its key is removed, which doesn't compile.
- README's example under `must not panic`. It's proved and released, and prints what README says.
- Memory, which stayed at 14 MB over 5 million requests that were each refused and then collapsed.
- Times: removals that keep moving a 1 MB key in the index, a 1 MB first spelling, reading and moving
  8 MB values, adding and removing at sizes near powers of two, and 200,000 similar keys in each of
  11 shapes. The slowest took 1.4 s.

I didn't try a JavaScript or Wasm build.

### For the owner to decide
Each of these follows from README.md, so none counts as a bug, but each could hurt a user.

1. **A collapsed map doesn't match spellings, though its collection does.** Among headers, with the
   field Host: h and a rule for "Host", `first("Host")` gives h, but the map's `get("Host")` gives
   none. So a check for a header can silently miss it. `map[key]` panics for that key from `keys()`.
2. **`put` and `add` can collapse to different values.** Take n: 0, n: 8, and a join that averages.
   After `add` of 16 it collapses to 10, and after `put` of 16 to 6, since `put` joins on to the last
   occurrence. This takes a join whose grouping matters, so `joined_by` is safe.
3. **Joins run even in a collapse that has to be refused.** Take host: 1, host: 2, n: 200, n: 200 as
   u8 values, with "host" single and "n" added up. The join overflows and panics, so the caller never
   gets `Repeats`.
4. **A copy pays for keys that were removed.** With one field left of a million keys, 2,000 copies,
   each given one more field, took 1.8 s. README says that the room is kept, but not that it slows a copy.
