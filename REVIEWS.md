# Reviews

## 2027-01-06, at 3532e9d
No bug found.

### What I tried
All from a separate program that adds the package with `stet add`.

- 3 million random edits beside a plain list, half of them under random forms, comparing the reads
  after each. They used types that the proofs don't: optional keys and values, empty records, byte
  lists, tuples, variants, floats as values, and collections inside a collection.
- README's example, the demo, collections built as constants, ranged and decimal types, a value from
  a collection passed back into it, and the smallest and largest occurrence numbers.
- A form that changes its own result, before and after collapsing in place.
- Names with newlines and escape codes. The log escapes them, and no failure shows a value.
- A `retain` whose test fails, or panics inside `tasks.isolated`. Neither compiles, so neither can
  leave a collection half filtered.
- Times: 200,000 new keys added and removed beside an 8 MB key, edits after a million keys were
  removed, 2 million joins, a sliding window, 500,000 offending keys, and a million Int keys that
  share their low bits. None took a second.
- A slip planted in a copy, where `remove` took the form of a form. The prover refused it.

### For the owner to decide
README.md or NOTES.md gives each of these, so none counts as a bug, but each could hurt a user.

1. **Collapsing in place keeps the first spelling,** where the ticket says "that entry's key". Among
   headers, Host: a, HOST: b with "host" replaceable leaves Host: b, and the map has host: b. This is
   the open question in NOTES.md. I'd keep it, since a field is meant to keep its spelling.
2. **A repeat can pass a single rule under a name that doesn't match.** Made by `Fields.of`, Host: a,
   HOST: b collapses to both entries although "host" is single. With `header_form`, "Host" and "Host"
   with a space after it are two keys too. So a proxy has to choose the form and check names itself.
3. **Two rules for one key act differently by their spelling.** "host" single and then "host"
   replaceable silently takes the last Host. "Cookie" and "cookie", both joined by ";", refuse a
   second cookie with "cookie occurs 2 times, but is single", though no rule says single.
4. **The two slow loops are within a sender's reach.** On 200,000 fields, removing every other
   occurrence of one key by `remove_nth` took 4 to 7 s. Emptying the collection by calling `iter`
   afresh for each field took 12 to 14 s.
5. **With a form, each `put` of a repeat passes over every rule.** 20,000 of them under 10,000 rules
   took 2.4 s, against 1 ms with exact keys. Under 100 rules they took 39 ms.
