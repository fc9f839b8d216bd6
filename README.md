# ordered_fields
This package holds a sequence of keyed fields in which keys may repeat, such as a message's headers
or a submitted form. It keeps every field in order, and finds a key's occurrences without a search.
When you want one value for each key, it *collapses* the fields to an ordinary map by the rules that
you declare, or tells you which repeats stand in the way.

## Getting started
Add the package to a program with `stet add PATH/TO/THIS/FOLDER local/ordered_fields`. Then declare
what each key does about its repeats, add the fields as they arrive, and collapse them. The comments
here show what this program prints.

```stet
import local/ordered_fields { Fields, Rules, header_form, joined_by }

const rules = Rules<Text, Text>.of_pairs([("host", :single), ("accept", joined_by(", "))])

fn main() {
  var headers = Fields<Text, Text>.matched_by(header_form)
  for (name, value) in [("Host", "a"), ("Accept", "text/html"), ("HOST", "b"), ("accept", "*/*")] {
    headers.add(name, value)
  }

  Console.print("{headers.all("host")}")  // ["a", "b"]
  Console.print("{headers.keys()}")  // ["Host", "Accept"]
  _ = headers.collapse(rules) catch e { Console.print("{e}") }  // host occurs 2 times, but is single

  headers.set("host", "c")
  for name, value in headers.collapse(rules) { Console.print("{name}: {value}") }
  // host: c
  // accept: text/html, */*

  headers.collapse_in_place(rules)
  headers.add("Via", "proxy")
  for field in headers.iter() { Console.print("{field.key}: {field.value}") }
  // Host: c
  // Accept: text/html, */*
  // Via: proxy
}
```

`matched_by(header_form)` makes "Host" and "HOST" one key, whose *standard form* is "host". For keys
that have to be equal to match, use `Fields.new()`. demo/main.stet is a longer program.

## Calls
A key's occurrences are numbered from 0. In the costs, n is the number of fields and k the number
with that key. In a collection from `matched_by`, r is the number of rules, and otherwise it's 0.

| Call | What it does | Cost |
|-|-|-|
| `Fields.new()`, `Fields.of(pairs)` | Makes a collection whose keys match exactly. | 1, n |
| `Fields.matched_by(form)`, `Fields.matched_by(form, pairs)` | Makes one whose keys match by their standard forms. | 1, n |
| `size`, `is_empty()`, `has(key)`, `count(key)` | Counts fields. | 1 |
| `first(key)`, `last(key)`, `nth(key, i)` | Reads one value, or returns none. | 1 |
| `all(key)` | Reads a key's values, in order. | k |
| `occurrences(key)` | Reads a key's fields, in order, with their spellings. | k |
| `iter()`, `list()` | Reads or copies the fields, in order. | n |
| `keys()` | Lists each key once, in the order of their first occurrences. | n |
| `add(key, value)` | Adds a field at the end. | 1 |
| `set(key, value)` | Replaces the first occurrence's value in place and removes the rest, or adds an absent key. | k |
| `replace_nth(key, i, value)`, `edit_nth(key, i, change)` | Changes one occurrence's value in place, if it's there. | 1 |
| `remove_nth(key, i)` | Removes one occurrence, and returns its value. | 1 at either end, up to k between |
| `remove(key)` | Removes every occurrence, and returns their values. | k |
| `retain(keep)` | Removes the fields that fail a test. | n |
| `put(key, value, rules)` | Adds a field under its key's rule. | 1 + r, or k + r to replace |
| `collapse(rules)` | Returns a Map in the order of `keys()`, or fails with every offending repeat. | n + r |
| `collapse_in_place(rules)` | Leaves each key with one field, with that Map's value and in its order. Or it fails as `collapse` does, and changes nothing. | n + r |
| `==` | Says whether two have the same fields in the same order. | n |

Keys can be of any type that a Map's can, if it can be copied and holds no borrow. Values can be of
any type that holds no borrow and may be dropped. But `list`, `collapse` and `collapse_in_place` make
copies, so they don't compile for values that can't be copied, such as a `unique type`. Read those
with `iter`, or take them out with `remove`. `==` needs values that can be compared. A value that
`put` refuses, or that `replace_nth` has no place for, is dropped.

### Costs
An edit's cost is amortized. A call that names a key also takes the time to find its standard form
and hash it, and a call that costs n or r may do that for every key. In a collection from
`matched_by`, a collapse builds one table of the rules.

test/large.stet times the main calls on a million fields, and on a million spellings of one key. Each
took under half a second in all, except that collapsing a million different keys in place took one.

- To remove many fields, use `retain`. A loop of `remove_nth` in the middle of one key's occurrences
  takes quadratic time.
- `iter` steps over the gaps that removals leave, so even its first field can cost n. Don't call it
  afresh for each field, as a queue would.
- Like a Map, a collection keeps room for the most keys that it has had. That room also slows a copy,
  however few fields are left. `retain` frees it.

## Rules
`Rules` is a Map from keys to rules, which only `put`, `collapse` and `collapse_in_place` look at. A
collection doesn't remember them, so its keys can repeat again after it's collapsed in place. A rule
only matters when its key repeats.

| Rule | `put` of a key that's there | `collapse` of a repeated key |
|-|-|-|
| `:single` | Fails with `Duplicate`. | Fails with `Repeats`. |
| `:replaceable` | Does what `set` does. | Takes the last value. |
| `joined_by(separator)` for text, or `:joinable(f)` | Joins the value on to the last occurrence. | Joins the values from first to last. |
| No rule | Adds the field. | Fails with `Repeats`. |

Some keys have to repeat and can't be joined, such as Set-Cookie. Take their values out with `remove`
before you collapse.

Where a join's grouping matters, `put` can lead to a different collapsed value than `add`, since it
joins on to the last occurrence. With n: 0, n: 8 and a join that averages, adding 16 collapses to 10,
but putting it collapses to 6. Grouping doesn't matter to `joined_by`.

A collapse looks for offending repeats first, so one that fails runs none of your joins. In any other,
a join that panics, as a sum does if it overflows, stops the program.

### Several rules for one key
A rule covers every key that matches its own, so one for "Host" covers "HOST" among headers. A key
that two or more rules cover may not repeat, even if they agree, so `put` and `collapse` refuse it as
they would a single key. It's called single if any of those rules says so, and otherwise *ambiguous*.
But a second rule for the very same spelling replaces the first, as in any Map.

### Failures
`Repeats.repeats` gives each offending key, its count and the reason. `Duplicate` gives the refused
key, which is single unless the failure says `is_ambiguous`.

| Reason | An offending repeat reads | A refused field reads |
|-|-|-|
| `is_single` | host occurs 2 times, but is single | host may occur only once |
| `is_ambiguous` | cookie occurs 2 times, but has more than one rule | cookie has more than one rule, so may occur only once |
| Neither | via occurs 2 times, but has no rule | It isn't refused. |

A failure's message has keys that came from the sender. `Log.line` escapes them, and `Console.print`
doesn't.

## Matching keys
A collection from `Fields.new` or `Fields.of` matches keys exactly, so there a rule for "host" does
nothing about "HOST". `Fields.matched_by` takes a named function that turns a key into its standard
form, and two keys then match when their forms are equal. `header_form` lowers A to Z and changes
nothing else. Your own function can be for any type of key.

- Every call that names a key takes any matching spelling, and matching keys count as one key.
- The choice of form lasts through every edit, and a copy has it too. `==` ignores it.
- A field keeps the spelling that it was added with. `iter`, `list`, `occurrences` and `retain` show
  it, and `==` compares it. `keys()` and `collapse_in_place` spell each key as its first remaining
  occurrence does.
- A collapsed map, `Duplicate` and `Repeats` name a key by its standard form.
- A collapsed map matches exactly. Among headers, its `get("Host")` gives none even if "Host" was
  sent. Write `get("host")` or `get(header_form(name))`.
- Names aren't checked or trimmed, so "Host" with a space after it isn't "Host", and a rule for one
  doesn't cover the other. Refuse a malformed name before you add it.
- The form of a form is never used. If your function would change its own result, then a key from a
  collapsed map or a failure won't find its fields in the collection.

## What's proved
The compiler proves each of these, within the limits that follow them. proved.stet has a section for
each group, which leads to its claims.

**Matching**
- With `matched_by`, two keys match when your function gives both the same standard form. With `new`
  and `of`, they have to be equal. No edit changes that.
- Any two matching spellings find the same values.
- A key is held to the rules that cover it, and no others, as "Several rules for one key" says.
- If you declare a key single, `put` and `collapse` refuse a repeat of it in any matching spelling.
- A failure marks a key as single or as ambiguous exactly when it is.

**Reading**
- `first`, `last`, `nth`, `all`, `occurrences`, `has`, `count`, `size`, `is_empty` and `list` give
  what a search of the sequence would.
- `iter` gives every field once, in order, and then ends.
- `keys()` gives each key once, in the order of their first occurrences and spelled as those are.
- `==` is true exactly when both have the same fields, spelled alike and in the same order.

**Editing**
- `of`, `matched_by`, `add`, `replace_nth`, `remove_nth`, `remove` and `retain` make or change the
  sequence exactly as the table of calls says.
- A field is added as the caller spelled it, and no edit changes its spelling.
- Setting a key replaces its first occurrence in place and removes the rest.
- `edit_nth` calls its closure once with that occurrence's value, keeps what the closure leaves, and
  changes nothing else.
- Editing one key, with `put` too, leaves all other fields as they were, in the same relative order.
  So every other key has the values that it had.
- A removed field leaves a gap in memory, but the gaps never outnumber the fields.

**Putting**
- `put` refuses a field exactly when its key is already there, and is single or ambiguous. It then
  names that key's standard form, changes nothing and runs no join.
- Otherwise `put` does what the table of rules says. A replaced value takes the key's first place. A
  joined one goes on to the last occurrence, which stays in its place, as the earlier ones do.

**Collapsing**
- It fails exactly when a repeated key is single, is ambiguous or has no rule. It then lists the
  standard forms of those keys and no others, each once and in the order of `keys()`, with its count
  and its reason.
- If it fails, it has run no join.
- Otherwise the map has every key's standard form and no others, in the order of `keys()`.
- It never joins the values of a key that wasn't declared joinable. A replaceable key gets its last
  value, untouched.
- A key that occurs once keeps its value, whatever its rule.
- A joinable key gets all of its values, joined from first to last by its own rule.
- With `joined_by`, that's every text in order, with the separator between each and the next.

**Collapsing in place**
- It fails exactly when `collapse` would, with the same repeats in the same order, and then changes
  nothing and runs no join.
- Otherwise no key repeats. The fields are the keys that `keys()` gave, in that order and spelled
  that way, each with the value that the map would have had.
- Collapsing to a map afterward, under any rules, gives the map that you'd have got before, in the
  same order.

Nothing in the table of calls panics, unless a closure, a join or a form of yours does, or memory runs
out.

### Where the proofs stop
- The code is generic, and the proofs are checked with Text or Int keys and values. To rely on one
  for your own types, put a claim on your function that calls the package.
- The proofs don't see your own closures, joins or forms. They use the stand-ins in proved.stet, which
  work on Ints and can give any answer.
- A join of your own is proved to be given every value. Whether it keeps them is up to it.
- `retain` is proved for a test that only looks at the field.
- `header_form` is proved to be Stet's `lower_ascii`.

### What's only tested
- The wording of failures is only tested, and so are `retain` with a closure that has state and values
  that can't be copied.
- It's only tested that each call returns. The claims say what's true once it has.
- The costs are only tested, apart from the limit on gaps. test/costs.stet checks that a call on one
  key isn't slowed by the other fields, however many or long they are, with a form or without.

tests/model.tests also runs generated edits, under generated forms, on both the package and a plain
list, and compares every read and collapse after each one. tests/matching.tests respells generated
headers, and checks that no value, refusal or collapse changes.

### If you write claims of your own
- Once your program calls `matched_by`, the prover assumes that any collection with that type of key
  may have a form. So say in your claim that the collection `is_exact()`, or use `matches(a, b)` to
  compare keys.
- `rule_for` gives `:single` for an ambiguous key too, since its repeats are refused in the same way.
  To tell the two apart, use `is_declared_single` or `is_ambiguous`.
- To prove a program that's inside this package's folder, have it call `matched_by`, and prove the
  whole project at once. A program that adds the package with `stet add` doesn't need to.
