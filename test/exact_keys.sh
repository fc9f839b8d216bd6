#!/bin/sh
# Adds the package to a program that never chooses a form. With no steps of its own, it can still
# prove that its keys match exactly, and that a lookup neither allocates nor panics.
set -eu

package=$(pwd)
folder=$(mktemp -d)
trap 'rm -rf "$folder"' EXIT
stet new "$folder/user" tool empty
cd "$folder/user"
stet add "$package" local/ordered_fields
rm -f src/*.tests

cat > src/main.stet <<'END'
import local/ordered_fields { Fields }

type Counts = Fields<Text, Int>

fn occurs_once(counts: Counts, key: Text) -> Bool {
  claim never allocates
  claim never panics

  counts.has(key) and counts.count(key) == 1 and counts.first(key) == counts.last(key)
}

fn add_host(edit counts: Counts, count: Int) {
  claim counts.values_of("HOST") == (old counts).values_of("HOST")

  counts.add("host", count)
}

fn main() {
  var counts = Counts.of([("HOST", 1)])
  add_host(edit counts, 2)
  if not occurs_once(counts, "HOST") { panic("the keys didn't match exactly") }
}
END

stet prove --thorough
stet run
