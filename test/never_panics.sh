#!/bin/sh
# Adds the package to a program that says `must not panic`. That program's proof goes through the
# package's own, and can fail where proving the package alone passes.
set -eu

package=$(pwd)
folder=$(mktemp -d)
trap 'rm -rf "$folder"' EXIT
stet new "$folder/user" tool empty
cd "$folder/user"
stet add "$package" local/ordered_fields
rm -f src/*.tests

cat > src/main.stet <<'END'
must not panic

import local/ordered_fields { Fields, Rules, header_form, joined_by }

const rules = Rules<Text, Text>.of_pairs([("host", :single), ("accept", joined_by(", "))])

fn main() {
  var headers = Fields<Text, Text>.matched_by(header_form)
  for name in ["Host", "Accept", "HOST", "accept"] { headers.add(name, "a") }
  headers.put("host", "b", rules) catch e { Console.print("{e}") }
  _ = headers.collapse(rules) catch e { Console.print("{e}") }
  headers.set("host", "c")
  headers.collapse_in_place(rules)
}
END

stet prove --thorough
