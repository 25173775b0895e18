#!/bin/sh
# Uses the package from a separate program. An installed package gets stricter rules than demo/ and
# tests/ do, so code that compiles here may not compile there.
set -eu

package=$PWD
scratch=$(mktemp -d)
trap 'rm -rf "$scratch"' EXIT
cd "$scratch"
stet new user tool empty
cd user
stet add "$package" local/slots

readme_example() {
  awk -v wanted="$1" '/^```/ { inside = ($0 == "```stet" && ++seen == wanted); next } inside' \
    "$package/README.md"
}

# Runs, proves and releases src/main.stet. Both builds have to print the given lines.
ships_and_prints() {
  printf '%s\n' "$1" > ../expected
  stet run src/main.stet > ../printed
  diff ../expected ../printed
  stet prove
  stet release
  out/main > ../printed
  diff ../expected ../printed
}

# The page shows what its first example prints.
shown=$(awk '/^```/ { inside = ($0 == "```text"); next } inside' "$package/README.md")
[ -n "$shown" ]
readme_example 1 > src/main.stet
ships_and_prints "$shown"

readme_example 2 > src/main.stet
ships_and_prints '["ALEXANDR", "5550101"]
["Alexandria Ng", "555-0199"]'

readme_example 3 > src/main.stet
ships_and_prints '["M", "101", "H", "102"]
["cell", "mobile"]'

sed 's|^import slots|import local/slots|' "$package/demo/main.stet" > src/main.stet
ships_and_prints 'send {"phone1":"555-0102","phone2":"555-0101","phone3":"555-0104"}
overflow ["cabin"]
moved home from slot 2 to slot 1
cleared mobile from slot 1
changed the number of fax from "555-0104" to "555-0199"
send {"phone1":"555-0101","phone2":"555-0103","phone3":"555-0199"}
overflow []'

# The first example, with a claim of its own on its helper.
readme_example 1 | awk '{ print } /^fn phone/ { print "  claim result.id == id\n" }' > src/main.stet
grep -q 'claim result.id' src/main.stet
ships_and_prints "$shown"

# The first example, cut off before it merges.
readme_example 1 | awk '/The partner clears/ { print "}"; exit } !/^import uuid/' > src/main.stet
ships_and_prints "$(printf '%s\n' "$shown" | head -n 2)"

# A caller can print whatever the package reports or fails with.
{
  echo 'import local/slots'
  echo 'fn main() {'
  for type in Change Conflict Conflicted DuplicateId Field LayoutError; do
    echo "  for value in List<slots.$type>() { Console.print(\"{value}\") }"
  done
  echo '}'
} > src/main.stet
stet check
