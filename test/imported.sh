#!/bin/sh
# Uses the package from a separate program. An installed package gets stricter rules than demo/ and
# tests/ do, so code that compiles here may not compile there.
set -eu

package=$PWD
scratch=$(mktemp -d)
trap 'rm -rf "$scratch"' EXIT
cd "$scratch"
stet new user tool empty
cd user
stet add "$package" local/slots

sed 's|^import slots|import local/slots|' "$package/demo/main.stet" > src/main.stet
stet run src/main.stet

run_readme_example() {
  awk -v wanted="$1" '/^```/ { inside = ($0 == "```stet" && ++seen == wanted); next } inside' \
    "$package/README.md" > src/main.stet
  stet run src/main.stet
}

# The page shows what its first example prints.
shown=$(awk '/^```/ { inside = ($0 == "```text"); next } inside' "$package/README.md")
[ -n "$shown" ]
[ "$(run_readme_example 1)" = "$shown" ]
[ "$(run_readme_example 2)" = '["ALEXANDR", "5550101"]
["Alexandria Ng", "555-0199"]' ]
[ "$(run_readme_example 3)" = '["M", "101", "H", "102"]
["cell", "mobile"]' ]

# A caller can print whatever the package reports or fails with.
{
  echo 'import local/slots'
  echo 'fn main() {'
  for type in Change Conflict Conflicted DuplicateId Field LayoutError; do
    echo "  for value in List<slots.$type>() { Console.print(\"{value}\") }"
  done
  echo '}'
} > src/main.stet
stet check
