#!/bin/sh
# Uses the package from a separate program. An installed package gets stricter rules than demo/ and
# tests/ do, so code that compiles here may not compile there.
set -eu

package=$PWD
scratch=$(mktemp -d)
trap 'rm -rf "$scratch"' EXIT
cd "$scratch"
stet new user tool empty
cd user
stet add "$package" local/slots

sed 's|^import slots|import local/slots|' "$package/demo/main.stet" > src/main.stet
stet run src/main.stet
