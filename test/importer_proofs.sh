#!/bin/sh
# A program should only have to prove as much of the package as its own claims rely on.
set -eu

# Every program that reaches such a line has to prove it again, with all that it rests on.
if grep -n '^ *proved require' slots.stet src/*.stet src/*/*.stet; then
  echo 'Write `claim if CONDITION { … }` in place of `proved require CONDITION`.' >&2
  exit 1
fi

package=$PWD
scratch=$(mktemp -d)
trap 'rm -rf "$scratch"' EXIT
cd "$scratch"
stet new user tool empty
cd user
stet add "$package" local/slots

cat > src/main.stet <<'END'
import json
import local/slots { Column, Form, Item, Layout, Merged, Placement, numbered }

fn sync(items: [Item], sent: Placement) -> Merged {
  // claim if succeeds { result.items.all_distinct(item => item.id) }

  slots.merge(items, sent, sent.record(), () => "new")
}

fn main() {
  kind = Column.for_kind(numbered("type#", 1), [("mobile", "M")])
  name = Column("name", numbered("name#", 1), form: Form(:upper, width: 8))
  items = [Item { id: "a", kind: "mobile", fields: Map.of_pairs([("name", "Ann")]) }]
  saved = json.encode(slots.place(Layout([:open], [kind, name]), items, none))
  Console.print("{sync(items, json.decode<Placement>(saved)).items.size}")
}
END

# With no claims of its own, it has nothing to prove, whatever it uses.
stet release
grep 'has no proved claims' out/main.report

# The claim that's commented out above rests on what a merge promises, and can be proved.
sed 's|// claim|claim|' src/main.stet > ../claimed.stet
mv ../claimed.stet src/main.stet
stet release
grep 'proved 1 claim' out/main.report
[ "$(out/main)" = 1 ]
