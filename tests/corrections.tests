// The partner corrects a person's number, so that only the name shows who it is.

import slots { Item, MergeOptions, Merged, Overwrite }
import ./people { ann, bob, cy, merge_edits, person, send, typed }

fn merge_people(edits: [(Text, Text)], overwrite: Overwrite) -> Merged {
  merge_edits([ann, bob, cy], send([ann, bob, cy]), edits, MergeOptions { overwrite })
}

test "a person whose number is corrected is followed when the partner closes a gap" {
  merged = merge_people(typed(1, "Bob", "9") + typed(2, "", ""), each(Overwrite.all))
  expect merged.items == [person("bob", "Bob", "9", "no"), cy] and merged.conflicts == []
  expect merged.changes
    == [:cleared("ann", 1), :moved("bob", 2, 1), :changed("bob", :named("phone"), "2", "9")]
}

test "correcting a number in place changes just that number" {
  expect merge_people(typed(2, "Bob", "9"), each(Overwrite.all)).changes
    == [:changed("bob", :named("phone"), "2", "9")]
}

test "another name with another number is typed over, or is a new item" {
  expect merge_people(typed(2, "Zed", "9"), :same_item).items
    == [ann, person("bob", "Zed", "9", "no"), cy]
  expect merge_people(typed(2, "Zed", "9"), :new_item).items
    == [ann, cy, person("new", "Zed", "9", "")]
}
