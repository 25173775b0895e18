// The partner gives a person another number, so that only the name can show who it is.

import random
import slots { Column, Form, Layout, MergeOptions, Overwrite, merge, numbered, place }
import ./helpers { ann, bob, cy, merge_edits, merge_people, person, send, typed }

test "a person whose number is corrected is followed when the partner closes a gap" {
  edits = typed(1, name: "Bob", phone: "9") + typed(2, name: "", phone: "")
  merged = merge_people([ann, bob, cy], edits, each(Overwrite.all))
  expect merged.items == [person("bob", "Bob", "9", "no"), cy] and merged.conflicts == []
  expect merged.changes
    == [:cleared("ann", 1), :moved("bob", 2, 1), :changed("bob", :named("phone"), "2", "9")]
}

test "correcting a number in place changes just that number" {
  edits = typed(2, name: "Bob", phone: "9")
  expect merge_people([ann, bob, cy], edits, each(Overwrite.all)).changes
    == [:changed("bob", :named("phone"), "2", "9")]
}

test "another name with another number is typed over, or is a new item" {
  expect merge_people([ann, bob, cy], typed(2, name: "Zed", phone: "9"), :same_item).items
    == [ann, person("bob", "Zed", "9", "no"), cy]
  expect merge_people([ann, bob, cy], typed(2, name: "Zed", phone: "9"), :new_item).items
    == [ann, cy, person("new", "Zed", "9", "")]
}

test "a blank name doesn't follow a corrected number" {
  items = [ann, person("bob", "", "2", "no")]
  edits = typed(2, name: "", phone: "9")
  merged = merge_edits(items, send(items), edits, MergeOptions { overwrite: :new_item })
  expect merged.changes == [:cleared("bob", 2), :added("new", 2)]
}

test "of two people with one name, a corrected number is that of the one who hasn't moved" {
  items = [ann, person("other", "Ann", "2", "no")]
  edits = typed(1, name: "", phone: "") + typed(2, name: "Ann", phone: "9")
  merged = merge_edits(items, send(items), edits, MergeOptions { overwrite: each(Overwrite.all) })
  expect merged.items == [person("other", "Ann", "9", "no")]
}

test "an overflow item that a slot matches comes before a correction" {
  items = [ann, bob, person("other", "Bob", "9", "ask")]
  expect merge_edits(items, send(items), typed(2, name: "Bob", phone: "9")).changes
    == [:cleared("bob", 2), :promoted("other", 2)]
}

test "if two numbers are swapped, each item follows its number and is renamed" {
  swap = typed(1, phone: "2") + typed(2, phone: "1")
  merged = merge_people([ann, bob], swap, each(Overwrite.all))
  expect merged.items == [person("ann", "Bob", "1", "yes"), person("bob", "Ann", "2", "no")]
  expect merged.conflicts == []
  expect merged.changes == [
    :moved("ann", 1, 2),
    :changed("ann", :named("name"), "Ann", "Bob"),
    :moved("bob", 2, 1),
    :changed("bob", :named("name"), "Bob", "Ann"),
  ]
}

test "but if the name is identifying too, only the numbers change" {
  name = Column("name", numbered("name#", 2), :identifying)
  phone = Column("phone", numbered("phone#", 2), :identifying)
  sent = place(Layout([:open, :open], [name, phone]), [ann, bob], none)
  swap = typed(1, phone: "2") + typed(2, phone: "1")
  merged = merge_edits([ann, bob], sent, swap, MergeOptions { overwrite: each(Overwrite.all) })
  expect merged.conflicts == []
  expect merged.changes
    == [:changed("ann", :named("phone"), "1", "2"), :changed("bob", :named("phone"), "2", "1")]
}

test "a label that comes back with another number is taken for a correction" {
  items = [person("a", "Work", "1"), person("b", "Home", "2")]
  edits = typed(1, name: "Home", phone: "2") + typed(2, name: "Work", phone: "9")
  merged = merge_edits(items, send(items), edits, MergeOptions { overwrite: each(Overwrite.all) })
  expect merged.conflicts == []
  expect merged.changes
    == [:moved("a", 1, 2), :changed("a", :named("phone"), "1", "9"), :moved("b", 2, 1)]
}

// This knows which item is which, and so doesn't share a mistake in the rules, as the model would.
test "a person who still has their name or their number is still that person" (seed: u64) {
  var rng = random.new(seed)
  for _ in 0..50 {
    form = if rng.below(2) == 0 { none } else { Form(:upper) }
    layout = Layout(List.filled(4, :open), [
      Column("name", numbered("name#", 4), :ordinary, form),
      Column("phone", numbered("phone#", 4), :identifying),
      Column("ext", numbered("ext#", 4), :incidental),
    ])

    items = List.filled_by(rng.below(7), n => person("item{n}", "Name {n}", "{n}", "pickup {n}"))
    sent = place(layout, items, none)

    // The partner drops some people, reorders the rest, and corrects a value of each.
    var held = sent.slots.filter_map(slot => slot).filter(_ => rng.below(4) > 0)
    rng.shuffle(edit held)
    for edit item in held {
      item.fields[["name", "phone"][rng.below(2)]] = "NEW FOR {item.id.upper_ascii()}"
      if rng.below(2) == 0 { item.fields["ext"] = "7" }
    }

    options = MergeOptions { overwrite: Overwrite.all[rng.below(2)] }
    merged = merge(items, sent, place(layout, held, none).record(), () => "new", options)
    expect merged.items.sorted_by(item => item.id[..])
      == (held + items.filter(item => sent.overflow.has(item.id))).sorted_by(item => item.id[..])
  }
}
