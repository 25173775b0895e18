// Runs a whole sync at the largest sizes that the README names, and prints how long each call took.

import slots { Column, Item, Layout, Slot, numbered }

data WrongAnswer { call: Text }

fn sync(item_count: Size, slot_count: Size) {
  columns = [Column("number", numbered("phone#", slot_count), :identifying)]
  layout = Layout(List.filled(slot_count, Slot.open), columns)
  items =
    List.filled_by(item_count, n => Item { id: "id{n}", fields: Map.of_pairs([("number", "{n}")]) })

  started = Clock.monotonic()
  sent = slots.place(layout, items, none)
  placed = Clock.monotonic()
  if sent.overflow.size != item_count - slot_count { fail WrongAnswer { call: "place" } }

  // The partner types the list's last item over the first slot, and an unknown number over the
  // next.
  var record = sent.record()
  record["phone1"] = "{item_count - 1}"
  record["phone2"] = "unknown"
  merged = slots.merge(items, sent, record, () => "new")
  finished = Clock.monotonic()
  if merged.items.size != item_count - 1
      or merged.changes != [
        :cleared("id0", 1),
        :changed("id1", :named("number"), "1", "unknown"),
        :promoted("id{item_count - 1}", 1),
      ] {
    fail WrongAnswer { call: "merge" }
  }

  Console.print(
    "{item_count} items, {slot_count} slots: place {placed - started}, merge {finished - placed}"
  )
}

fn main() {
  sync(1_000_000, 3)
  sync(10_000, 1000)
}
