// Runs a whole sync at the largest sizes that the README names, and checks that awkward inputs
// don't take much longer than plain ones.

import slots { Column, Form, Item, Layout, MergeOptions, Slot, numbered }

data WrongAnswer { call: Text }
data TooSlow { call: Text, took: Duration, limit: Duration }

fn phone_layout(rules: [Slot]) -> Layout {
  Layout(rules, [Column("number", numbered("phone#", rules.size), :identifying)])
}

fn phones(count: Size, kind_of: fn(Int) -> Text) -> List<Item> {
  List.filled_by(count, n => Item {
    id: "id{n}",
    kind: kind_of(n),
    fields: Map.of_pairs([("number", "{n}")]),
  })
}

// Returns how long it took.
fn sync(item_count: Size, slot_count: Size) -> Duration {
  layout = phone_layout(List.filled(slot_count, Slot.open))
  items = phones(item_count, _ => "")

  started = Clock.monotonic()
  sent = slots.place(layout, items, none)
  placed = Clock.monotonic()
  if sent.overflow.size != item_count - slot_count { fail WrongAnswer { call: "place" } }

  // The partner types the list's last item over the first slot, and an unknown number over the
  // next.
  var record = sent.record()
  record["phone1"] = "{item_count - 1}"
  record["phone2"] = "unknown"
  merged = slots.merge(items, sent, record, () => "new")
  finished = Clock.monotonic()
  if merged.items.size != item_count - 1
      or merged.changes != [
        :cleared("id0", 1),
        :changed("id1", :named("number"), "1", "unknown"),
        :promoted("id{item_count - 1}", 1),
      ] {
    fail WrongAnswer { call: "merge" }
  }

  Console.print(
    "{item_count} items, {slot_count} slots: place {placed - started}, merge {finished - placed}"
  )

  finished - started
}

// A call gets three tries, in case the machine is busy.
fn check_time<E>(call: Str, limit: Duration, is_right: fn() -> Bool fails E) {
  for attempt in 1..=3 {
    started = Clock.monotonic()
    if not is_right() { fail WrongAnswer { call } }
    took = Clock.monotonic() - started
    Console.print("{call}: {took}")
    if took <= limit { return }
    if attempt == 3 { fail TooSlow { call, took, limit } }
  }
}

// The items have to be able to fill every slot.
fn check_place(call: Str, limit: Duration, rule_of: fn(Int) -> Slot, kind_of: fn(Int) -> Text) {
  layout = phone_layout(List<Slot>.filled_by(1000, n => rule_of(n)))
  items = phones(10_000, kind_of)
  check_time(call, limit, () => slots.place(layout, items, none).overflow.size == 9000)
}

// The partner retypes every slot, and we've given the first `our_edits` items one number.
fn check_merge(
  call: Str,
  limit: Duration,
  our_edits: Size,
  change_count: Size,
  number_of: fn(Int) -> Text,
) {
  var items = phones(10_000, _ => "")
  sent = slots.place(phone_layout(List.filled(1000, Slot.open)), items, none)
  for edit item in items[..our_edits] { item.fields["number"] = "switchboard" }
  record = Map.of_pairs(List<(Text, Text)>.filled_by(1000, n => ("phone{n + 1}", number_of(n))))
  check_time(
    call,
    limit,
    () => slots.merge(items, sent, record, () => "new").changes.size == change_count,
  )
}

// Names are long and accented, and the form has every part and allows thousands of characters.
fn check_forms(limit: Duration, item_count: Size, slot_count: Size) {
  ideographs = Text.from_chars(List<Char>.filled_by(7000, n => Char.of(u32(0x4e00 + n)) else ' '))
  form = Form(:upper, "{ideographs}ABCDEFGHIJKLMNOPQRSTUVWXYZÉÑ 0123456789", trims: true, width: 24)
  layout = Layout(List.filled(slot_count, Slot.open), [
    Column("name", numbered("name#", slot_count), :identifying, form),
  ])

  items = List.filled_by(item_count, n => Item {
    id: "id{n}",
    fields: Map.of_pairs([("name", " José Muñoz-Peña {n} de la Cruz")]),
  })

  size = "{item_count} items, {slot_count} slots, with a form"
  check_time(
    "{size}: place",
    limit,
    () => slots.place(layout, items, none).overflow.size == item_count - slot_count,
  )

  sent = slots.place(layout, items, none)
  check_time(
    "{size}: an echo",
    limit,
    () => slots.merge(items, sent, sent.record(), () => "new").changes == [],
  )

  replaced = slots.place(layout, items.last_items(slot_count), none).record()
  check_time(
    "{size}: every slot replaced from the overflow",
    limit,
    () => slots.merge(items, sent, replaced, () => "new").changes.size == 2 * slot_count,
  )

  retyped = Map.of_pairs(
    List<(Text, Text)>.filled_by(
      slot_count,
      n => ("name{n + 1}", "José Muñoz-Peña {n}x de la Cruz"),
    )
  )
  options = MergeOptions { winner: :ours }
  check_time(
    "{size}: every slot retyped",
    limit,
    () => slots.merge(items, sent, retyped, () => "new", options).conflicts.size == slot_count,
  )
}

// The table has a hundred kinds, two to a code, and every item has the last of them.
fn check_codes(limit: Duration, item_count: Size, slot_count: Size) {
  codes = List<(Text, Text)>.filled_by(100, n => ("kind{n}", "K{n / 2}"))
  layout = Layout(List.filled(slot_count, Slot.open), [
    Column.for_kind(numbered("type#", slot_count), codes),
    Column("number", numbered("phone#", slot_count), :identifying),
  ])

  items = phones(item_count, _ => "kind99")
  sent = slots.place(layout, items, none)
  size = "{item_count} items, {slot_count} slots, with a table"
  replaced = slots.place(layout, items.last_items(slot_count), none).record()
  check_time(
    "{size}: every slot replaced from the overflow",
    limit,
    () => slots.merge(items, sent, replaced, () => "new").changes.size == 2 * slot_count,
  )

  var retyped = sent.record()
  for n in 1..=slot_count {
    retyped["type{n}"] = "K48"
    retyped["phone{n}"] = "new {n}"
  }

  check_time(
    "{size}: every slot retyped",
    limit,
    () => slots.merge(items, sent, retyped, () => "new").changes.size == 2 * slot_count,
  )
}

fn people_layout(slot_count: Size, form: Form? = none) -> Layout {
  Layout(List.filled(slot_count, Slot.open), [
    Column("name", numbered("name#", slot_count), :ordinary, form),
    Column("number", numbered("phone#", slot_count), :identifying),
  ])
}

fn people(count: Size, values_of: fn(Int) -> (Text, Text)) -> List<Item> {
  List.filled_by(count, n => {
    (name, number) = values_of(n)
    Item { id: "id{n}", fields: Map.of_pairs([("name", name), ("number", number)]) }
  })
}

// Every slot needs one of the last steps of matching, or is missing beside its twin.
fn check_people(limit: Duration, item_count: Size, slot_count: Size) {
  layout = people_layout(slot_count)
  items =
    people(item_count, n => (if n < item_count - slot_count { "name {n}" } else { "" }, "{n}"))
  sent = slots.place(layout, items, none)
  size = "{item_count} people, {slot_count} slots"
  corrected = slots.place(layout, people(slot_count, n => ("name {n}", "new {n}")), none).record()
  check_time(
    "{size}: every number corrected",
    limit,
    () => slots.merge(items, sent, corrected, () => "new").changes.size == slot_count,
  )

  named =
    slots.place(layout, people(slot_count, n => ("new", "{item_count - 1 - n}")), none).record()
  check_time(
    "{size}: every slot promoted with a new name",
    limit,
    () => slots.merge(items, sent, named, () => "new").changes.size == 3 * slot_count,
  )

  last_named = item_count - slot_count - 1
  unnamed = slots.place(layout, people(slot_count, n => ("", "{last_named - n}")), none).record()
  promoted = slots.merge(items, sent, unnamed, () => "new")
  check_time(
    "{size}: an echo after every slot was promoted without its name",
    limit,
    () => slots.merge(promoted.items, promoted.placement, unnamed, () => "new").changes == [],
  )

  narrow = people_layout(slot_count, Form(:upper, width: 24))
  twins = people(item_count, n => ("José Muñoz-Peña de la Cruz {n % 2}", "{n / 2}"))
  sent_twins = slots.place(narrow, twins, none)
  var halved = sent_twins.record()
  for n in 2..=slot_count by 2 {
    halved["name{n}"] = ""
    halved["phone{n}"] = ""
  }

  options = MergeOptions { winner: :ours }
  check_time(
    "{size}: one of each two twins removed",
    limit,
    () => slots.merge(twins, sent_twins, halved, () => "new", options).conflicts.size
      == slot_count / 2,
  )
}

fn main() {
  // Each limit comes from a plain sync of the same size, so that it suits any machine.
  long_list_limit = sync(1_000_000, 3) * 4
  check_forms(long_list_limit, 1_000_000, 3)
  check_codes(long_list_limit, 1_000_000, 3)
  check_people(long_list_limit, 1_000_000, 3)

  limit = sync(10_000, 1000) * 4
  check_place(
    "overlapping reservations",
    limit,
    n => :reserved(["home", if n < 500 { "work" } else { "fax" }]),
    n => if n < 500 { "home" } else { "work" },
  )

  check_place(
    "a chain of reservations",
    limit,
    n => :reserved(["{n - 1}", "{n}"]),
    n => "{998 - n % 1000}",
  )
  check_place(
    "a chain beside open slots",
    limit,
    n => if n < 500 { :reserved(["{n - 1}", "{n}"]) } else { :open },
    n => "{998 - n % 1000}",
  )

  check_place(
    "a kind that fits everywhere",
    limit,
    n => :reserved(["{n}", "any"]),
    n => if n < 500 { "any" } else { "{n % 500}" },
  )
  check_merge("every slot retyped", limit, 0, 1000, n => "new {n}")
  check_merge("every slot replaced from the overflow", limit, 0, 2000, n => "{9999 - n}")
  check_merge("one number for all, on both sides", limit, 1000, 0, _ => "switchboard")
  check_forms(limit, 10_000, 1000)
  check_codes(limit, 10_000, 1000)
  check_people(limit, 10_000, 1000)
}
