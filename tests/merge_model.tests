// Compares `merge` with a model of the rules in NOTES.md, on items that often resemble each other.

import random
import slots {
  Change, Column, Conflict, Conflicted, Field, Form, Item, Layout, LetterCase, MergeOptions,
  Placement, Record, Side, Slot, merge, numbered, place,
}

const identifying: List<Text> = ["number", "email"]
const ordinary: List<Text> = ["name", "city"]
const content: List<Text> = ["number", "email", "name", "city"]
const all_names: List<Text> = ["number", "email", "name", "city", "ext", "kind"]

const plain_values: List<Text> = ["", " ", "x", "y", "z"]
const varied_values: List<Text> = plain_values + ["X", " x", "x-", "-", "xy", "x y", "é", "É", "ßx"]

// The model's own forms, which only know the characters of those values.
data Habit {
  letter_case: Text = "",
  allowed: Text? = none,
  trims: Bool = false,
  width: Int? = none,
}

fn Habit.keep(self, value: Str) -> Text {
  var text: Text = value
  if @letter_case == "upper" { text = text.upper_ascii().replace("é", "É") }
  if @letter_case == "lower" { text = text.lower_ascii().replace("É", "é") }
  if @allowed is some(allowed) {
    text = Text.from_chars(text.char_list().filter(char => allowed.char_list().has(char)))
  }

  if @trims { text = text.trim() }
  if @width is some(width) { text = Text.from_chars(text.char_list().first_items(width)) }
  if @trims { text = text.trim() }
  text
}

// The values that promotions have left out since the last send, by the item's id and the column.
type LeftOut = Map<(Text, Text), Text>

// One merge's inputs. `names` has the layout's columns, and leaves out "kind" if that isn't sent.
data Case {
  names: List<Text>,
  habits: Map<Text, Habit>,
  codes: Map<Text, Text>,
  items: List<Item>,
  sent: Placement,
  left_out: LeftOut,
  record: Record,
  options: MergeOptions,
  id_prefix: Text,
}

fn get(item: Item, name: Str) -> Text {
  value: Str = if name == "kind" { item.kind } else { item.fields.get(name) else "" }
  if value.trim() == "" { "" } else { value }
}

fn field_named(name: Str) -> Field {
  if name == "kind" { :kind } else { :named(name) }
}

fn put(edit item: Item, name: Str, value: Str) {
  if name == "kind" {
    item.kind = value
  } else if value == "" {
    item.fields.swap_remove(name)
  } else {
    item.fields[name] = value
  }
}

fn Case.form_of(self, item: Item, name: Str) -> Text {
  habit = @habits.get(name) else return get(item, name)
  kept = habit.keep(get(item, name))
  if kept.trim() == "" { "" } else { kept }
}

fn Case.as_sent(self, item: Item, name: Str) -> Text {
  if name == "kind" and @codes.get(item.kind) is some(code) { code } else { @form_of(item, name) }
}

// The kinds whose code the row has, in the table's order.
fn Case.coded_kinds(self, row: Item) -> List<Text> {
  @codes.keys().filter(kind => @codes.get(kind) == row.kind)
}

fn Case.is_cut(self, item: Item, name: Str) -> Bool {
  habit = @habits.get(name) else return false
  Habit { ..habit, width: none }.keep(get(item, name)).size > habit.keep(get(item, name)).size
}

// Two items are sent the same, but wouldn't be if no column had a width.
fn Case.are_twins(self, a: Item, b: Item) -> Bool {
  var wide = self
  for name, habit in @habits { wide.habits[name] = Habit { ..habit, width: none } }
  @names.all(name => @as_sent(a, name) == @as_sent(b, name))
    and @names.any(name => wide.as_sent(a, name) != wide.as_sent(b, name))
}

fn Case.alike_in(self, names: [Text], a: Item, b: Item) -> Int {
  names.count(name => @form_of(a, name) == @form_of(b, name))
}

// A row that has a code is compared with what the item would be sent as.
fn Case.shown_in(self, names: [Text], item: Item, row: Item) -> Int {
  var compared = item
  if @coded_kinds(row) != [] { compared.kind = @as_sent(item, "kind") }
  @alike_in(names, compared, row)
}

fn Case.shared_identifiers(self, a: Item, b: Item) -> Int {
  @alike_in(identifying.filter(name => @form_of(a, name) != ""), a, b)
}

fn Case.resemble(self, a: Item, b: Item) -> Bool {
  @shared_identifiers(a, b) > 0 or @alike_in(content, a, b) == content.size
}

fn Case.corrects(self, row: Item, item: Item) -> Bool {
  ordinary.any(name => @form_of(item, name) != "")
    and @alike_in(ordinary, item, row) == ordinary.size
    and @alike_in(identifying, item, row) == identifying.size - 1
}

fn Case.accepts(self, at: Int, kind: Str) -> Bool {
  if @sent.layout.slots[at] is :reserved(kinds) { kinds.has(kind) } else { true }
}

fn Case.rules_out(self, at: Int, row: Item, kind: Str) -> Bool {
  not @accepts(at, kind)
    and (get(row, "kind") == "" or @coded_kinds(row).any(other => @accepts(at, other)))
}

fn Case.row(self, at: Int) -> Item? {
  var row = Item { id: "" }
  for name in @names {
    if @options.missing_key == :unchanged and @sent.slots[at] is some(item) {
      put(edit row, name, @as_sent(item, name))
    }

    if @record.get("{name}{at + 1}") is some(value) { put(edit row, name, value) }
    if @form_of(row, name) == "" { put(edit row, name, "") }
  }

  if content.any(name => get(row, name) != "") { row } else { none }
}

fn Case.shows_just(self, row: Item, item: Item) -> Bool {
  compared = @names.filter(name => name != "kind" or get(row, name) != "")
  @shown_in(compared, item, row) == compared.size
}

// Pairs the sent items and the slots that are left, the best score first.
fn Case.pair_as_sent(self, edit found: List<Item?>, matches: fn(Item, Item) -> Bool) {
  loop {
    var best: ((Int, Int, Bool, Bool), Int, Item)? = none
    for from, slot in @sent.slots {
      for to in 0..found.size {
        if slot is some(item)
            and @row(to) is some(row)
            and matches(row, item)
            and found[to] is none
            and not found.has(item) {
          score = (
            @shared_identifiers(item, row),
            @shown_in(@names, item, row),
            from == to,
            @accepts(to, item.kind),
          )
          if best is none or (best is some(other) and score > other.0) { best = (score, to, item) }
        }
      }
    }

    (_, winning_slot, winning_item) = best else break
    found[winning_slot] = winning_item
  }
}

// Gives each slot that's left the list's first unsent item that matches it.
fn Case.pair_unsent(self, edit found: List<Item?>, matches: fn(Int, Item, Item) -> Bool) {
  for at in 0..found.size {
    row = @row(at) else continue
    for item in @items {
      if found[at] is none
          and slot_number(@sent.slots, item.id) is none
          and not found.has(item)
          and matches(at, row, item) {
        found[at] = item
      }
    }
  }
}

// Returns the known item that each slot holds, as it was before the partner's edits.
fn Case.recognize(self) -> List<Item?> {
  var found = List<Item?>.filled(@sent.slots.size, none)
  @pair_as_sent(edit found, (row, item) => @shows_just(row, item))
  for may_move in [false, true] {
    for from, slot in @sent.slots {
      for to in 0..found.size {
        if @items.first_where(item => slot?.id == item.id) is some(ours)
            and @row(to) is some(row)
            and @shows_just(row, ours)
            and (from == to or (may_move and not @rules_out(to, row, ours.kind)))
            and found[to] is none
            and not found.has(slot) {
          found[to] = slot
        }
      }
    }
  }

  @pair_unsent(edit found, (at, row, item) => {
    @shows_just(row, item) and not @rules_out(at, row, item.kind)
  })

  @pair_as_sent(edit found, (row, item) => @resemble(item, row))
  @pair_unsent(edit found, (at, row, item) => {
    given = @names.filter(name => get(row, name) != "")
    @resemble(item, row)
      and @shown_in(given, item, row) == given.size
      and not @rules_out(at, row, item.kind)
  })

  @pair_as_sent(edit found, (row, item) => @corrects(row, item))
  @pair_unsent(edit found, (at, row, item) => {
    both_have = @names.filter(name => get(row, name) != "" and get(item, name) != "")
    @resemble(item, row)
      and @shown_in(both_have, item, row) == both_have.size
      and (get(item, "kind") == "" or get(row, "kind") != "" or @accepts(at, item.kind))
  })

  for at in 0..found.size {
    if @row(at) is none { continue }
    if found[at] is none and @options.overwrite == :same_item and not found.has(@sent.slots[at]) {
      found[at] = @sent.slots[at]
    }
  }

  found
}

fn slot_number(seats: [Item?], id: Str) -> Int? {
  seats.find_where(seat => seat is some(item) and item.id == id).map(at => at + 1)
}

// Returns the item in each slot, as the partner has it.
fn Case.their_slots(self) -> List<Item?> {
  var seats = @recognize(), added = 0
  for at in 0..seats.size {
    row = @row(at) else continue
    if seats[at] is none { added += 1 }
    var item = seats[at] else Item {
      id: "{@id_prefix}-{added}",
      kind: @options.new_kind,
      priority: @options.new_priority,
    }

    has_stayed = slot_number(@sent.slots, item.id) == at + 1
    fits_now = @items.any(ours => ours.id == item.id and @accepts(at, ours.kind))
    is_deleted = seats[at] is not none and not @items.any(ours => ours.id == item.id)
    is_misplaced = not (has_stayed or fits_now or (is_deleted and @shows_just(row, item)))
      and not @accepts(at, item.kind)
    coded = @coded_kinds(row)
    fitting = coded.filter(kind => @accepts(at, kind))
    if get(row, "kind") == "" {
      if is_misplaced and @sent.layout.slots[at] is :reserved(kinds) {
        item.kind = kinds.first() else item.kind
      }
    } else if coded == [] {
      item.kind = row.kind
    } else if @as_sent(item, "kind") != row.kind
        and @items.first_where(ours => ours.id == item.id) is some(ours)
        and @as_sent(ours, "kind") == row.kind {
      item.kind = ours.kind
    } else if seats[at] is none
        or @as_sent(item, "kind") != row.kind
        or (is_misplaced and fitting != []) {
      item.kind = (fitting + coded)[0]
    }

    // The item as it was sent, and then as the list has it.
    known = (@sent.slots.filter_map(slot => slot) + @items).filter(other => other.id == item.id)
    for name in @names {
      whole = known.first_where(other => @alike_in([name], other, row) == 1) else row
      if name != "kind" { put(edit item, name, get(whole, name)) }
    }

    seats[at] = item
  }

  seats
}

data Expected { items: List<Item> = [], changes: List<Change> = [], conflicts: List<Conflict> = [] }

fn Case.expected(self, returned: [Item?]) -> Expected {
  var result = Expected {}
  they_win = @options.winner == :theirs
  promoted = @items.filter(
    item => slot_number(@sent.slots, item.id) is none and slot_number(returned, item.id) is not none
  )

  for ours in @items {
    var item = ours
    match (slot_number(@sent.slots, ours.id), slot_number(returned, ours.id)) {
      (none, none) => {}
      (none, some(to)) => {
        result.changes.push(:promoted(ours.id, to))
        theirs = returned[to - 1] else panic("it was found there")
        for name in all_names {
          (mine, now) = (get(ours, name), get(theirs, name))
          if now != "" and now != mine {
            result.changes.push(:changed(ours.id, field_named(name), mine, now))
            put(edit item, name, now)
          }
        }
      }
      (some(from), none) => {
        base = @sent.slots[from - 1] else panic("it was found there")
        we_changed = all_names.any(name => @we_changed(base, ours, name))
        is_outranked = promoted.any(other => other.priority > ours.priority)
        if we_changed { result.conflicts.push(:we_changed_they_cleared(ours.id)) }
        if is_outranked and not we_changed { result.conflicts.push(:maybe_displaced(ours.id)) }
        has_twin = @sent.slots.any(slot => {
          slot is some(other)
            and slot_number(returned, other.id) is not none
            and @are_twins(base, other)
        })

        if has_twin and not (we_changed or is_outranked) {
          result.conflicts.push(:we_cut_they_cleared(ours.id))
        }

        if they_win or not (we_changed or is_outranked or has_twin) {
          result.changes.push(:cleared(ours.id, from))
          continue
        }
      }
      (some(from), some(to)) => {
        if from != to { result.changes.push(:moved(ours.id, from, to)) }
        base = @sent.slots[from - 1] else panic("it was found there")
        theirs = returned[to - 1] else panic("it was found there")
        for name in all_names {
          field = field_named(name)
          (mine, now) = (get(ours, name), get(theirs, name))
          if [base, ours].any(other => @alike_in([name], other, theirs) == 1) { continue }
          we_changed = @we_changed(base, ours, name)
          if we_changed {
            result.conflicts.push(:both_changed(ours.id, field, mine, now))
          }

          edits_cut_value = not we_changed and now != "" and @is_cut(base, name)
          if edits_cut_value {
            result.conflicts.push(:we_cut_they_changed(ours.id, field, mine, now))
          }

          if they_win or not (we_changed or edits_cut_value) {
            result.changes.push(:changed(ours.id, field, mine, now))
            put(edit item, name, now)
          }
        }
      }
    }

    result.items.push(item)
  }

  for at, slot in returned {
    theirs = slot else continue
    if @items.any(ours => ours.id == theirs.id) { continue }
    if slot_number(@sent.slots, theirs.id) is some(from) {
      is_conflict = differs(@sent.slots[from - 1], theirs)
      if is_conflict { result.conflicts.push(:we_deleted_they_changed(theirs.id)) }
      if not (is_conflict and they_win) { continue }
    }

    result.changes.push(:added(theirs.id, at + 1))
    result.items.push(theirs)
  }

  result
}

fn Case.we_changed(self, base: Item, ours: Item, name: Text) -> Bool {
  get(ours, name) != (@left_out.get((ours.id, name)) else get(base, name))
}

fn Case.still_left_out(self, returned: [Item?], merged: [Item]) -> LeftOut {
  var left_out = LeftOut()
  for kept in merged {
    theirs = returned.filter_map(slot => slot).first_where(item => item.id == kept.id) else continue
    for name in all_names {
      if get(theirs, name) != "" or get(kept, name) == "" { continue }
      if slot_number(@sent.slots, kept.id) is none {
        left_out[(kept.id, name)] = get(kept, name)
      } else if @left_out.get((kept.id, name)) is some(value) {
        left_out[(kept.id, name)] = value
      }
    }
  }

  left_out
}

fn differs(slot: Item?, item: Item) -> Bool {
  slot is some(base) and all_names.any(name => get(base, name) != get(item, name))
}

fn random_value(edit rng: random.Rng, values: [Text]) -> Text { values[rng.below(values.size)] }

fn random_habit(edit rng: random.Rng) -> Habit {
  Habit {
    letter_case: ["", "upper", "lower"][rng.below(3)],
    allowed: if rng.below(2) == 0 { none } else { ["xyXY", "xéÉ "][rng.below(2)] },
    trims: rng.below(2) == 0,
    width: if rng.below(3) == 0 { none } else { 1 + rng.below(2) },
  }
}

fn Habit.form(self) -> Form {
  Form(LetterCase.from_name(@letter_case), @allowed, @trims, @width)
}

// Kinds often share a code, and a code may be spelled like a kind.
fn random_codes(edit rng: random.Rng) -> Map<Text, Text> {
  var kinds: List<Text> = ["x", "y", "z"]
  rng.shuffle(edit kinds)
  Map.of(
    kinds.first_items(1 + rng.below(3)),
    kind => (kind, random_value(edit rng, ["1", "1", "1", "2", "x"])),
  )
}

fn random_layout(
  edit rng: random.Rng,
  names: [Text],
  habits: Map<Text, Habit>,
  codes: Map<Text, Text>,
) -> Layout {
  rules = List<Slot>.filled_by(rng.below(5), _ => {
    if rng.below(2) == 0 {
      :open
    } else {
      :reserved(List.filled_by(rng.below(3), _ => ["x", "y", "z"][rng.below(3)]))
    }
  })

  Layout(rules, names.map(name => {
    keys = numbered("{name}#", rules.size)
    if name == "kind" {
      return Column.for_kind(keys, codes.map((kind, code) => (kind, code)))
    }

    Column(
      name,
      keys,
      if identifying.has(name) {
        :identifying
      } else if content.has(name) {
        :ordinary
      } else {
        :incidental
      },
      habits.get(name).map(habit => habit.form()),
    )
  }))
}

fn random_item(edit rng: random.Rng, values: [Text], id: Str) -> Item {
  var item = Item { id, priority: rng.below(3) }
  for name in all_names + ["note"] { put(edit item, name, random_value(edit rng, values)) }
  item
}

// The partner copies any items into slots, retypes some values and leaves out some keys.
fn edited_record(
  edit rng: random.Rng,
  values: [Text],
  names: [Text],
  codes: Map<Text, Text>,
  items: [Item],
  sent: Placement,
) -> Record {
  var record = sent.record()
  for at in 0..sent.slots.size {
    source = if rng.below(2) == 0 { sent.slots[at] } else { items.get(rng.below(items.size + 1)) }
    for name in names {
      key = "{name}{at + 1}"

      // Some partners return just what they were sent, and others a whole value.
      if source != sent.slots[at] or rng.below(2) == 0 {
        record[key] = get(source else Item { id: "" }, name)
      }

      if rng.below(8) == 0 { record[key] = random_value(edit rng, values) }
      if name == "kind" and codes.get(record.get(key) else "") is some(code) and rng.below(4) > 0 {
        record[key] = code
      }

      if rng.below(12) == 0 { record.swap_remove(key) }
    }
  }

  record
}

fn compare_with_model(seed: u64, with_forms: Bool, with_codes: Bool = false) {
  var rng = random.new(seed), serial = 0
  names = all_names.first_items(if with_codes { 6 } else { 5 + rng.below(2) })
  codes = if with_codes { random_codes(edit rng) } else { Map<Text, Text>() }
  values = (if with_forms { varied_values } else { plain_values }) + codes.values()
  var habits = Map<Text, Habit>()
  for name in names {
    if with_forms and name != "kind" and rng.below(4) > 0 { habits[name] = random_habit(edit rng) }
  }

  var items = List<Item>(), sent = place(random_layout(edit rng, names, habits, codes), [], none)
  var left_out = LeftOut()
  for _ in 0..40 {
    // Sometimes the partner edits again before it's sent anything new.
    if rng.below(3) > 0 {
      items += List.filled_by(2, n => random_item(edit rng, values, "item{serial}-{n}"))
      sent = place(sent.layout, items, sent)
      left_out.clear()
    }

    record = edited_record(edit rng, values, names, codes, items, sent)
    rng.shuffle(edit items)
    items.truncate(3 + rng.below(4))
    for edit item in items {
      name = (all_names + ["note"])[rng.below(7)]
      if rng.below(2) == 0 { put(edit item, name, random_value(edit rng, values)) }
      item.priority = rng.below(3)
    }

    serial += 1
    options = MergeOptions {
      winner: [none, Side.ours, Side.theirs][rng.below(3)],
      missing_key: if rng.below(2) == 0 { :unchanged } else { :cleared },
      overwrite: if rng.below(2) == 0 { :same_item } else { :new_item },
      new_kind: random_value(edit rng, values),
      new_priority: rng.below(3),
    }

    case = Case {
      names,
      habits,
      codes,
      items,
      sent,
      left_out,
      record,
      options,
      id_prefix: "new{serial}",
    }

    sent_record = sent.record()
    for at, slot in sent.slots {
      for name in names {
        expect sent_record.get("{name}{at + 1}") == case.as_sent(slot else Item { id: "" }, name)
      }
    }

    returned = case.their_slots()
    expected = case.expected(returned)
    var added = 0
    merged = merge(items, sent, record, () => {
      added += 1
      "{case.id_prefix}-{added}"
    }, options) catch Conflicted(refusal) {
      expect options.winner is none
        and refusal.conflicts != []
        and refusal.conflicts == expected.conflicts
      continue
    }

    expect options.winner is not none or expected.conflicts == []
    expect Expected { items: merged.items, changes: merged.changes, conflicts: merged.conflicts }
      == expected
    expect merged.placement.slots == returned
    left_out = case.still_left_out(returned, merged.items)
    items = merged.items
    sent = merged.placement
  }
}

test "each of a long run of merges gets the model's answer" (seed: u64) {
  compare_with_model(seed, with_forms: false)
}

test "so does each merge whose columns have forms" (seed: u64) {
  compare_with_model(seed, with_forms: true)
}

test "so does each merge whose kinds have codes" (seed: u64) {
  compare_with_model(seed, with_forms: seed % 4 == 0, with_codes: true)
}
