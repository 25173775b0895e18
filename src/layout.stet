// The shape of the partner's record: what its slots accept, and what their keys are called.

import json { Json }
import ./codes { KindCode, can_mean, code_of, coded, has_no_blank, repeated_kind }
import ./form { Form }
import ./item { Field, Item, unless_blank }
import ./merge_rules { is_shared }

// A slot is open to every kind of item, or reserved for some kinds.
pub type Slot = open | reserved(List<Text>)

pub fn Slot.accepts(self, kind: Str) -> Bool {
  match self {
    :open => true
    :reserved(kinds) => kinds.has(kind)
  }
}

// How much a column's value says about the item in its slot.
// - identifying: it's enough to recognize the item in another slot, as a phone number is.
// - ordinary: it shows that the slot is in use, but other items may well have the same value.
// - incidental: it means nothing by itself, as with an extension that has no number.
pub type Role = identifying | ordinary | incidental

// One field of the items, and its key in the flat record for each slot.
pub type Column {
  pub readonly field: Field,
  pub readonly keys: List<Text>,
  pub readonly role: Role,
  // With none, the partner stores just what it's sent.
  pub readonly form: Form? = none,
  // A kind that isn't listed here is sent as it is.
  pub readonly codes: List<KindCode> = [],
}
  claim @field != :kind or @form is none
  claim @field == :kind or @codes.is_empty()

pub Column is Json { omits_defaults = true }

pub fn Column.new(
  name: Str,
  take keys: List<Text>,
  role: Role = :ordinary,
  take form: Form? = none,
) -> Column {
  Column { field: :named(name), keys, role, form }
}

// A column for the item's kind. It's incidental, since a partner often has one in an empty slot.
// `codes` pairs each of our kinds with the partner's code for it, as in [("mobile", "M")].
pub fn Column.for_kind(take keys: List<Text>, codes: [(Text, Text)] = []) -> Column {
  Column {
    field: :kind,
    keys,
    role: :incidental,
    codes: codes.map(((kind, code)) => KindCode { kind, code }),
  }
}

// Returns a value as the partner keeps it in this column, or "" if that's blank.
internal fn Column.in_form(self, value: Str) -> Text {
  claim result == @form_of(value)

  if value.is_blank() { "" } else if @form is some(form) { form.apply(value) } else { value }
}

// Returns what the record has for a value: a kind's code, or else the value's form.
internal fn Column.as_sent(self, value: Str) -> Text {
  claim result == @sent_value(value)

  if code_of(@codes, value) is some(code) { code } else { @in_form(value) }
}

// Whether the column has a form that leaves nothing of the value.
internal fn Column.blanks(self, value: Str) -> Bool {
  claim (result or value.is_blank()) == (@form_of(value) == "")

  @form is some(form) and form.apply(value) == ""
}

// Whether the partner would have anything in this column for the item.
fn Column.shows(self, item: Item) -> Bool {
  claim result == (@form_of(item.value(@field)) != "")

  value = item.value(@field)
  value != "" and not @blanks(value)
}

internal fn Column.are_alike(self, a: Str, b: Str) -> Bool {
  claim result == (@form_of(a) == @form_of(b))

  @in_form(a) == @in_form(b)
}

// This is `in_form` for claims.
internal spec fn Column.form_of(self, value: Str) -> Str {
  if value.is_blank() { "" } else if @form is some(form) { form.applied(value) } else { value }
}

// This is `as_sent` for claims.
internal spec fn Column.sent_value(self, value: Str) -> Str {
  opaque

  claim if @codes.is_empty() { result == @form_of(value) }
  claim every entry in @codes {
    if entry.kind == value and @codes.all_distinct(other => other.kind) { result == entry.code }
  }

  claim if has_no_blank(@codes) {
    result == unless_blank(result) and can_mean(@codes, @form_of(result), @form_of(value))
  }

  if @codes.any(entry => entry.kind == value) { coded(@codes, value) } else { @form_of(value) }
}

fn Column.has_width_below_one(self) -> Bool { @form?.width is some(width) and width < 1 }

fn Column.allows_nothing(self) -> Bool { @form?.allowed is some(chars) and chars.is_empty() }

// Makes the keys for slots 1 to `count`, by putting each number in place of the pattern's #.
pub fn numbered(pattern: Str, count: Size) -> List<Text> {
  List.filled_by(count, at => pattern.replace("#", "{at + 1}"))
}

pub type Layout { pub readonly slots: List<Slot>, pub readonly columns: List<Column> }
  where repeated_key(columns) is none
  claim every column in @columns { column.keys.size == @slots.size }
  claim @columns.any(column => column.role != :incidental)
  claim every column in @columns {
    not column.has_width_below_one() and not column.allows_nothing()
  }
  claim every column in @columns {
    every entry in column.codes { not entry.kind.is_blank() and not entry.code.is_blank() }
  }
  // allow(slow-guard): a layout is the caller's own, and has few kinds.
  claim every column in @columns {
    every at, entry in column.codes {
      every earlier in 0..at { column.codes[earlier].kind != entry.kind }
    }
  }
  // allow(slow-guard): a layout is the caller's own, and has few columns.
  claim every at, column in @columns {
    every earlier in 0..at { @columns[earlier].field != column.field }
  }

pub Layout is Json

pub type LayoutError =
  | no_content_column
  | wrong_key_count(Field)
  | repeated_field(Field)
  | repeated_key(Text)
  | width_below_one(Field)
  | no_allowed_characters(Field)
  | repeated_kind(Text)
  | blank_kind(code: Text)
  | blank_code(kind: Text)

LayoutError is Shown {
  fn text(self) -> Text {
    match self {
      :no_content_column => "a layout needs a column that isn't incidental"
      :wrong_key_count(field) => "the column for {field} needs exactly one key for each slot"
      :repeated_field(field) => "there's more than one column for {field}"
      :repeated_key(key) => "the key {key} is used more than once"
      :width_below_one(field) => "the column for {field} needs a width of at least 1"
      :no_allowed_characters(field) => "the column for {field} has to allow some character"
      :repeated_kind(kind) => "the table of codes lists the kind {kind} more than once"
      :blank_kind(code) => "the code \"{code}\" needs a kind that isn't blank"
      :blank_code(kind) => "the kind {kind} needs a code that isn't blank"
    }
  }
}

// The slots are numbered from 1, in the order given.
pub fn Layout.new(take slots: List<Slot>, take columns: List<Column>) -> Layout fails LayoutError {
  if columns.all(column => column.role == :incidental) { fail :no_content_column }
  if columns.first_where(column => column.keys.size != slots.size) is some(column) {
    fail :wrong_key_count(column.field)
  }

  for column in columns {
    if column.has_width_below_one() { fail :width_below_one(column.field) }
    if column.allows_nothing() { fail :no_allowed_characters(column.field) }
    for entry in column.codes {
      if entry.kind.is_blank() { fail :blank_kind(entry.code) }
      if entry.code.is_blank() { fail :blank_code(entry.kind) }
    }

    if repeated_kind(column.codes) is some(kind) { fail :repeated_kind(kind) }
  }

  // With a repeat, one value would overwrite another on the way out or on the way back.
  var fields = Set<Field>()
  for column in columns {
    if not fields.add(column.field) { fail :repeated_field(column.field) }
  }

  if repeated_key(columns) is some(key) { fail :repeated_key(key) }
  Layout { slots, columns }
}

fn repeated_key(columns: [Column]) -> Str? {
  claim if result is none { has_distinct_keys(columns) }

  var seen = Set<Text>()
  for done, column in columns {
    invariant every earlier in columns[..done] {
      every key in earlier.keys { seen.has(key) }
    }

    spec before = seen
    for at, key in column.keys {
      invariant every other: Text {
        if before.has(other) { seen.has(other) }
      }

      invariant column.keys[..at].all_distinct(other => other)
      invariant every other in column.keys[..at] { seen.has(other) and not before.has(other) }

      if not seen.add(key) { return key }
    }
  }

  none
}

spec fn has_distinct_keys(columns: [Column]) -> Bool {
  every i, first in columns {
    every j, second in columns {
      every at, key in first.keys {
        every other_at, other in second.keys { key != other or (i == j and at == other_at) }
      }
    }
  }
}

// Whether the partner could tell a slot that holds this item from an empty one.
pub fn Layout.has_content(self, item: Item) -> Bool {
  claim result == @shows_something(item)

  @columns.any(column => column.role != :incidental and column.shows(item))
}

internal spec fn Layout.shows_something(self, item: Item) -> Bool {
  any column in @columns {
    column.role != :incidental and column.form_of(item.value(column.field)) != ""
  }
}

// Whether the partner would only be sent the start of this value.
internal fn Layout.cuts(self, field: Field, value: Str) -> Bool {
  @columns.any(column => column.form is some(form) and column.field == field and form.cuts(value))
}

// Returns what the record has for an item, column by column.
internal fn Layout.sent_values(self, item: Item) -> List<Text> {
  claim @are_sent_values(result, item)

  @columns.map(column => column.as_sent(item.value(column.field)))
}

internal spec fn Layout.are_sent_values(self, values: [Text], item: Item) -> Bool {
  values.size == @columns.size
    and every at, column in @columns { values[at] == column.sent_value(item.value(column.field)) }
}

// Whether a column that has a width would tell two items apart without it.
internal fn Layout.differ_uncut(self, a: Item, b: Item) -> Bool {
  @columns.any(column => {
    column.form is some(form)
      and form.width is not none
      and form.differ_uncut(a.value(column.field), b.value(column.field))
  })
}

// The table of the kind's column, which is empty if there's no such column.
internal fn Layout.codes(self) -> [KindCode] {
  claim every column in @columns { column.field != :kind or result == column.codes }

  column = @columns.first_where(column => column.field == :kind) else return []
  column.codes
}

// The fields that the partner can change. The kind is one even if it has no column, since moving an
// item to a reserved slot changes it.
internal fn Layout.shared_fields(self) -> List<Field> {
  claim every field: Field { result.has(field) == is_shared(self, field) }
  claim result.all_distinct(field => field)

  var fields = @columns.map(column => column.field)
  fields.push_unique(:kind)
  fields
}
