// The partner's own codes for our kinds.

import json { Json }
import ./layout { Slot }

// One row of a table. Several kinds may have the same code, so the order of the rows matters.
pub data KindCode { kind: Text, code: Text }

pub KindCode is Json

pub fn code_of(codes: [KindCode], kind: Str) -> Str? {
  entry = try codes.first_where(entry => entry.kind == kind)
  entry.code
}

// Whether the text that the partner returned can mean this kind. A code can mean every kind that's
// sent as it, even one that's spelled like the code and isn't in the table.
pub fn stands_for(codes: [KindCode], text: Str, kind: Str) -> Bool {
  if codes.any(entry => entry.code == text) {
    (code_of(codes, kind) else kind) == text
  } else {
    kind == text
  }
}

// Returns the first kind with this code that the slot accepts.
pub fn accepted_kind(codes: [KindCode], code: Str, slot: Slot) -> Str? {
  entry = try codes.first_where(entry => entry.code == code and slot.accepts(entry.kind))
  entry.kind
}

// Returns the kind that an item gets when the partner gives it this text in this slot.
pub fn given_kind(codes: [KindCode], text: Str, slot: Slot) -> Str {
  first = codes.first_where(entry => entry.code == text) else return text
  accepted_kind(codes, text, slot) else first.kind
}

// Returns the first kind that the table has already listed.
pub fn repeated_kind(codes: [KindCode]) -> Str? {
  claim (result is none) == codes.all_distinct(entry => entry.kind)

  var seen = Set<Text>()
  for entry in codes {
    if not seen.add(entry.kind) { return entry.kind }
  }

  none
}
