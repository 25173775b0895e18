// The partner's own codes for our kinds.

import json { Json }
import ./layout { Slot }

// One row of a table. Several kinds may have the same code, so the order of the rows matters.
pub data KindCode { kind: Text, code: Text }

pub KindCode is Json

pub fn code_of(codes: [KindCode], kind: Str) -> Str? {
  claim (result else kind) == coded(codes, kind)

  entry = try codes.first_where(entry => entry.kind == kind)
  entry.code
}

// Whether the text that the partner returned can mean this kind. A code can mean every kind that's
// sent as it, even one that's spelled like the code and isn't in the table.
pub fn stands_for(codes: [KindCode], text: Str, kind: Str) -> Bool {
  claim result == can_mean(codes, text, kind)

  if codes.any(entry => entry.code == text) {
    (code_of(codes, kind) else kind) == text
  } else {
    kind == text
  }
}

pub fn share_a_code(codes: [KindCode], kind: Str, other: Str) -> Bool {
  claim result == (coded(codes, kind) == coded(codes, other))

  (code_of(codes, kind) else kind) == (code_of(codes, other) else other)
}

// Returns the first kind with this code that the slot accepts.
pub fn accepted_kind(codes: [KindCode], code: Str, slot: Slot) -> Str? {
  claim (result is not none) == accepts_code(codes, code, slot)
  claim if result is some(kind) {
    slot.accepts(kind) and is_given_kind(codes, code, slot, kind)
  }

  entry = try codes.first_where(entry => entry.code == code and slot.accepts(entry.kind))
  entry.kind
}

// Returns the kind that an item gets when the partner gives it this text in this slot.
pub fn given_kind(codes: [KindCode], text: Str, slot: Slot) -> Str {
  claim is_given_kind(codes, text, slot, result)

  first = codes.first_where(entry => entry.code == text) else return text
  accepted_kind(codes, text, slot) else first.kind
}

// Returns the first kind that the table has already listed.
pub fn repeated_kind(codes: [KindCode]) -> Str? {
  claim (result is none) == codes.all_distinct(entry => entry.kind)

  var seen = Set<Text>()
  for entry in codes {
    if not seen.add(entry.kind) { return entry.kind }
  }

  none
}

// What's sent for a kind.
pub spec fn coded(codes: [KindCode], kind: Str) -> Str {
  if codes.first_where(entry => entry.kind == kind) is some(entry) { entry.code } else { kind }
}

// The text is what's sent for the kind, or else spells it out and isn't a code.
pub spec fn can_mean(codes: [KindCode], text: Str, kind: Str) -> Bool {
  opaque

  claim if codes.is_empty() { result == (text == kind) }
  claim if result and has_no_blank(codes) { text.is_blank() == kind.is_blank() }

  text == coded(codes, kind) or (text == kind and every entry in codes { entry.code != text })
}

pub spec fn has_no_blank(codes: [KindCode]) -> Bool {
  every entry in codes { not entry.kind.is_blank() and not entry.code.is_blank() }
}

pub spec fn accepts_code(codes: [KindCode], code: Str, slot: Slot) -> Bool {
  any entry in codes { entry.code == code and slot.accepts(entry.kind) }
}

// Of the kinds with this code, `kind` is the first that the slot accepts, or the first of all if it
// accepts none. Text that isn't a code is the kind itself.
pub spec fn is_given_kind(codes: [KindCode], text: Str, slot: Slot, kind: Str) -> Bool {
  opaque

  claim if result and codes.all_distinct(entry => entry.kind) { can_mean(codes, text, kind) }

  if every entry in codes { entry.code != text } { return kind == text }
  any at, entry in codes {
    entry.code == text
      and entry.kind == kind
      and slot.accepts(kind) == accepts_code(codes, text, slot)
      and every earlier in codes[..at] {
        earlier.code != text or (slot.accepts(kind) and not slot.accepts(earlier.kind))
      }
  }
}
