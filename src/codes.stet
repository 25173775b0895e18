// The partner's own codes for our kinds.

import json { Json }

// One row of a table. Several kinds may have the same code, so the order of the rows matters.
pub data KindCode { kind: Text, code: Text }

pub KindCode is Json

pub fn code_of(codes: [KindCode], kind: Str) -> Str? {
  entry = try codes.first_where(entry => entry.kind == kind)
  entry.code
}

// Whether the text that the partner returned can mean this kind. A code can mean every kind that's
// sent as it, even one that's spelled like the code and isn't in the table.
pub fn stands_for(codes: [KindCode], text: Str, kind: Str) -> Bool {
  if codes.any(entry => entry.code == text) {
    (code_of(codes, kind) else kind) == text
  } else {
    kind == text
  }
}

// Returns the first kind that the table has already listed.
pub fn repeated_kind(codes: [KindCode]) -> Str? {
  claim (result is none) == codes.all_distinct(entry => entry.kind)

  var seen = Set<Text>()
  for entry in codes {
    if not seen.add(entry.kind) { return entry.kind }
  }

  none
}
