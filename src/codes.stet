// The partner's own codes for our kinds.

import json { Json }

// One row of a table. Several kinds may have the same code, so the order of the rows matters.
pub data KindCode { kind: Text, code: Text }

pub KindCode is Json

// Returns the first kind that the table has already listed.
pub fn repeated_kind(codes: [KindCode]) -> Str? {
  claim (result is none) == codes.all_distinct(entry => entry.kind)

  var seen = Set<Text>()
  for entry in codes {
    if not seen.add(entry.kind) { return entry.kind }
  }

  none
}
