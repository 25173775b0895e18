// How a partner keeps a column's values, if it doesn't store just what it's sent.

import json { Json }
import unicode

part form_proofs

pub type LetterCase = upper | lower

// The parts are applied in this order.
pub type Form {
  pub readonly letter_case: LetterCase? = none,
  // Any other character is dropped.
  pub readonly allowed: Set<Char>? = none,
  // Whitespace is removed from both ends, and again after cutting to the width.
  pub readonly trims: Bool = false,
  // How many code points are kept, from the start.
  pub readonly width: Int? = none,
}

pub Form is Json

// `allowed` lists the characters one by one, as in "0123456789+".
pub fn Form.new(
  letter_case: LetterCase? = none,
  allowed: Str? = none,
  trims: Bool = false,
  width: Int? = none,
) -> Form {
  Form { letter_case, allowed: allowed.map(chars => Set.of(chars.char_list())), trims, width }
}

// Returns the value as the partner would keep it, or "" if that's blank.
pub fn Form.apply(self, value: Str) -> Text {
  claim @fits(result) and (result == "" or not result.is_blank())
  claim if value == "" { result == "" }

  // So a value that comes back as it was sent is alike to the whole one.
  claim @is_settled(result)
  claim if @is_settled(value) { result == value }

  respelled = @respell(value)
  whole = @trim(respelled)
  kept = if @width is some(width) { @trim(whole.first_chars(width)) } else { whole }
  proof part_is_spelled(self, respelled, whole)
  proof if @width is some(width) { part_is_spelled(self, whole, whole.first_chars(width)) }

  if kept.is_blank() { "" } else { kept }
}

// Whether the value's form would be longer without the width.
pub fn Form.cuts(self, value: Str) -> Bool {
  @width is some(width) and @trim(@respell(value)).char_count() > width
}

// Whether two values would have different forms without the width.
pub fn Form.differ_uncut(self, a: Str, b: Str) -> Bool {
  (first, second) = (@respell(a), @respell(b))
  @trim(first) != @trim(second) and not (first.is_blank() and second.is_blank())
}

// Changes the case, and then drops the characters that aren't allowed.
fn Form.respell(self, value: Str) -> Text {
  claim @is_spelled(result)
  claim if @is_spelled(value) { result == value }

  var respelled = ""
  respelled.reserve(value.size)
  for char in value.chars {
    invariant if @is_spelled(value) {
      respelled.bytes + _rest.bytes == value.bytes and @is_spelled(_rest)
    }

    cased = @in_case(char)
    proof case_is_stable(self, char)
    if @allows(cased) { respelled.push_char(cased) }
  }

  respelled
}

fn Form.in_case(self, char: Char) -> Char {
  match @letter_case {
    some(:upper) => unicode.upper_char(char)
    some(:lower) => unicode.lower_char(char)
    none => char
  }
}

fn Form.allows(self, char: Char) -> Bool {
  if @allowed is some(allowed) { allowed.has(char) } else { true }
}

fn Form.trim(self, value: Str) -> Str {
  if @trims { unicode.trim(value) } else { value }
}

internal spec fn Form.fits(self, value: Str) -> Bool {
  if @width is some(width) { value.char_count() <= max(width, 0) } else { true }
}

// This is `apply` for claims. A proof knows nothing about a call that might not return, and a
// form's text might not fit in memory.
internal spec fn Form.applied(self, value: Str) -> Str {
  opaque

  claim @fits(result) and (result == "" or not result.is_blank())
  claim @is_settled(result) and if @is_settled(value) { result == value }
  claim if value == "" { result == "" }

  if @is_settled(value) { value } else if @apply(value) returns _ { @apply(value) } else { "" }
}

// No part of the form would change this value.
internal spec fn Form.is_settled(self, value: Str) -> Bool {
  opaque
  @is_spelled(value)
    and @trim(value) == value
    and @fits(value)
    and (value == "" or not value.is_blank())
}

spec fn Form.is_spelled(self, value: Str) -> Bool {
  every char in value.chars { @in_case(char) == char and @allows(char) }
}
