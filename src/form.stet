// How a partner keeps a column's values, if it doesn't store just what it's sent.

import json { Json }
import unicode

pub type LetterCase = upper | lower

// The parts are applied in this order.
pub type Form {
  pub readonly letter_case: LetterCase? = none,
  // Any other character is dropped.
  pub readonly allowed: Set<Char>? = none,
  // Whitespace is removed from both ends, and again after cutting to the width.
  pub readonly trims: Bool = false,
  // How many code points are kept, from the start.
  pub readonly width: Int? = none,
}

pub Form is Json

// `allowed` lists the characters one by one, as in "0123456789+".
pub fn Form.new(
  letter_case: LetterCase? = none,
  allowed: Str? = none,
  trims: Bool = false,
  width: Int? = none,
) -> Form {
  Form { letter_case, allowed: allowed.map(chars => Set.of(chars.char_list())), trims, width }
}

// Returns the value as the partner would keep it, or "" if that's blank.
pub fn Form.apply(self, value: Str) -> Text {
  respelled = @respell(value)
  whole = @trim(respelled)
  kept = if @width is some(width) { @trim(whole.first_chars(width)) } else { whole }
  if kept.is_blank() { "" } else { kept }
}

// Whether the value's form would be longer without the width.
pub fn Form.cuts(self, value: Str) -> Bool {
  @width is some(width) and @trim(@respell(value)).char_count() > width
}

// Changes the case, and then drops the characters that aren't allowed.
fn Form.respell(self, value: Str) -> Text {
  var respelled = ""
  respelled.reserve(value.size)
  for char in value.chars {
    cased = @in_case(char)
    if @allows(cased) { respelled.push_char(cased) }
  }

  respelled
}

fn Form.in_case(self, char: Char) -> Char {
  match @letter_case {
    some(:upper) => unicode.upper_char(char)
    some(:lower) => unicode.lower_char(char)
    none => char
  }
}

fn Form.allows(self, char: Char) -> Bool {
  if @allowed is some(allowed) { allowed.has(char) } else { true }
}

fn Form.trim(self, value: Str) -> Str {
  if @trims { unicode.trim(value) } else { value }
}
