// Lemmas for the claim that a value's form is its own form. None of this runs in a program.

part of form

proof fn part_is_spelled(form: Form, whole: Str, part: Str) {
  require part == form.trim(whole) or whole.starts_with(part)
  claim if form.is_spelled(whole) { form.is_spelled(part) }

  if whole.starts_with(part) {
    slice_is_spelled(form, whole, part, 0)
  } else {
    prove any at in 0..=whole.size { appears_at(whole, part, at) }
  }
}

proof fn slice_is_spelled(form: Form, whole: Str, part: Str, at: Int) {
  claim if appears_at(whole, part, at) and form.is_spelled(whole) { form.is_spelled(part) }

  if appears_at(whole, part, at) and part != "" {
    utf8_chars_cut(whole, at)
    utf8_chars_join(part, whole.bytes[at + part.size..])
    prove every char in part.chars { utf8_chars(whole).has(Int(char)) } by { code_of(part, char) }
    prove every char in part.chars { whole.chars.remaining().has(char) }
  }
}

proof fn code_of(text: Str, char: Char) {
  claim text.chars.remaining().has(char) == utf8_chars(text).has(Int(char))
}

// The prover can't read Unicode's tables, so the build tries each character of the first two
// planes, and this type carries the answer into the proof. No later character has a case.
type StableBelow { end: Int }
  claim every char: Char {
    if Int(char) < @end { is_stable(char) }
  }

const checked = check_cases()

// Changing the case a second time changes nothing.
fn is_stable(char: Char) -> Bool {
  upper = unicode.upper_char(char)
  lower = unicode.lower_char(char)
  unicode.upper_char(upper) == upper and unicode.lower_char(lower) == lower
}

fn check_cases() -> StableBelow {
  for code in 0..0x2_0000 {
    if Char.of(u32(code)) is some(char) and not is_stable(char) { return StableBelow { end: code } }
  }

  StableBelow { end: 0x2_0000 }
}

proof fn case_is_stable(form: Form, char: Char) {
  claim form.in_case(form.in_case(char)) == form.in_case(char)
  prove checked.end == 0x2_0000
  prove if Int(char) >= 0x2_0000 { is_stable(char) }
}
