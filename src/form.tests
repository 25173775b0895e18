import json

test "a change of case covers accented letters, and keeps each character one character" {
  expect Form(:upper).apply("José Straße ﬁ") == "JOSÉ STRAßE ﬁ"
  expect Form(:lower).apply("ÉMILE İ ΟΔΟΣ") == "émile i οδοσ"
}

test "characters are dropped after the case is changed, and before trimming" {
  expect Form(allowed: "0123456789+").apply("+1 (555) 010-1") == "+15550101"
  expect Form(:upper, allowed: "AÉb").apply("abé") == "AÉ"
  expect Form(allowed: "ab ", trims: true).apply("- a b -") == "a b"
}

test "only a form that trims loses whitespace, and only at the ends" {
  expect Form(trims: true).apply("\u{a0}\t a  b\u{3000}\n") == "a  b"
  expect Form().apply(" a ") == " a "
}

test "trimming keeps a zero-width space" {
  expect Form(trims: true).apply(" \u{200b}a ") == "\u{200b}a"
}

test "a width counts code points, after dropping and trimming" {
  expect Form(width: 3).apply("é😀e\u{301}") == "é😀e"
  expect Form(allowed: "123", width: 2).apply("-1-2-3") == "12"
  expect Form(trims: true, width: 2).apply("   abc") == "ab"
  expect Form(width: Int.max_value()).apply("abc") == "abc"
}

test "a form that trims does so again after cutting" {
  expect Form(trims: true, width: 8).apply("Dorothy Day") == "Dorothy"
  expect Form(width: 8).apply("Dorothy Day") == "Dorothy "
}

test "a form that's only whitespace is empty" {
  expect Form(allowed: "123 ").apply("ask at desk") == ""
  expect Form(width: 2).apply("  a") == ""
}

test "a value is cut only if the width itself makes it shorter" {
  form = Form(allowed: "abé ", trims: true, width: 3)
  expect form.cuts(each("abab", "ab a"))
  expect not form.cuts(each("", "ééé", " aba ", "a-b-a-"))
  expect Form(width: 3).cuts("aba ") and not Form(trims: true).cuts(" aba ")
}

test "a form reads back from JSON" {
  form = each(Form(), Form(:lower, "é+\"1", true, 8))
  expect json.decode<Form>(json.encode(form)) == form
}

test "values differ uncut just if the form's other parts leave them different" {
  form = Form(:upper, "ABC ", width: 1)
  expect form.differ_uncut("ab", "ac") and form.differ_uncut(" a", "")
  expect not form.differ_uncut("ab", "A-B")
  expect not form.differ_uncut("x y", "x  y")
  expect not Form(trims: true, width: 1).differ_uncut("ab", " ab ")
}
