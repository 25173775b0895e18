import json

expect numbered("phone#_ext", 2) == ["phone1_ext", "phone2_ext"]
expect numbered("line#-#", 2) == ["line1-1", "line2-2"]

test "a reserved slot accepts only its own kinds, as they're spelled" {
  slot = Slot.reserved(["home", "work"])
  expect slot.accepts(each("home", "work"))
  expect not slot.accepts(each("fax", "Home", ""))
  expect Slot.open.accepts("")
}

test "a column needs one key for each slot" {
  columns = [Column("number", numbered("phone#", each(0, 1, 3)))]
  expect Layout([:open, :open], columns) fails :wrong_key_count(:named("number"))
}

test "a pattern with no number in it is refused" {
  expect Layout([:open, :open], [Column("number", numbered("phone", 2))]) fails :repeated_key(
    "phone"
  )
}

test "patterns that only collide in a later slot are refused" {
  columns = [Column("street", numbered("line#", 11)), Column("city", numbered("line1#", 11))]
  expect Layout(List.filled(11, Slot.open), columns) fails :repeated_key("line11")
}

test "a field can't have two columns" {
  expect Layout(
    [:open],
    [Column("number", ["phone"]), Column("number", ["tel"])],
  ) fails :repeated_field(:named("number"))
}

test "a layout that could never show an item is refused" {
  expect Layout([:open], []) fails :no_content_column
  expect Layout([:open], [Column.for_kind(["type"])]) fails :no_content_column
}

test "incidental fields and those with no column aren't content" {
  layout = Layout([:open], [Column("number", ["phone"]), Column("ext", ["ext"], :incidental)])
  var item = Item { id: "a", kind: "home", fields: Map.of_pairs([("ext", "7"), ("note", "hi")]) }
  expect not layout.has_content(item)
  item.set(:named("number"), "100")
  expect layout.has_content(item)
}

test "a layout that's read from JSON has to pass the same checks as a new one" {
  layout = Layout([:open], [Column("number", ["phone"]), Column("ext", ["x"], :incidental)])
  saved = json.encode(layout)
  expect json.decode<Layout>(saved) == layout

  (good, bad) = each((`"ext"`, `"number"`), ("ordinary", "incidental"), (`"x"`, `"phone"`))
  expect saved.contains(good)
  expect json.try_decode<Layout>(saved.replace(good, bad)) is none
}

fn name_layout(form: Form) -> Layout { Layout([:open], [Column("name", ["name"], form: form)]) }

test "a width below 1 or an empty set of characters is refused" {
  expect name_layout(Form(width: each(0, -1))) fails :width_below_one(:named("name"))
  expect name_layout(Form(allowed: "")) fails :no_allowed_characters(:named("name"))
}

test "a saved layout can't have such a form either, or a form for the kind" {
  layout = Layout(
    [:open],
    [Column("name", ["name"]), Column("grade", ["grade"], form: Form(allowed: "A", width: 1))],
  )

  saved = json.encode(layout)
  expect json.decode<Layout>(saved) == layout

  (good, bad) = each((`"width":1`, `"width":0`), (`["A"]`, "[]"), (`{"named":"grade"}`, `"kind"`))
  expect saved.contains(good)
  expect json.try_decode<Layout>(saved.replace(good, bad)) is none
}

fn coded_layout(codes: [(Text, Text)]) -> Layout {
  Layout([:open], [Column.for_kind(["type"], codes), Column("number", ["phone"])])
}

test "a table that lists a kind twice, or has a blank kind or code, is refused" {
  blank = each("", " ")
  expect coded_layout([("home", "H"), ("home", each("P", "H"))]) fails :repeated_kind("home")
  expect coded_layout([("home", blank)]) fails :blank_code("home")
  expect coded_layout([(blank, "O")]) fails :blank_kind("O")
}

test "a saved layout can't have such a table either, or a table for another field" {
  layout = coded_layout([("mobile", "M"), ("cell", "M"), ("home", "H")])
  saved = json.encode(layout)
  expect json.decode<Layout>(saved) == layout

  (good, bad) = each(
    (`"cell"`, `"home"`),
    (`"cell"`, `" "`),
    (`"H"`, `""`),
    (`"field":"kind"`, `"field":{"named":"grade"}`),
  )
  expect saved.contains(good)
  expect json.try_decode<Layout>(saved.replace(good, bad)) is none
}

test "an empty table is the same as none" {
  plain = Layout([:open], [Column.for_kind(["type"]), Column("number", ["phone"])])
  expect coded_layout([]) == plain
  expect json.decode<Layout>(json.encode(plain).replace(`"role"`, `"codes":[],"role"`)) == plain
}

test "a refusal says what's wrong with the layout" {
  phone = Field.named("phone")
  expect "{LayoutError.no_content_column}" == "a layout needs a column that isn't incidental"
  expect "{LayoutError.wrong_key_count(phone)}"
    == "the column for phone needs exactly one key for each slot"
  expect "{LayoutError.repeated_field(phone)}" == "there's more than one column for phone"
  expect "{LayoutError.repeated_key("phone1")}" == "the key phone1 is used more than once"
  expect "{LayoutError.width_below_one(phone)}"
    == "the column for phone needs a width of at least 1"
  expect "{LayoutError.no_allowed_characters(phone)}"
    == "the column for phone has to allow some character"
  expect "{LayoutError.repeated_kind("home")}"
    == "the table of codes lists the kind home more than once"
  expect "{LayoutError.blank_kind("H")}" == `the code "H" needs a kind that isn't blank`
  expect "{LayoutError.blank_code("home")}" == "the kind home needs a code that isn't blank"
}
