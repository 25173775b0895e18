import ./placement { place }
import ./samples { detailed_layout, phone, with_field }

fn in_slots(items: [Item]) -> Placement { place(detailed_layout([:open, :open]), items, none) }

// The item a was sent with the number 1.
fn outcome(ours: [Item], theirs: [Item], winner: Side) -> Outcome {
  reconcile(ours, in_slots([phone("a", "1")]), in_slots(theirs), winner)
}

test "edits to different fields are both kept" {
  ours = with_field(phone("a", "1"), "ext", "7")
  expect outcome([ours], [phone("a", "2")], each(Side.all)) == Outcome {
    items: [with_field(ours, "phone", "2")],
    changes: [:changed("a", :named("phone"), "1", "2")],
  }
}

test "doing the same thing on both sides isn't a conflict" {
  expect outcome([phone("a", "2")], [phone("a", "2")], each(Side.all))
    == Outcome { items: [phone("a", "2")] }
  expect outcome([], [], each(Side.all)) == Outcome {}
}

test "an echo doesn't undo our edit or our deletion" {
  expect outcome([phone("a", "2")], [phone("a", "1")], :theirs)
    == Outcome { items: [phone("a", "2")] }
  expect outcome([], [phone("a", "1")], :theirs) == Outcome {}
}

test "both sides changed one field" {
  conflicts: List<Conflict> = [:both_changed("a", :named("phone"), "2", "3")]
  expect outcome([phone("a", "2")], [phone("a", "3")], :ours)
    == Outcome { items: [phone("a", "2")], conflicts }
  expect outcome([phone("a", "2")], [phone("a", "3")], :theirs) == Outcome {
    items: [phone("a", "3")],
    changes: [:changed("a", :named("phone"), "2", "3")],
    conflicts,
  }
}

test "they cleared an item that we changed" {
  conflicts: List<Conflict> = [:we_changed_they_cleared("a")]
  expect outcome([phone("a", "2")], [], :ours) == Outcome { items: [phone("a", "2")], conflicts }
  expect outcome([phone("a", "2")], [], :theirs)
    == Outcome { changes: [:cleared("a", 1)], conflicts }
}

test "they changed an item that we deleted" {
  conflicts: List<Conflict> = [:we_deleted_they_changed("a")]
  expect outcome([], [phone("a", "3")], :ours) == Outcome { conflicts }
  expect outcome([], [phone("a", "3")], :theirs)
    == Outcome { items: [phone("a", "3")], changes: [:added("a", 1)], conflicts }
}

// demo/main.tests has the other changes.
test "a change or a conflict prints as a phrase" {
  expect "{Change.added("a", 2)}" == "added a in slot 2"
  expect "{Change.promoted("a", 2)}" == "promoted a to slot 2"
  expect "{Conflict.both_changed("a", :kind, "home", "fax")}"
    == `we changed the kind of a to "home", and they changed it to "fax"`
  expect "{Conflict.we_changed_they_cleared("a")}" == "we changed a, and they cleared it"
  expect "{Conflict.we_deleted_they_changed("a")}" == "we deleted a, and they changed it"
  expect "{Conflict.we_cut_they_changed("a", :named("name"), "Dorothy Day", "DOT")}"
    == `we sent the name of a cut from "Dorothy Day", and they changed it to "DOT"`
  expect "{Conflict.maybe_displaced("a")}"
    == "they cleared a, or we displaced it with a higher priority"
  expect "{Conflict.we_cut_they_cleared("a")}"
    == "they cleared a, or another item that was cut to the same values"
}
