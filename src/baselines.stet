// Remembers the values that the partner left out of an item when it typed it in.

import ./item { Field, Item, differ }
import ./placement { Placement, Seated }

// Returns the baselines for a merge's placement. `merged` is the list after that merge.
pub fn next_baselines(merged: [Item], sent: Placement, returned: [Item?]) -> List<Item> {
  fields = sent.layout.shared_fields()
  var baselines = List<Item>()
  for slot in returned {
    theirs = slot else continue
    before = sent.find(theirs.id)
    if before is some(base) and not differ(base.item, base.baseline, fields) { continue }

    kept = merged.first_where(item => item.id == theirs.id) else continue
    baseline = next_baseline(before, kept, theirs, fields)
    if differ(theirs, baseline, fields) { baselines.push(baseline) }
  }

  baselines
}

// A value that was left out is remembered until the partner gives one, or the two sides agree.
fn next_baseline(before: Seated?, kept: Item, theirs: Item, fields: [Field]) -> Item {
  var baseline = theirs
  for field in fields {
    if kept.value(field) == theirs.value(field) { continue }
    if before is some(base) {
      if theirs.value(field) == base.item.value(field) {
        baseline.set(field, base.baseline.value(field))
      }
    } else {
      baseline.set(field, kept.value(field))
    }
  }

  baseline
}
