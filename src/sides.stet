// What a three-way merge works out just once, before it goes through the list.

import ./item { Field, Item, differ }
import ./layout { Layout }
import ./merge_rules { are_twins, is_missing_twin, is_promoted, is_shared }
import ./placement { Placement, Seated }
import ./reconcile { Conflict }

pub type Sides {
  pub readonly items: [Item],
  pub readonly sent: read Placement,
  pub readonly returned: read Placement,
  // The fields that the partner can change.
  pub readonly fields: List<Field>,
  top_promotion: Int?,
  twins: List<Text>,
}
  claim are_shared_fields(@fields, @sent.layout)
  claim is_top_promotion(@top_promotion, @items, @sent, @returned)

pub fn Sides.new(items: [Item], sent: Placement, returned: Placement) -> Sides {
  claim result.lists_twins() and identical(result.items, items)
  claim identical(result.sent, sent) and identical(result.returned, returned)

  Sides {
    items,
    sent,
    returned,
    fields: sent.layout.shared_fields(),
    top_promotion: highest_promoted_priority(items, sent, returned),
    twins: missing_twins(sent, returned),
  }
}

// Returns the first conflict that stands in the way of clearing an item that didn't come back.
pub fn Sides.conflict_if_cleared(self, ours: Item, base: Seated) -> Conflict? {
  if differ(base.baseline, ours, @fields) { return :we_changed_they_cleared(ours.id) }
  if @top_promotion is some(top) and top > ours.priority { return :maybe_displaced(ours.id) }
  if @twins.has(ours.id) { return :we_cut_they_cleared(ours.id) }
  none
}

// Goes by the priorities that are in the list now, and returns none if nothing is promoted.
fn highest_promoted_priority(items: [Item], sent: Placement, returned: Placement) -> Int? {
  claim is_top_promotion(result, items, sent, returned)

  var highest: Int? = none
  for slot in returned.slots {
    theirs = slot else continue
    if sent.find(theirs.id) is not none { continue }
    for ours in items {
      if ours.id == theirs.id { highest = max(highest else ours.priority, ours.priority) }
    }
  }

  highest
}

// Returns the ids of the missing items whose twin came back.
fn missing_twins(sent: Placement, returned: Placement) -> List<Text> {
  claim every id: Text { result.has(id) == is_missing_twin(id, sent, returned) }

  layout = sent.layout
  var twins = List<Text>()
  if layout.columns.all(column => column.form?.width is none) { return twins }

  var survivors = List<(Item, List<Text>)>()
  for done, slot in sent.slots {
    invariant every (item, values) in survivors {
      returned.holds(item.id)
        and layout.are_sent_values(values, item)
        and any other in sent.slots { identical(other, some(item)) }
    }

    invariant every earlier in sent.slots[..done] {
      if earlier is some(item) and returned.holds(item.id) {
        any pair in survivors { identical(pair.0, item) }
      }
    }

    if slot is some(item) and returned.find(item.id) is not none {
      survivors.push((item, layout.sent_values(item)))
    }
  }

  for slot in sent.slots {
    invariant every id in twins { is_missing_twin(id, sent, returned) }

    item = slot else continue
    if returned.find(item.id) is not none { continue }
    values = layout.sent_values(item)
    if survivors.any(
      ((other, sent_as)) => are_sent_as_twins(layout, item, values, other, sent_as)
    ) {
      twins.push(item.id)
    }
  }

  twins
}

// Each item comes with its sent values, so that they aren't put in their forms for every pair.
fn are_sent_as_twins(layout: Layout, a: Item, a_values: [Text], b: Item, b_values: [Text]) -> Bool {
  claim if layout.are_sent_values(a_values, a) and layout.are_sent_values(b_values, b) {
    result == are_twins(layout, a, b)
  }

  a_values == b_values and layout.differ_uncut(a, b)
}

// This isn't a claim on the type, since it calls a form's code. Every proof that relied on such a
// claim would have to assume that the call returns.
pub spec fn Sides.lists_twins(self) -> Bool {
  every id: Text { @twins.has(id) == is_missing_twin(id, @sent, @returned) }
}

// `fields` lists each field that the partner can change, just once.
pub spec fn are_shared_fields(fields: [Field], layout: Layout) -> Bool {
  fields.all_distinct(field => field)
    and every field: Field { fields.has(field) == is_shared(layout, field) }
}

spec fn is_top_promotion(top: Int?, items: [Item], sent: Placement, returned: Placement) -> Bool {
  (every item in items {
    if is_promoted(item, sent, returned) { top is some(priority) and priority >= item.priority }
  })
    and if top is some(priority) {
      any item in items {
        is_promoted(item, sent, returned) and item.priority == priority
      }
    }
}
