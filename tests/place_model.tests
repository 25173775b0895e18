// Compares `place` with a model that lists every legal arrangement, and then grants the items'
// wishes in order of priority.

import random
import slots { Column, Item, Layout, Placement, Slot, numbered, place }

const kinds: List<Text> = ["home", "work", "fax"]

// The id in each slot, or "" for an empty one.
type Arrangement = List<Text>

fn may_use(item: Item, slot: Slot) -> Bool {
  item.fields.has("number")
    and (slot is :open or (slot is :reserved(allowed) and allowed.has(item.kind)))
}

fn every_arrangement(rules: [Slot], items: [Item]) -> List<Arrangement> {
  var found: List<Arrangement> = [[]]
  for rule in rules {
    var longer = List<Arrangement>()
    for start in found {
      longer.push(start + [""])
      for item in items {
        if may_use(item, rule) and not start.has(item.id) { longer.push(start + [item.id]) }
      }
    }

    found = longer
  }

  found
}

fn grant_if_possible(edit left: List<Arrangement>, wish: fn(Arrangement) -> Bool) {
  if left.any(wish) { left.retain(wish) }
}

fn model(rules: [Slot], items: [Item], before: Arrangement) -> List<Arrangement> {
  var left = every_arrangement(rules, items)
  ranked = items.sorted_by(item => (-item.priority, not before.has(item.id)))
  for equals in ranked.chunks_by(item => item.priority) {
    for item in equals {
      if before.has(item.id) {
        grant_if_possible(edit left, ids => ids.find(item.id) == before.find(item.id))
      }
    }

    for item in equals { grant_if_possible(edit left, ids => ids.has(item.id)) }
  }

  for item in ranked {
    for width in 0..=kinds.size + 1 {
      for at, rule in rules {
        rule_width = if rule is :reserved(allowed) { allowed.size } else { kinds.size + 1 }
        if rule_width == width { grant_if_possible(edit left, ids => ids[at] == item.id) }
      }
    }
  }

  left
}

fn random_slots(edit rng: random.Rng) -> List<Slot> {
  List<Slot>.filled_by(rng.below(6), _ => {
    if rng.below(4) == 0 { :open } else { :reserved(kinds.filter(_ => rng.below(2) == 0)) }
  })
}

fn random_items(edit rng: random.Rng) -> List<Item> {
  var items = List.filled_by(6, at => Item {
    id: "item{at}",
    kind: kinds[rng.below(3)],
    priority: rng.below(3),
    fields: Map.of_pairs([(if rng.below(10) == 0 { "note" } else { "number" }, "{at}")]),
  })

  rng.shuffle(edit items)
  items.truncate(rng.below(8))
  items
}

fn compare_with_model(seed: u64, rounds: Size) {
  var rng = random.new(seed), previous: Placement? = none, before: Arrangement = []
  var rules = List<Slot>()
  for round in 0..rounds {
    if round % 4 == 0 { rules = random_slots(edit rng) }
    items = random_items(edit rng)
    layout = Layout(rules, [Column("number", numbered("phone#", rules.size))])
    placement = place(layout, items, previous)
    ids: Arrangement = placement.slots.map(slot => "{slot?.id else ""}")

    expect model(rules, items, before) == [ids]
    expect placement.overflow == items.map(item => item.id).filter(id => not ids.has(id))
    expect place(layout, items, placement).slots == placement.slots
    previous = placement
    before = ids
  }
}

test "each of a long run of updates gets the model's only answer" { compare_with_model(1, 4000) }

test "short runs from any seed get the model's answers too" (seed: u64) {
  compare_with_model(seed, 12)
}
