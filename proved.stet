// This file is only here for the prover, and the package's users can't import it.

import ./slots { Item, MergeOptions, Merged, Placement, Record }

pub data OutOfIds {}

// `merge` is only proved for the closures that the package passes it. This one can give any ids at
// all, repeats included, and can fail at any call.
pub fn merge_with_any_ids(
  items: [Item],
  sent: Placement,
  record: Record,
  edit ids: List<Text>,
  options: MergeOptions,
) -> Merged {
  // These are claimed here, since a caller's own closure may panic or never end.
  claim never panics
  claim terminates

  slots.merge(items, sent, record, () => ids.pop() else fail OutOfIds {}, options)
}

// Rule 7 from end to end: what `record` writes is what `merge` counts as unedited.
pub fn merge_echo(
  items: [Item],
  sent: Placement,
  edit ids: List<Text>,
  options: MergeOptions,
) -> Merged {
  claim if items.all_distinct(item => item.id) {
    succeeds
      and identical(result.items, items)
      and result.changes.is_empty()
      and result.conflicts.is_empty()
  }

  slots.merge(items, sent, sent.record(), () => ids.pop() else fail OutOfIds {}, options)
}
