// Maps a list onto a partner's numbered fields, such as phone1 to phone3.

pub module

import ./src/item as item_module
import ./src/layout as layouts
import ./src/placement as placements
import ./src/record as records

pub type Item = item_module.Item
pub type Field = item_module.Field
pub type DuplicateId = item_module.DuplicateId

pub type Layout = layouts.Layout
pub type LayoutError = layouts.LayoutError
pub type Slot = layouts.Slot
pub type Column = layouts.Column
pub type Role = layouts.Role

pub type Placement = placements.Placement
pub type Record = records.Record

// Makes a column's keys. `numbered("phone#", 2)` is ["phone1", "phone2"].
pub fn numbered(pattern: Str, count: Size) -> List<Text> { layouts.numbered(pattern, count) }

// Decides which items go in which slots. Pass none as `previous` only for a list's first placement.
pub fn place(layout: Layout, items: [Item], previous: Placement?) -> Placement fails DuplicateId {
  placements.place(layout, items, previous)
}
