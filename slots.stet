// Maps a list onto a partner's numbered fields, such as phone1 to phone3.

pub module

import ./src/item as item_module
import ./src/layout as layouts

pub type Item = item_module.Item
pub type Field = item_module.Field

pub type Layout = layouts.Layout
pub type LayoutError = layouts.LayoutError
pub type Slot = layouts.Slot
pub type Column = layouts.Column
pub type Role = layouts.Role

// Makes a column's keys. `numbered("phone#", 2)` is ["phone1", "phone2"].
pub fn numbered(pattern: Str, count: Size) -> List<Text> { layouts.numbered(pattern, count) }
