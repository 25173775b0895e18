# Notes

## Open questions about the spec
- **Does a key that's missing from a returned record mean "cleared"?** We say no: it still has the value that was sent, since a wrong guess the other way deletes data. A caller can choose otherwise.
- **Is a slot that was typed over the same item, or a new one?** The flat record has no ids, so a corrected number looks just like a different one. We say it's the same item, changed. A caller can choose otherwise.
- **Does clearing a slot delete its item from the full list?** We say yes. If it only went to overflow, it would be sent straight back.
- **May an item be moved aside for one of equal or lower priority, if both would then fit?** We say no, as the spec's words do. So an item can overflow while a slot that's reserved for another type is empty.
- **Who wins when both sides changed the same thing?** The spec doesn't say, so the merge is refused until the caller picks a side.

## Rules that must always hold
1. Every item of mine is in exactly one place: one slot, or the overflow.
2. A reserved slot is only given an item of a type that it's reserved for.
3. An item keeps its slot unless it no longer qualifies, or a higher-priority item needs the room.
4. An item doesn't overflow while a slot that it could use is empty, or holds a lower-priority item.
5. All the fields of one item share the same slot number.
6. An overflow item is never deleted because the partner didn't return it.
7. A record that comes back as it was sent changes nothing in my list.
