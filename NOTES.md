# Notes

## Rules that must always hold
1. Every item of mine is in exactly one place: one slot, or the overflow.
2. A reserved slot is only given an item of a kind that it's reserved for.
3. An item keeps its slot unless it no longer qualifies, or a higher-priority item needs the room.
4. An item doesn't overflow while a slot that it could use is empty, or holds a lower-priority item.
5. All the fields of one item share the same slot number.
6. A merge never deletes or changes an overflow item, except that promoting it may fill in its blanks or give it another kind with the same code, and that's reported.
7. A slot whose values all come back as they were sent, or alike, changes nothing in its item, whatever happened in the other slots. A whole record like that changes nothing in my list, even if an overflow item has the same values as a sent one.
8. A merge never repeats an id, and never deletes or adds an item without reporting it.
9. An item's priority and the fields that have no column are never sent, and a merge never changes them.
10. Neither side's edit gives way to the other's, unless the caller picked a winner and the conflict is reported.
11. A merge that promotes an item never deletes one of lower priority, unless I picked `:theirs` and the conflict is reported.
12. A slot that exactly matches one of my items is never taken for one that it doesn't match, unless the matching item turned up elsewhere or its kind rules that slot out.
13. While an item stays in the list, a value of it that was sent cut is never replaced by a non-blank one, unless I picked `:theirs` and the conflict is reported.
14. No value is sent wider than its column's width.
15. An item whose kind is in the table is always sent with that kind's code.
16. If two items were sent with just the same values, only because of a width, and just one of them comes back, neither is deleted unless I picked `:theirs` and the conflict is reported.
17. No conflict says that we changed an item, unless we did, or kept our side by picking `:ours`.
18. A program that uses the package as README.md shows can be proved and released. If it has no claims of its own, it has none of the package's to prove.

## Other rules
These add to README.md, which defines their terms.

### Placing
- Among equal priorities, items that stay put come first, then those that lost a slot, and then the rest. The list's order settles what's left.
- An item isn't moved aside for one of equal or lower priority, even if both would then fit. So an item can overflow while a slot that's reserved for another kind is empty.
- When a higher priority needs room, the lowest priority that's in its way gives it up, and takes another slot if it can.
- An item that needs a slot takes the one that accepts the fewest different kinds, and then the lowest number, as long as that leaves room for the others. So slot 1 doesn't always hold the highest priority.
- Gaps aren't closed up. If the layout changes, an item keeps its slot's number.

### Matching slots to items
A slot *rules out* a kind that it doesn't accept if it gives no kind, or gives the code of another that it does accept. Every step takes alike values as equal, and works among the items and slots that are left. A slot is matched:
1. Exactly, to a sent item as it was sent. Ties are settled as in step 4.
2. Exactly, to a sent item as the list has it now. The item's own slot comes first. Another mustn't rule out the item's kind.
3. Exactly, to the list's first such unsent item, from the lowest slot up. The slot mustn't rule out the item's kind.
4. To a sent item that it resembles, as that was sent. Among several, the most shared identifying values win, then the most equal columns, then not having moved, and then a slot that accepts the item's kind. A tie goes to the lowest slot that was sent, and then the lowest that was returned.
5. To the list's first unsent item that it resembles, if none of the slot's values contradict that item, and it doesn't rule out the item's kind.
6. To a sent item as it was sent, if they agree in every ordinary column, blanks included, those aren't all blank, and they differ in just one identifying column. Ties are settled as in step 4.
7. As in step 5, but a value or a kind that the item lacks doesn't contradict it, and a slot only rules out the item's kind if the item has one and the record gives none. The item gains what it lacked, which may be its slot's first kind. Text that a form blanks, such as "ask at desk" in a column of digits, is still our value, and isn't a blank to fill in.
8. Only then does a slot count as typed over, or as added.

### Values
- A value that's only whitespace is blank. So is a form that's only whitespace, which is sent as "".
- "n/a" typed over a number, in a column of digits, removes the number, and an added item gets none.
- Keys and kinds are compared exactly, and keys that aren't in the layout are ignored. One that's missing and counts as unchanged has the form that was sent under it, and not the whole value.
- Changes, conflicts and the merge's placement have our whole value wherever the returned one is alike to it.
- Case is changed one character at a time, by Unicode's simple mappings, so Σ always lowers to σ. Nothing is normalized, so e with a combining accent is two characters, and isn't alike to é.
- Trimming removes Unicode's whitespace, such as a no-break space, but not zero-width characters.
- A value was cut if its form would be longer without the width. That goes by the value in the placement, so it also covers a long one that the partner gave us in an earlier merge.

### Kinds
The examples have a table of mobile M and cell M.
- A kind in the record is believed, even in a slot that's reserved for another, and the next placement moves the item out. A blank kind doesn't erase the item's kind.
- If the record gives no kind, an item that's added or moved to a slot that doesn't accept it takes the slot's first kind. One that stayed where it was keeps its own, and so does one whose new slot accepts either the kind that was sent or the kind that we've given it since.
- An item that's moved or promoted with its own code, to a slot that doesn't accept its kind, takes the table's first kind with that code that the slot does accept. But a moved one keeps its kind wherever it would if the record gave none.
- If the partner gives an item the code of the kind that we've since given it, our kind stays even in a slot that's reserved for another kind with that code.
- Text that's both a code and a kind is read as the code. But an item whose kind is "M" is sent as M, so it's still an "M" when that comes back.
- In matching, text that isn't a code only equals that very kind, so "cell" doesn't match a mobile.

### Conflicts
- A missing item gets only the first conflict that applies, of `:we_changed_they_cleared`, `:maybe_displaced` and `:we_cut_they_cleared`. One that we deleted gets none.
- Our edits to an item's priority or its unsent fields don't count as changing it, if the partner clears it. But `:maybe_displaced` goes by the priorities in the list now, so our edit to one can lead to that conflict.
- A missing item's twin may be recognized by any step, even as typed over, and we may have deleted it. Kinds with one code are sent as the same value.
- An item that we deleted stays deleted if the partner only returns or moves it, even to a slot that's reserved for another kind. If the partner changed it and wins the conflict, it's added again with its old id.
- Where a promotion left a value out, the partner's edits to it are measured from the blank until the next `place`, and ours from the value that the item had. So such a value doesn't count as cut, and our blanking it is an edit until a merge finds both sides blank.

### Saving
- If a saved placement's `overflow` is damaged, it stays wrong until the next `place` or `merge`.
- If a placement was saved with no `baselines` by an older version's merge, a value that its promotion left out looks like an edit of ours until the next `place`.
