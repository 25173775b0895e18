# Notes

## Open questions about the spec
1. An overflow item has the extension "ask at desk", in a column of digits, and the partner types it in with the extension 7. Is that a blank to fill in? For now it isn't, since rule 6 protects the text. So the 7 contradicts the item, and the slot counts as typed over or added.
2. Two names are cut alike, but their numbers differ. The partner removes one person and corrects the other's number, so the record fits either. Should that be `:we_cut_they_cleared` too? For now it isn't, since they weren't sent with just the same values. The tie is settled as in step 4 below, and the other item is cleared.

## Rules that must always hold
1. Every item of mine is in exactly one place: one slot, or the overflow.
2. A reserved slot is only given an item of a type that it's reserved for.
3. An item keeps its slot unless it no longer qualifies, or a higher-priority item needs the room.
4. An item doesn't overflow while a slot that it could use is empty, or holds a lower-priority item.
5. All the fields of one item share the same slot number.
6. A merge never deletes or changes an overflow item, except that promoting it may fill in its blanks or give it another kind with the same code, and that's reported.
7. A record that comes back as it was sent changes nothing in my list, even if an overflow item has the same values as a sent one. Nor does an unedited slot change its item, whatever happened in the others.
8. A merge never repeats an id, and never deletes or adds an item without reporting it.
9. An item's priority and the fields that have no column are never sent, and a merge never changes them.
10. Neither side's edit gives way to the other's, unless the caller picked a winner and the conflict is reported.
11. A merge that promotes an item never deletes one of lower priority, unless I picked `:theirs` and the conflict is reported.
12. A slot that exactly matches one of my items is never taken for one that it doesn't match, unless the matching item turned up elsewhere or its kind rules that slot out.
13. A slot whose values all come back alike to those sent changes nothing in its item, and a whole record like that changes nothing in my list.
14. While an item stays in the list, a value of it that was sent cut is never replaced by a non-blank one, unless I picked `:theirs` and the conflict is reported. But an edit that's taken for a new item clears the old one, as with `overwrite: :new_item`, and a cut value doesn't make that a conflict.
15. No value is sent wider than its column's width.
16. An item whose kind is in the table is always sent with that kind's code.
17. When only a width hides which of two items the partner removed, neither is deleted unless I picked `:theirs` and the conflict is reported.
18. No conflict says that we changed an item, unless we did, or kept our side by picking `:ours`.

## Other rules
Forms:
- Two values in a column are alike if their forms are equal. In a column with no form, they have to be equal.
- Case is changed one character at a time, by Unicode's simple mappings, so Σ always lowers to σ. Nothing is normalized, so e with a combining accent is two characters, and isn't alike to é.
- Trimming removes Unicode's whitespace, such as a no-break space, but not zero-width characters.
- A form that's only whitespace is blank, and is sent as "".

Codes, with a table of mobile M and cell M as the example:
- The partner only gives an item a code if the item is new, or wasn't sent with that code. So a cell that comes back as M is still a cell, even if it was moved or edited, and so is an item whose kind is "M" still an "M". Rule 7 needs that for an unedited slot.
- The exception is an item that's moved or promoted to a slot that doesn't accept its kind, but accepts another with its code. It takes the first of those, as a mobile does in a slot for cell. A moved one keeps its kind wherever it would if the record gave none.
- If the partner gives an item the code of the kind that we've since given it, our kind stays, with no conflict or change of kind. That holds even in a slot that's reserved for another kind with that code.
- In matching slots to items, a code equals every kind that's sent as that code. So an overflow cell that's typed in with M is promoted, and stays a cell. Text that isn't a code only equals that very kind, so "cell" doesn't match a mobile.
- Text that's both a code and a kind is read as the code.

Placing:
- An item qualifies for a slot if the slot accepts its kind, and it has a value whose form isn't blank in a column that isn't incidental. One with nothing to show overflows, since it would come back looking cleared.
- Among equal priorities, items that stay put come first, then those that lost a slot, and then the rest. The list's order settles what's left.
- An item isn't moved aside for one of equal or lower priority, even if both would then fit. So an item can overflow while a slot that's reserved for another type is empty.
- When a higher priority needs room, the lowest priority that's in its way gives it up, and takes another slot if it can.
- An item that needs a slot takes the one that accepts the fewest different kinds, and then the lowest number, as long as that leaves room for the others. So slot 1 doesn't always hold the highest priority.
- Gaps aren't closed up. If the layout changes, an item keeps its slot's number.

Merging:
- A value that's only whitespace is blank, and so is a returned one whose form is. So "n/a" typed over a number, in a column of digits, removes the number, and an added item gets none. Keys, kinds and our own edits are compared exactly. So is a returned value whose column has no form, and there a reformatted number is a change.
- Keys that aren't in the layout are ignored. One that's missing and counts as unchanged has the form that was sent under it, and not the whole value.
- A slot matches an item exactly if they agree in every column, apart from a kind that the slot leaves blank. Every step takes alike values as equal. A slot rules out a kind that it doesn't accept if it gives no kind, or gives the code of another that it does accept. Slots are matched in this order, each step among the items and slots that are left:
  1. Exactly, to a sent item as it was sent. Ties are settled as in step 4.
  2. Exactly, to a sent item as the list has it now. The item's own slot comes first. Another mustn't rule out the item's kind.
  3. Exactly, to the list's first such unsent item, from the lowest slot up. The slot mustn't rule out the item's kind.
  4. To a sent item as it was sent, if they share an identifying value, or agree in every column that isn't incidental. Among several, the most identifying values win, then the most equal columns, then not having moved, and then a slot that accepts the item's kind. A tie goes to the lowest slot that was sent, and then the lowest that was returned.
  5. To the list's first unsent item that passes step 4's test, if none of the slot's values contradict that item, and it doesn't rule out the item's kind.
  6. To a sent item as it was sent, if they agree in every ordinary column, blanks included, those aren't all blank, and they differ in just one identifying column. Ties are settled as in step 4.
  7. As in step 5, but a value or a kind that the item lacks doesn't contradict it, and a slot only rules out the item's kind if the item has one and the record gives none. The item gains what it lacked, which may be its slot's first kind.
  8. Only then does a slot count as typed over, or as added.
- A returned value that's alike to the one sent, or else to the list's, stands for that whole value: in the list, in changes and conflicts, and in the merge's placement. Any other is taken as it was returned, even if it isn't in its column's form.
- A value was cut if its form would be longer without the width. That goes by the value in the placement, so it also covers a long one that the partner gave us in an earlier merge.
- Changing a value that was cut to one that isn't blank is a conflict for that field alone. If we've also changed that field or deleted the item, only the conflict for that applies.
- A kind in the record is believed, even in a slot that's reserved for another, and the next placement moves the item out. A blank kind doesn't erase the item's kind.
- If the record gives no kind, an item that's added or moved to a slot that doesn't accept it takes the slot's first kind. One that stayed where it was keeps its own, and so does one whose new slot accepts either the kind that was sent or the kind that we've given it since.
- A promoted item keeps the values that its slot leaves out. Until the next `place`, the partner's edits to those are measured from the blank, and ours from the value that the item had. So such a value doesn't count as cut, and our blanking it is an edit until a merge finds both sides blank.
- Our edits to an item's priority or its unsent fields don't count as changing it, if the partner clears it. But `:maybe_displaced` goes by the priorities in the list now, so our edit to one can lead to that conflict.
- A missing item gets only the first conflict that applies, of `:we_changed_they_cleared`, `:maybe_displaced` and `:we_cut_they_cleared`. One that we deleted gets none.
- For `:we_cut_they_cleared`, the other item may be recognized by any step, even as typed over, and we may have deleted it. Kinds with one code are sent as the same value.
- An item that we deleted stays deleted if the partner only returns or moves it, even to a slot that's reserved for another kind. If the partner changed it and wins the conflict, it's added again with its old id.

Saving:
- A saved placement with a damaged overflow isn't refused. Its `overflow` is wrong until the next `place` or `merge`.
- One that an older version's merge wrote has no `baselines`. Until the next `place`, a value that its promotion left out still looks like an edit of ours.
