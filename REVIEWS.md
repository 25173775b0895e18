# Reviews

## 2027-01-08, at 10f970a
No bug found.

### What I tried
All from a separate program that imports the package.
- 30,000 drawn histories of eight sends each, built from known answers, with codes, forms, reserved slots and tied priorities. The partner moved, cleared, added, renamed and recoded items, sometimes twice between sends, and every placement went through JSON. Each list came out right, and merging or placing again changed nothing.
- Odd text (NUL, quotes, ß, İ, emoji, zero-width spaces, an empty id or key, a field named "kind"), the extreme priorities, and no slots.
- A saved placement cut short at every byte, and damaged in 14 ways that README.md says are refused. All were.
- The largest sizes, with long ids, drawn priorities, a table of 100 kinds, and one number for every item. Calls took 0.1 to 1.1 s. The slowest that I could make took 1.8 s: we give all 10,000 items one number, and 1,000 slots come back with it and no extensions. That one grows faster than the square of the slots (0.3 s for 500).

### For the owner to decide
Each of these follows README.md or NOTES.md, but could hurt a user. The worst come first. None gives a conflict unless it says so.
1. **An overflow item that's typed in with one more detail overwrites someone else.** Bob (phone 2, unsent pickup "yes") is sent, and cy (phone 3, no name) overflows. Bob's slot comes back as Cy, 3. Bob becomes Cy, 3 and keeps his pickup, and cy stays too. Step 5 in NOTES.md promotes an item unless a value "contradicts" it, and a name where we have none counts as that. Should it?
2. **By default, a stranger inherits the unsent fields.** Bob's slot comes back as Zed, 9, and Zed has Bob's id and pickup. `:new_item` avoids that, but not if the number is shared: with Di (phone 2) in the overflow, "Di.", 2 renames Bob.
3. **Of two values that are cut alike, the wrong item can be deleted.** Alexandria Ng and Alexandria Wu are both sent as ALEXANDR. The partner removes Ng and closes the gap. Wu is deleted, even if slot 1 comes back as "Alexandria Wu" in full. And "Alexandria Li" typed over Ng is dropped unseen.
4. **A cut value is only protected while its item is recognized.** ALEXANDR comes back as ALEKSAND. That's a conflict by default, but with `:new_item`, or if the partner also swapped two slots, the item is cleared and another is added. The whole name and the unsent fields are gone. Rule 14 in NOTES.md reads as if that couldn't happen.
5. **Merging with the wrong placement still loses items.** The saved one has a and b, and an unsaved send put h in b's slot. If we've since lowered h to b's priority, the echo deletes b. If we've deleted h, b gets h's number. Against a placement that the partner hasn't had yet, an item that's new in it is deleted.
6. **A value that the form blanks deletes its item.** In a column of the digits 0 to 9, a number that's retyped as ٥٥٥ clears the item. You accepted this for "n/a", but this one is a real number.
7. **An overflow mobile isn't promoted into a slot for cell, though both are M.** Typed in there as M, 104, it's added again as a cell, or replaces the number of the cell that was there. The list then has 104 twice. A sent mobile that's moved there is recognized, and becomes a cell.
8. **Codes can end up as kinds.** A partner that pads its code to "M " changes a mobile's kind to "M ". The release before tables loads a placement that has one, and a plain echo changes mobile to "M".
9. **An empty record with `missing_key: :cleared` deletes every sent item,** so a caller has to tell a failed fetch from an empty one.

The open question in NOTES.md behaves as it says there: the merge is refused, cell against mobile. A damaged overflow loads, and did no harm.
