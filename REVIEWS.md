# Reviews

## 2027-01-08, at 10f970a
No bug found.

### What I tried
All from a separate program that imports the package.
- 30,000 drawn histories of eight sends each, built from known answers, with codes, forms, reserved slots and tied priorities. The partner moved, cleared, added, renamed and recoded items, sometimes twice between sends, and every placement went through JSON. Each list came out right, and merging or placing again changed nothing.
- Odd text (NUL, quotes, ß, İ, emoji, zero-width spaces, an empty id or key, a field named "kind"), the extreme priorities, and no slots.
- A saved placement cut short at every byte, and damaged in 14 ways that README.md says are refused. All were.
- The largest sizes, with long ids, drawn priorities, a table of 100 kinds, and one number for every item. Calls took 0.1 to 1.1 s. The slowest that I could make took 1.8 s: we give all 10,000 items one number, and 1,000 slots come back with it and no extensions. That one grows faster than the square of the slots (0.3 s for 500).

### For the owner to decide
Each of these follows README.md or NOTES.md, but could hurt a user. The worst come first. None gives a conflict unless it says so.
1. **An overflow item that's typed in with one more detail overwrites someone else.** Bob (phone 2, unsent pickup "yes") is sent, and cy (phone 3, no name) overflows. Bob's slot comes back as Cy, 3. Bob becomes Cy, 3 and keeps his pickup, and cy stays too. Step 5 in NOTES.md promotes an item unless a value "contradicts" it, and a name where we have none counts as that. Should it?
2. **By default, a stranger inherits the unsent fields.** Bob's slot comes back as Zed, 9, and Zed has Bob's id and pickup. `:new_item` avoids that, but not if the number is shared: with Di (phone 2) in the overflow, "Di.", 2 renames Bob.
3. **Of two values that are cut alike, the wrong item can be deleted.** Alexandria Ng and Alexandria Wu are both sent as ALEXANDR. The partner removes Ng and closes the gap. Wu is deleted, even if slot 1 comes back as "Alexandria Wu" in full. And "Alexandria Li" typed over Ng is dropped unseen.
4. **A cut value is only protected while its item is recognized.** ALEXANDR comes back as ALEKSAND. That's a conflict by default, but with `:new_item`, or if the partner also swapped two slots, the item is cleared and another is added. The whole name and the unsent fields are gone. Rule 14 in NOTES.md reads as if that couldn't happen.
5. **Merging with the wrong placement still loses items.** The saved one has a and b, and an unsaved send put h in b's slot. If we've since lowered h to b's priority, the echo deletes b. If we've deleted h, b gets h's number. Against a placement that the partner hasn't had yet, an item that's new in it is deleted.
6. **A value that the form blanks deletes its item.** In a column of the digits 0 to 9, a number that's retyped as ٥٥٥ clears the item. You accepted this for "n/a", but this one is a real number.
7. **An overflow mobile isn't promoted into a slot for cell, though both are M.** Typed in there as M, 104, it's added again as a cell, or replaces the number of the cell that was there. The list then has 104 twice. A sent mobile that's moved there is recognized, and becomes a cell.
8. **Codes can end up as kinds.** A partner that pads its code to "M " changes a mobile's kind to "M ". The release before tables loads a placement that has one, and a plain echo changes mobile to "M".
9. **An empty record with `missing_key: :cleared` deletes every sent item,** so a caller has to tell a failed fetch from an empty one.

The open question in NOTES.md behaves as it says there: the merge is refused, cell against mobile. A damaged overflow loads, and did no harm.

## 2027-01-08, second review, at 8bea8aa
One bug found. It loses no data.

### The bug: a merge is refused for an edit that we never made
**Input.** There are two open slots, and the columns are name (ordinary) and phone (identifying). The list is ann (Ann, 1), bob (Bob, 2) and cy (Cy, 3), so cy overflows. The options are the defaults, and we never edit the list.
1. Slot 2 comes back with a blank name and the phone 3. The merge rightly clears bob and promotes cy. We keep its `items` and `placement`, as README.md says to.
2. Before we send again, slot 2 comes back empty. We merge that record with those items and that placement.

**The right answer** is that cy is cleared from slot 2, with no conflict. README.md gives `:we_changed_they_cleared` only for an item that we've changed, and says that `conflicts` is otherwise empty here. It's also the answer if the partner typed "Cy" too in step 1, or if we sent between the two steps.

**What it did.** It failed with `Conflicted`: "we changed cy, and they cleared it". With `winner: :ours`, cy stays, and the next record sends the partner the contact that it removed. If step 2 gives the name Cyril instead, the merge is refused with `we changed the name of cy to "Cy", and they changed it to "Cyril"`, though only the partner changed it.

### What I tried
All from separate programs that import the package, and aimed at what the first review left out.
- 120,000 drawn merges, with edits on both sides, changes of layout, and often several merges between sends. They had few distinct values, so many ties. Every slot was recognized as in a new model, written from the six steps in NOTES.md. Sending only the changed keys, or only the filled ones with `:cleared`, gave the same answers, and merging or placing again changed nothing.
- The same histories on earlier releases. Without a table, every answer was as at b81b0ff, and without forms too, as at e1e6c85. Plain placements and their JSON were also the same as at 568c9d7 and 9b78f84. The largest sizes were about as fast as at b81b0ff.
- Both cases of every Unicode character, against Python's tables, and an extreme form through JSON. The only differences were four letters that have no capital in Python's Unicode 14.
- A million items with a previous placement that went through JSON, 100 kinds to a slot, 200 columns, and a value of 10 MB. Each call took under 0.7 s. An echo of 1,000 slots with one number for all took 0.7 s with a table of 100 kinds, and 4 s with one of 1,000.
- `stet test` and `stet release` in an importing program. Both pass.

### For the owner to decide
These are new, and each follows README.md or NOTES.md. The worst come first. They use the bug's layout and list, and the unsent field pickup is "yes" for ann and "no" for bob.
1. **A number that passes to another person takes the unsent fields with it, even with `:new_item`.** The partner swaps only the two phones. Ann is renamed Bob and bob is renamed Ann, so Bob may now pick up and Ann may not, with no conflict. Bob also gets ann's id and pickup if the partner removes Ann, or gives her a new number, and gives Bob her old one.
2. **Correcting a number while closing a gap keeps the wrong person.** The partner removes Ann, and slot 1 comes back as Bob, 9. Bob is deleted, and ann becomes Bob, 9 with her own pickup, though the name matches the missing bob. With `:new_item`, both are deleted and Bob is added with no pickup.
3. **With `:new_item`, correcting a number in place deletes the item.** Slot 2 comes back as Bob, 9. Bob loses his id and pickup, though his name and slot are the same. README.md recommends that option for people, so neither setting is safe for them.
4. **Ids from a counter can make a merge fail.** We delete the sent item with the highest id, and `new_id` gives the list's highest plus one. If the partner has added an item, the merge fails with "more than one item has the id 2", though the list has none with it. README.md doesn't say that a new id must also differ from those in the placement.
5. **A value that's left in an emptied slot is forgotten.** A partner that only sends changed keys blanks a number but keeps its extension, and later types in another number. The added item has no extension, so the next record erases it.
