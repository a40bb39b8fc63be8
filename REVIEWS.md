# Reviews

## 2027-01-07, at 2de58ce
I ran the built program in a terminal, and tried:
- bringing nested, lent and unknown tags, asking twice, a colleague swapping two rooms' tags, and three copies bringing at once
- typed and pasted scans in each dialog, searches in several alphabets, odd login names and time zones, and small screens
- a file that's cut short, replaced, removed, linked or oddly written, and a folder that's replaced
- 624 random hand edits, each followed by an audit, a change and a look at the histories, checking that nothing panics, the file loads and the records only grow
- 100,000 items with 50,000 records, where bringing 1,000 scans took under half a second

I found two small bugs, and none in nesting, bringing or the records. Both show in a release build too.

### Bug 1: a pasted line break or tab doesn't end a destination, so an item can go to the wrong room
**Input.** Open this file:

    {"entries":[{"kind":"room","tag":"1"},{"kind":"room","tag":"2"},{"kind":"room","tag":"12"},
    {"kind":"room","tag":"Store"},{"kind":"asset","tag":"A-1","in":"Store"}]}

Type `A-1`, Enter and Ctrl-T. Paste `1` with a line feed after it, as a cell is copied from a spreadsheet. Paste `2` in the same way, and press Enter.

**Right answer.** A-1 goes to 2, as it does when the same characters are typed. NOTES.md says that in Find, a move and a check-in, a tab or a line feed ends the text, and the next thing typed or pasted replaces it. By rule 9, an item moves only to a destination that the user gave.

**What it did.** It joined the tags, chose room 12, and saved "Moved A-1 to 12." A pasted CR or CR LF does the same. More often the joined text is no tag, and a good scan is refused. In the school example, move A-3, paste `101` and a line feed, and scan `102`: it says "101102 isn't a tag". Find joins pastes too, and a pasted tab doesn't end the text either.

### Bug 2: a scan takes over two seconds when tags are long and names aren't ASCII
**Input.** One room with 100,000 assets and no history. Their tags have 24 characters, as RFID tags do: `E2801160600002` and then the numbers from 0, padded to ten digits. Each is named `Moniteur de surveillance pédiatrique`. On the tree, scan `E28011606000020000054322` and Enter, as keys and not as a paste.

**Right answer.** It's selected within a second. NOTES.md promises that for every command with 100,000 items.

**What it did.** It took 2.5 s, and scanning that tag as a move's destination took 2.8 s. With `e` for `é`, they took 0.3 s and 0.6 s. A curly apostrophe, as in `Children’s ward vital signs monitor`, is about as slow. In the plain build, with 50,000 records, tags like `HOSP-054322` and Russian names of 50 letters, a scan took 1.3 to 1.8 s.

### For the owner to decide
I saw each of these. They're documented or could be meant, but could hurt a user.
1. **An older file silently replaces newer work.** Make two moves, and copy the earlier file over the open one, as a restored backup or a stale editor would. The moves and their records go with no warning, and the history says "Nothing is recorded."
2. **A new copy can wipe the last trace of a vanished file.** Remove the file while one copy has it open. Start another, which is empty, and add a room. The first copy loads that one room, so Ctrl-S can no longer bring the inventory back.
3. **An audit can pass while the file is wrong.** Audit 102, let a colleague move A-4 to 101, and scan A-4. It says "Found 1 of 1" and "There's nothing to bring", though the file has A-4 in 101.
4. **Check-out and Edit add a scan to the text that's there.** Give `Bo` when the check-out can't be saved, and give it again once it can: the item goes to "BoBo". Press Ctrl-E on A-3 and scan its new label, `X-9`: the tag becomes "A-3X-9".
5. **Ctrl-S doesn't keep the file's permissions.** A file that only its owner could read (600) came back readable by everyone (644).
6. **Ctrl-C in an audit quits at once** and loses the scans, though Esc asks first.
7. **A hard link to the file goes stale** at the first save, with no warning. A symbolic link works.

## 2027-01-07, at dcdc9d3
This follows the review above, and goes on from its numbers. I ran the built program in a terminal, and tried:
- keys that arrive together or while it's busy, the mouse in and behind dialogs, and scrolling long histories and audits
- control characters and bytes that aren't UTF-8 in names, and files that are empty or repeat a field
- a save that runs out of space, signals, a closed terminal, and 60 kills during runs of saves, after which the item and its last record always agreed
- 207 runs of random keys, clicks, pastes and resizes in two copies, on a file that comes and goes, checking that nothing panics and the file loads
- a release build on 100,000 items: two copies saving in turn with 50,000 records, 100,000 borrowers, and 10,000 tags pasted into Find. No command took a second

I found two small bugs, and none in nesting, bringing or the records. Both show in a release build too.

### Bug 3: Esc is lost if a scan follows while the program is busy, so a cancelled move is still made
**Input.** Use bug 2's 100,000 assets in room 101, and add a room 102.
1. Scan `E28011606000020000000001`, wait until it's selected, and press Ctrl-T.
2. Scan `E28011606000020000154322`, which nothing has. Half a second later, press Esc.
3. Half a second after that, scan the next asset, `E28011606000020000000002`, and wait.
4. Press Ctrl-T, and scan `102`.

**Right answer.** Esc cancels, as README.md says, and the second asset goes to 102. That's what happens with plain ASCII names, where the program keeps up.

**What it did.** The Esc and the next scan's first character were both lost. The move stayed open, and said "28011606000020000000002 isn't a tag". Step 4 then saved the *first* asset's move to 102.

It doesn't need a large file if the scan arrives with the Esc. In the school example, select A-3, press Ctrl-O, and send Esc and then `A-4` and Enter 20 ms later. It saves "Checked out A-3 to -4." With 200 ms between them, it cancels and selects A-4. At an audit's "Bring?", Esc with `A-4` right behind it lists "-4" as unexpected, and A-4 stays missing.

### Bug 4: Enter in a history that was just opened doesn't load colleagues' records
**Input.** Open two copies of the school example. In the first, select A-3 and press Ctrl-Y. In the second, move A-3 to 102. In the first, press Enter without typing anything.

**Right answer.** The move is listed. NOTES.md says that colleagues' records are loaded "at each Enter" in a history, and the help says "Enter show its history".

**What it did.** It still said "Nothing is recorded.", and did so at another Enter three seconds later. Typing `A-3` and Enter showed the move.

### For the owner to decide
I saw each of these. They're documented or could be meant, but could hurt a user.

8. **After a refused destination, the next asset that's scanned becomes the destination.** Move A-3, scan `103`, which isn't a tag, and go on to scan A-4. It saves "Moved A-3 to A-4 Projector." Nothing asks before an asset is put inside another asset.
9. **Any colleague's save drops the change that you have open, and the next scan wipes the warning.** Begin to move A-3, let a colleague check A-5 in, and scan `102` and then `A-4`. A-3 is still in 101, and the screen no longer says that it wasn't saved. A new item's tag and name are dropped in the same way.
10. **A check-in can hand an item to another borrower.** Check A-1 out to Cy, and its case CS-1 out to Bo. Ctrl-G and Enter on A-1 says "Moved A-1 to CS-1 Blue case.", and A-1 is now with Bo.
11. **Only an item that already has a line shows that a change wasn't recorded.** Check A-3 out to Bo, and then by hand put it in 102, and A-4 in 101. Bo's history still ends with A-3 coming to Bo. Those of 102 and A-4 say "Nothing is recorded."
12. **A scanner that ends tags with Ctrl-D confirms "Delete?"**, and one that ends them with Ctrl-C quits. README.md says that they aren't supported, but rule 8 in NOTES.md says "however they end".
13. **Some histories can't be looked up.** Lend A-3 to a borrower whose badge is `102`, and check it in: `102` finds only the room. Delete A-3 and add another: `A-3` finds only the new one, with no sign of the old.
14. **Two kinds of tag are allowed but can't be scanned.** Paste the spreadsheet row `A-9`, tab, `Laptop` as a new tag: it keeps the tab, so an audit splits it and lists it as missing. With items tagged `/A1` and `A1`, scanning `/A1` on the tree selects `A1`, with no warning.

Bug 1 shows in a history too: pasting `A-1` and `A-2`, each with a line feed, and pressing Enter says "A-1A-2 isn't known."
