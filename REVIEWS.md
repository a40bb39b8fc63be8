# Reviews

## 2027-01-07, at 2de58ce
I ran the built program in a terminal, and tried:
- bringing nested, lent and unknown tags, asking twice, a colleague swapping two rooms' tags, and three copies bringing at once
- typed and pasted scans in each dialog, searches in several alphabets, odd login names and time zones, and small screens
- a file that's cut short, replaced, removed, linked or oddly written, and a folder that's replaced
- 624 random hand edits, each followed by an audit, a change and a look at the histories, checking that nothing panics, the file loads and the records only grow
- 100,000 items with 50,000 records, where bringing 1,000 scans took under half a second

I found two small bugs, and none in nesting, bringing or the records. Both show in a release build too.

### Bug 1: a pasted line break or tab doesn't end a destination, so an item can go to the wrong room
**Input.** Open this file:

    {"entries":[{"kind":"room","tag":"1"},{"kind":"room","tag":"2"},{"kind":"room","tag":"12"},
    {"kind":"room","tag":"Store"},{"kind":"asset","tag":"A-1","in":"Store"}]}

Type `A-1`, Enter and Ctrl-T. Paste `1` with a line feed after it, as a cell is copied from a spreadsheet. Paste `2` in the same way, and press Enter.

**Right answer.** A-1 goes to 2, as it does when the same characters are typed. NOTES.md says that in Find, a move and a check-in, a tab or a line feed ends the text, and the next thing typed or pasted replaces it. By rule 9, an item moves only to a destination that the user gave.

**What it did.** It joined the tags, chose room 12, and saved "Moved A-1 to 12." A pasted CR or CR LF does the same. More often the joined text is no tag, and a good scan is refused. In the school example, move A-3, paste `101` and a line feed, and scan `102`: it says "101102 isn't a tag". Find joins pastes too, and a pasted tab doesn't end the text either.

### Bug 2: a scan takes over two seconds when tags are long and names aren't ASCII
**Input.** One room with 100,000 assets and no history. Their tags have 24 characters, as RFID tags do: `E2801160600002` and then the numbers from 0, padded to ten digits. Each is named `Moniteur de surveillance pédiatrique`. On the tree, scan `E28011606000020000054322` and Enter, as keys and not as a paste.

**Right answer.** It's selected within a second. NOTES.md promises that for every command with 100,000 items.

**What it did.** It took 2.5 s, and scanning that tag as a move's destination took 2.8 s. With `e` for `é`, they took 0.3 s and 0.6 s. A curly apostrophe, as in `Children’s ward vital signs monitor`, is about as slow. In the plain build, with 50,000 records, tags like `HOSP-054322` and Russian names of 50 letters, a scan took 1.3 to 1.8 s.

### For the owner to decide
I saw each of these. They're documented or could be meant, but could hurt a user.
1. **An older file silently replaces newer work.** Make two moves, and copy the earlier file over the open one, as a restored backup or a stale editor would. The moves and their records go with no warning, and the history says "Nothing is recorded."
2. **A new copy can wipe the last trace of a vanished file.** Remove the file while one copy has it open. Start another, which is empty, and add a room. The first copy loads that one room, so Ctrl-S can no longer bring the inventory back.
3. **An audit can pass while the file is wrong.** Audit 102, let a colleague move A-4 to 101, and scan A-4. It says "Found 1 of 1" and "There's nothing to bring", though the file has A-4 in 101.
4. **Check-out and Edit add a scan to the text that's there.** Give `Bo` when the check-out can't be saved, and give it again once it can: the item goes to "BoBo". Press Ctrl-E on A-3 and scan its new label, `X-9`: the tag becomes "A-3X-9".
5. **Ctrl-S doesn't keep the file's permissions.** A file that only its owner could read (600) came back readable by everyone (644).
6. **Ctrl-C in an audit quits at once** and loses the scans, though Esc asks first.
7. **A hard link to the file goes stale** at the first save, with no warning. A symbolic link works.
