# Notes

## Open questions
None.

## Rules that must always hold
1. A move is refused exactly when the destination is the item itself or lies anywhere inside it, so no container ever ends up inside itself.
2. Every asset has exactly one location, and its room is always the room of its outermost container.
3. Moving a container never changes what is inside it.
4. An item moves only to a destination whose whole tag the user gave, that they chose from the list, that it's returning to, or that's the room whose audit they asked to bring it to. It goes to a person only when the user gave that person, or gave or chose something that they have.
5. An audit lists as missing just the room's tags that weren't scanned, and as unexpected just the scanned tags that aren't the room's.
6. After an audit's unexpected items are brought, every scanned item that was in another room is in this one, and no loan has changed.
7. A change and its records are saved together or not at all, even when it brings many items. One that the screen shows as done is saved, and never overwrites someone else's.
8. The program never alters or drops a record, whether it's in the file or held by a running copy.
9. Looking never writes the file, and a file that has vanished is written again only when someone asks for that.
10. An item's history shows every change of its place made in the program, alone or inside a container, and no move that left it behind. Barring hand edits, each starts where the one before ended, and the last ends where it is now.
11. No run of scans that begins on the tree, in a history or in an audit changes the inventory or quits the program, whatever the tags. That leaves out scanners that end a tag with Ctrl-C or Ctrl-D, which aren't supported.
12. A scan is never joined to text that has ended. Nor is it cut short by Esc, unless a terminal sends the very same characters for another key.

## Other rules
### Items and loans
- Any item may hold any other, so cart, case and asset are only labels. Rooms have tags too, but rooms and people aren't items, and don't move.
- People's names are compared as tags are, but apart from them. A person is listed only while they have something.
- A checked-out item leaves its container, and is in no room until it's checked in. Checking out an item that's already out passes it on.
- Checking in is a move that lists the origin first. Moving a checked-out item checks it in too, but doesn't choose its origin, and moving something into a checked-out container hands it to that person.
- An item's origin is the room or container itself, wherever that is now and whatever it's called. If a person has it, even the item's own borrower, Enter says who. If it has been deleted, it's forgotten.
- A new item goes in the selection, or beside it if that's an asset.
- Rooms are listed before people, and carts before cases before assets, each by tag, with A9 and A009 before A10.

### Typing and scanning
- In a move or a check-in, Enter takes only the chosen row, and with none it says why and what to do. ↓ chooses the first row, and a click any row. Changing the text drops the choice.
- In a search, a whole tag is the first match. Find takes the best partial match too, but then says that the text isn't a tag, and names what it selected.
- A pasted tab or line break ends the text as a typed one does, so a pasted list leaves its last tag. An Enter that leaves the input open ends it too. Text that has ended stays on show, and Backspace still edits it.
- A form that refuses a tag, as blank or in use, goes back to the tag, which the next thing typed or pasted there replaces. It keeps its name and kind.
- Alt with a letter or Backspace counts as Esc and then that key, since a terminal sends the same for both.
- A scan at "Delete?" is ignored, and the question stays.
- A message about a command stays until the user types, pastes, gives another command or presses Esc, so a scanner's suffix can't wipe it.

### Audits
- Scanning a case doesn't vouch for its contents. An audit doesn't expect what's checked out, and its scans aren't saved.
- In an audit, a tab or a line break ends a tag, whether it's typed or pasted. So every cell that's pasted from a spreadsheet counts as a scan.
- Esc asks before it ends an audit that has scans. Ctrl-T asks before it brings items, naming the room and how many scanned items will come, or says that there's nothing to bring. Only Ctrl-D confirms either question. Esc withdraws it, and so does a scan or any other key, which then has its usual effect.
- A scanned item that stays inside another one that's brought counts as brought, whichever was scanned first, and its history says that it moved with that container. The rest are recorded as ordinary moves. Contents that weren't scanned come along, aren't counted, and are then missing.
- After bringing, the screen says how many scanned items were brought and how many unexpected tags are left. The audit keeps its scans, the tree keeps its selection, and undoing a scan moves nothing back.
- If bringing can't be saved, the audit says why and keeps its scans. It shows any warning about the file, and Ctrl-S then works there too. If a colleague has left no room with the audit's tag, the audit ends and says why.

### The file
- If someone else has just saved, their change is loaded when yours is refused. Otherwise their changes, and any warning about the file, appear within two seconds, or as soon as an open dialog or audit closes.
- If the disk fails at the very end of a save, a change that's reported as not saved may be in the file after all. It then appears as a colleague's would.
- If a colleague deletes the selection or changes its tag, the first row is selected, and the screen says so.
- A file that breaks a rule, or has an unknown field or a malformed record, is damaged, and is refused and left alone. A blank tag or borrower is reported by its entry's number in the file, counting from 1.
- A file counts as gone only once this copy has read or written it, even if it was damaged. It lacks a record if one that this copy holds is missing or altered, whatever order the records are in.
- Ctrl-S works only while the warning that offers it shows, even behind a dialog.

### Histories
- Every addition, move, check-out, passing on, check-in, edit and deletion is recorded. A change that's refused or cancelled records nothing. The login name is USER, or else LOGNAME, or else "unknown".
- A history's lines are newest first, in the order saved, whatever the clock said. They keep tags and names as they were at the time, even after a hand edit, and give whole places, however deep. If the local time zone can't be read, times are in UTC and say so.
- A room's or a person's history also has its own changes, and counts what went along with each item. It has no move within it.
- A line says "checked out" for an item that's handed straight to a person, or "passed on" if someone else had it. It says "checked in" for a checked-out item that goes back to a room. Any other change of place is "moved", even into or out of a borrowed container.
- A new entry that reuses a tag starts its own history, and so does one that's changed by hand from a room to an item, or back. A borrower is known by name alone.
- Enter in a history looks for the entry that has the text as its tag, then the one that had it last, and then a borrower. If there's none, it says so and shows no lines.
- Colleagues' records are loaded when a history opens, and at an Enter in it that has text. With nothing to select, a history still opens, to look up what was deleted.

### Speed
- With over 1,000 choices, the list of partial matches catches up when the typing pauses for a twentieth of a second, or at a key that uses it. A whole tag is chosen at once.
- With 100,000 items and 50,000 records, every command answers within a second, and so do a scan in any alphabet and bringing 1,000 items.
