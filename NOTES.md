# Notes

## Open questions
None.

## Rules that must always hold
1. A move is refused exactly when the destination is the item itself or lies anywhere inside it, so no container ever ends up inside itself.
2. Every asset has exactly one location, and its room is always the room of its outermost container.
3. Moving a container never changes what is inside it.
4. An item moves only to a destination whose whole tag the user gave, that they chose from the list, that it's returning to, or that's the room whose audit they asked to bring it to. It goes to a person only when the user gave that person, or gave or chose something that they have.
5. An audit lists as missing just the room's tags that weren't scanned, and as unexpected just the scanned tags that aren't the room's.
6. After an audit's unexpected items are brought, every scanned item that was in another room is in this one, and no loan has changed.
7. A change and its records are saved together or not at all, even when it brings many items. One that the screen shows as done is saved, and never overwrites someone else's.
8. The program never alters or drops a record, whether it's in the file or held by a running copy.
9. Looking never writes the file, and a file that has vanished is written again only when someone asks for that.
10. An item's history shows every change of its place made in the program, alone or inside a container, and no move that left it behind. Barring hand edits, each starts where the one before ended, and the last ends where it is now.
11. No run of scans that begins on the tree, in a history or in an audit changes the inventory or quits the program, whatever the tags. That leaves out scanners that end a tag with Ctrl-C or Ctrl-D, which aren't supported.
12. A scan is never joined to text that has ended. Nor is it cut short by Esc, unless a terminal sends the very same characters for another key.

## Other rules
- A checked-out item leaves its container, takes its contents along, and is in no room until it's checked in.
- Any item may hold any other, so cart, case and asset are only labels. Rooms and people aren't items, and don't move.
- Rooms have tags too. No two tags are the same, ignoring case and spaces at the ends. People's names are compared in the same way, but apart from tags.
- A person is listed only while they have something. Checking out an item that's already out passes it on.
- In a move or a check-in, Enter takes only the chosen row, and with none it says why and what to do. A row is chosen for the user only if the text is its whole tag, or if there's no text and it's the origin in a check-in, and no person has that. ↓ chooses the first row, and a click any row. Changing the text drops the choice.
- Checking in is a move that lists the origin first. Moving a checked-out item checks it in too, but doesn't choose its origin, and moving something into a checked-out container hands it to that person.
- An item's origin is the room or container itself, wherever that is now and whatever it's called. If it's now with a person at any depth, even the item's own borrower or inside the item, it's listed first but isn't chosen, and Enter says who has it. If it has been deleted, it's forgotten.
- A new item goes in the selection, or beside it if that's an asset.
- Rooms are listed before people, and carts before cases before assets, each by tag, with A9 and A009 before A10.
- In a search, a whole tag is the first match. Find takes the best partial match too, but then says that the text isn't a tag, and names what it selected.
- In Find, a move, a check-in, a check-out and a history, a tab or a line break ends the text, whether it's typed or pasted, and so does an Enter that leaves it open. The text stays on show, and the next thing typed or pasted replaces it, so a pasted list leaves its last tag. Backspace still edits it. Only Enter acts on it, and a paste never does.
- A form that refuses a tag, as blank or in use, goes back to the tag, which the next thing typed or pasted there replaces. Its name and kind are kept, and typing adds to the name, as in an edit.
- Scanning a case doesn't vouch for its contents. An audit wants every tag in the room, at any depth.
- An audit doesn't expect what's checked out. It ignores repeats and the room's own tag, and its scans aren't saved. It goes by the inventory as it was when it began, until an attempt to bring items changes that or loads a colleague's.
- In an audit, a tab or a line break ends a tag, whether it's typed or pasted. So every cell that's pasted from a spreadsheet counts as a scan.
- Alt with a letter or Backspace counts as Esc and then that key, since a terminal sends the same for both.
- A scan at "Delete?" is ignored, and the question stays.
- Esc asks before it ends an audit that has scans, and only Ctrl-D confirms. A scan withdraws the question, and counts.
- Ctrl-T in an audit asks before it brings the unexpected items, naming the room and how many scanned items will come. Only Ctrl-D confirms. Esc withdraws the question, and so does a scan or any other key, which then has its usual effect. With nothing to bring, it says so and doesn't ask.
- Bringing leaves alone an unknown tag, another room's tag, an item that's with a person at any depth, and whatever is missing.
- A scanned item that's inside another one that's brought, at any depth, stays inside it (rule 3), whichever was scanned first. It counts as brought, and its history says that it moved with that container. The rest go directly in the room, each with a record of an ordinary move, in the order scanned. Contents that weren't scanned come along, aren't counted, and are then missing.
- After bringing, the screen says how many scanned items were brought and how many unexpected tags are left. The audit keeps its scans, the tree keeps its selection, and undoing a scan moves nothing back.
- If bringing can't be saved, the audit says why and keeps its scans. It shows the tree's warning about a damaged or vanished file, and Ctrl-S then works there too. If a colleague has saved, the lists are worked out again from their inventory, for the room that now has the audit's tag. If no room has, the audit ends and says why.
- A message about a command stays until the user types, pastes, gives another command or presses Esc, so a scanner's suffix can't wipe it.
- A change that can't be saved isn't made. If someone else has just saved, theirs is loaded and yours has to be made again. Otherwise their changes appear within two seconds, or as soon as an open dialog or audit closes.
- If the disk fails at the very end of a save, a change that's reported as not saved may be in the file after all. It then appears as a colleague's would.
- If a colleague deletes the selection or changes its tag, the first row is selected, and the screen says so.
- A file that breaks a rule or has an unknown field is refused and left alone. If it goes wrong while the program runs, the tree says so until it's mended. A blank tag or borrower is reported by its entry's number in the file, counting from 1.
- Once a copy has read or written the file, even a damaged one, its absence is treated as damage: the tree says so within two seconds, or as soon as a dialog closes, and every change is refused until it's back. While that warning shows, even behind a dialog, Ctrl-S writes the file again from the screen, unless it has come back.
- Every addition, move, check-out, passing on, check-in, edit and deletion is recorded, with its time and login name. A change that's refused, cancelled, not saved or leaves everything as it was records nothing. The login name is USER, or else LOGNAME, or else "unknown".
- A history's lines are newest first, in the order saved, whatever the clock said. They keep tags and names as they were at the time, and give whole places, however deep. If the local time zone can't be read, times are in UTC and say so.
- An item's history has its own changes, and each change of place of a container that it was then inside, at any depth. A room's or a person's has its own changes and whatever entered or left, with a count of what went along, but no move within it.
- A line says "checked out" for an item that's handed straight to a person, or "passed on" if someone else had it. It says "checked in" for a checked-out item that goes back to a room. Any other change of place is "moved", even into or out of a borrowed container.
- A history follows its entry through a change of tag, and a new entry that reuses a tag starts its own. A borrower is known by name alone.
- Enter in a history looks for the entry that has the text as its tag, then the one that had it last, and then a borrower. If there's none, it says so and shows no lines.
- Colleagues' records are loaded when a history opens and at an Enter in it that has text. With nothing to select, a history still opens, to look up what was deleted.
- After a hand edit the entries are the truth, and old lines stay as they were. Where an item's place doesn't follow from its previous line, its history says that a change wasn't recorded. An entry that's changed by hand from a room to an item, or back, counts as new.
- A record that's malformed, or doesn't follow from those before it, is damage like any other. Ctrl-S writes the records that this copy has, along with its entries.
- A file that lacks a record that this copy holds, or has it altered, is damage too, whatever order its records are in. The copy keeps its inventory and histories, warns, and refuses changes until the file has them all again. A restart accepts the file. Ctrl-S works while this warning shows, as soon as the file has been moved away.
- With over 1,000 choices, the list of partial matches catches up when the typing pauses for a twentieth of a second, or at a key that uses it. A whole tag is chosen at once.
- With 100,000 items and 50,000 records, every command answers within a second, and so do a scan in any alphabet and bringing 1,000 items.
