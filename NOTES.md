# Notes

## Open questions
- **Where is an item that's checked out?** The spec gives every asset one location, so here that's the person. The item leaves its container, takes its contents along, and is in no room until it's checked in.
- **May a cart go in a case, or anything in an asset?** Yes. The spec says that a move is refused *exactly* when it would put an item inside itself, so cart, case and asset are only labels. Rooms and people aren't items, and don't move.
- **Does scanning a case vouch for what's in it?** No. An audit wants every tag in the room, at any depth.

## Rules that must always hold
1. No container ever ends up inside itself.
2. A move is refused exactly when the destination is the item itself or lies anywhere inside it.
3. Every asset has exactly one location.
4. An asset's room is always the room of its outermost container.
5. Moving a container never changes what is inside it.
6. An audit lists as missing just the room's tags that weren't scanned, and as unexpected just the scanned tags that aren't the room's.
7. A change that the screen shows as done is saved, and never overwrites someone else's.

## Other rules
- Rooms have tags too. No two tags are the same, ignoring case and spaces at the ends. People's names are compared in the same way, but apart from tags.
- A person is listed only while they have something. Checking out an item that's already out passes it on.
- Checking in is a move that offers where the item came from first. Moving a checked-out item checks it in, and moving something into a checked-out container hands it to that person.
- An item's origin is the room or container itself, wherever that is now and whatever it's called. If it's now inside the item, it's still offered, and that move is refused. If it has been deleted, it's forgotten.
- A new item goes in the selection, or beside it if that's an asset.
- Rooms are listed before people, and carts before cases before assets, each by tag, with A9 and A009 before A10.
- In a search, a whole tag is the first match. Enter takes the selected match, even if it's only a partial one.
- An audit doesn't expect what's checked out. It ignores repeats and the room's own tag, goes by the inventory as it was when it began, changes nothing and isn't saved.
- In an audit, a tab or a line break ends a tag, whether it's typed or pasted. So every cell that's pasted from a spreadsheet counts as a scan.
- Esc asks before it ends an audit that has scans, and only Ctrl-D confirms. A scan withdraws the question, and counts.
- A message about a command stays until the user types, pastes or presses Esc, so a scanner's suffix can't wipe it.
- A change that can't be saved isn't made. If someone else has just saved, theirs is loaded and yours has to be made again. Otherwise their changes appear within two seconds, or as soon as an open dialog or audit closes.
- If a colleague deletes the selection or changes its tag, the first row is selected, and the screen says so.
- A file that breaks a rule or has an unknown field is refused and left alone. If the file disappears while the program runs, the next change writes all of it again.
