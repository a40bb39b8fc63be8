# Notes

## Open questions
- **Where is an item that's checked out?** The spec gives every asset one location, so here that's the person. The item leaves its container, takes its contents along, and is in no room until it's checked in.
- **May a cart go in a case, or anything in an asset?** Yes. The spec says that a move is refused *exactly* when it would put an item inside itself, so cart, case and asset are only labels. Rooms and people aren't items, and don't move.
- **Does scanning a case vouch for what's in it?** No. An audit wants every tag in the room, at any depth.

## Rules that must always hold
1. No container ever ends up inside itself.
2. A move is refused exactly when the destination is the item itself or lies anywhere inside it.
3. Every asset has exactly one location.
4. An asset's room is always the room of its outermost container.
5. Moving a container never changes what is inside it.
6. An audit lists as missing just the room's tags that weren't scanned, and as unexpected just the scanned tags that aren't the room's.
7. A change that the screen shows as done is saved, and never overwrites someone else's.
