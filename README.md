# Nested Asset Custody

This terminal program is for the equipment staff of a school or hospital, who keep tagged assets in cases, cases on carts, and carts in rooms. It shows them all as a tree, on which you can find an item, move it, lend it to a person, or audit a room with a scanner. Moving a container moves its contents. Every change is recorded, so you can see where an item has been and who had it.

## Try it
From this folder, build the program and open a copy of the example school:

    stet release -o out/custody
    cp examples/school.json /tmp/school.json
    out/custody /tmp/school.json

1. Type `think` and press Enter. That selects the ThinkPad, which is in a case on a cart in the science lab.
2. Press Ctrl-P to move its case. Type `102`, which is the library's tag, and press Enter. The screen says "Moved CS-1 and the 2 items in it to 102 Library."
3. Press Ctrl-A to audit the library. Type `A-1` and Enter, as a scanner would. The screen says "Found 1 of 4", and lists the three that are missing.
4. Press Esc and Ctrl-D to end the audit, and Ctrl-Q to quit.

Each change is saved as it's made, and several people on one machine can have the file open. To start from nothing, name a file that doesn't exist yet.

## Daily use
| Key | What it does |
|-|-|
| Type, scan or paste | Find something by part of its tag or name. `/` opens Find with no text. |
| ↑ ↓ | Select a row. |
| ← → | Fold or unfold the selection. |
| Ctrl-F, Ctrl-U | **F**old or **u**nfold everything. |
| Ctrl-T, Ctrl-P | Move (**t**ransfer) the selection, or its **p**arent, which is the container that it's in. |
| Ctrl-O, Ctrl-G | Check the selection **o**ut to a person, or check it in (**g**ive it back). |
| Ctrl-A | **A**udit the selection's room. |
| Ctrl-Y | Show the selection's histor**y**. |
| Ctrl-R, Ctrl-N | Add a **r**oom, or a **n**ew item. |
| Ctrl-E | **E**dit the selection. |
| Ctrl-X, then Ctrl-D | **D**elete the selection, if it's empty. |
| Esc, Ctrl-Q | Cancel, or **q**uit. |

**Scanning.** Every command is a control key, so a scan on the tree only looks its tag up. In Find, a move, a check-in, a check-out or a history, a tab or a line break ends the text, and the next scan replaces it. Only Enter acts on the text, and a paste never does.

**Moving.** To give a destination, scan or type its whole tag, or type part of it and choose a match with ↓. In a check-in, Enter alone returns the item to where it came from, unless someone now has that.

**Auditing.** Scan, type or paste the tags that you find, and the screen lists the missing and unexpected ones. Ctrl-X forgets the latest scan. Ctrl-T and then Ctrl-D bring the unexpected items into the room, leaving alone unknown tags, rooms and whatever is with a person.

**Histories.** Each line gives the local time, the login name and what happened. An item's history includes the moves of the containers that it was in at the time, and a room's or a person's has whatever entered or left. ↑, ↓, Page Up and Page Down scroll it. To see another, give a whole tag, even a former one, or a borrower's name, and press Enter.

## The file
The file is JSON, as in [examples/school.json](examples/school.json), so an existing list can be converted to it. Entries can be in any order. An item is `in` a tag or `with` a person, and `from` is where a checked-out item came from.

The records follow the entries, under `history`. A change that was `made` in the program has one. What's `found` is in the entries and in no earlier record. It's noted along with the next change, so the first change notes every entry.

You can add, move and remove entries by hand, and the entries are then the truth. An item whose place doesn't follow from its previous line says that a change wasn't recorded. A tag that's changed by hand counts as a new entry, so use Ctrl-E to keep an item's history. Leave `history` itself alone, since a file is refused if a record doesn't follow from those before it. An earlier version of the program refuses a file that has a history.

If something happens to the file while it's open, the program keeps what it has, warns you and refuses changes:
- If the file is damaged, mend it.
- If it's gone, put it back, or press Ctrl-S to **s**ave it again from the screen. That may lack colleagues' latest changes.
- If it lacks a record, as an older copy does, restart to accept it, or move it away and press Ctrl-S.

## Limits
- After a refused destination, the next scan is the destination, even if you meant it as the next item.
- A colleague's save drops the change that you have open, and a scan wipes the "Not saved" that says so.
- A scan adds to the old tag in Edit, and to the name in a room's form that couldn't be saved.
- An audit doesn't see what colleagues have moved since it began, until you confirm bringing items. Ctrl-C quits it without asking.
- A change that's refused for a damaged or older file also says "Try again". The warning above that gives the real reason.
- Ctrl-S doesn't keep the file's permissions, and a hard link to the file goes stale at the first save.
- Only a running copy that holds the lost records can notice an older file. Any other takes the file as it is.
- A move by hand isn't mentioned in a room's or a person's history, or in that of an item with no lines yet.
- You can't look up the history of an entry whose tag has been used again, or of a borrower whose name is a tag.
- Scanners that end tags with Ctrl-C or Ctrl-D (ETX or EOT) aren't supported. A tag with a tab in it can't be scanned, and on the tree a scan loses a leading `/`.
- Straight after Esc, a few tags are misread as a key, and nothing is cancelled. They begin with a capital `O` and then one of `A B C D F H M P Q R S a b c d`, such as `OB-1` (↓) or `OM-1` (Enter), and some begin with `[`. Before you scan one, wait until the screen has answered Esc.

## What's proved
These hold for every inventory, including one that's read from a file.

**Nesting** (src/inventory.stet)
- No container is ever inside itself.
- A move of an item is refused exactly when the destination is the item itself or lies anywhere inside it, and a refused move changes nothing.
- Every item is directly in exactly one room or other item, or with one person, and that location exists.
- An item is in the same room, or with the same person, as every container around it.
- A move puts the item in its destination, and leaves the same things inside it. They all end up in the destination's room, and nothing else changes location or room.

**Tags and loans** (src/inventory.stet)
- A tag finds the entry that has it, and nothing else. No tag is blank, and no two are the same.
- Adding or editing is refused exactly when the tag is blank or is another entry's, and deleting exactly when something is inside. A refusal changes nothing, and every other entry always keeps its kind, tag, name and location.
- A check-out is accepted for any name that isn't blank. The item and all that's in it are then with the person of that name, and nothing else moves. It remembers where the item came from, and passing it on doesn't change that.

**The tree** (src/outline.stet, src/look.stet)
- With nothing folded, the tree's rows have every room and item exactly once. Folded or not, each row's depth puts it under what it's really in.
- The text that says where an item is begins with its outermost container's room, or with the person who has that.

**Audits** (src/audit.stet)
- The missing list has just the room's items, at any depth, whose tags weren't scanned, each once. The unexpected list has just the scanned tags that no item in the room has.
- Every scan counts, except a blank, a repeat and the room's own tag. Undo forgets just the latest one that counted, and the lists are up to date after either.
- When an audit takes up a newer inventory, it keeps all its scans, in order, and works out its lists again. It can do that exactly when a room there has the audited room's tag.

**Bringing** (src/audit.stet, src/app/actions.stet)
- Afterwards, every scanned item that was in another room is in the audited one. Whatever was with a person or already in the room stays exactly where it was, and a loan keeps its origin.
- A scanned item from another room goes directly in this one, unless it's inside another that's brought. Everything else stays directly in what it was in.
- All the moves are written by one save.

**Choosing a destination** (src/picker.stet)
- A search chooses a destination for you in just two cases: the text is its whole tag, or there's no text and it's where a checked-out item came from, and no person has that.
- It never chooses something that a person has, at any depth, unless the text is its tag.

**Saving** (src/app/saving.stet, src/store.stet, src/main.stet)
- Only one function saves changes. It reports a change as done exactly when the save succeeded, and the program then holds the inventory that it saved.
- A save is refused if it finds anything in the file but what this copy last read or wrote, or if it finds no file once this copy has read or written one.
- The only other thing that writes the file is the function behind Ctrl-S. It writes just the inventory and the records that the program holds, and never over a file that exists.

**Recording** (src/app.stet, src/app/saving.stet, src/history.stet, src/record.stet, src/view.stet)
- The save that writes a change also writes every record that this copy holds, unaltered and in order. The program then holds the records that it saved.
- Each entry that the command says it changed gets exactly one `made` record in that save, under this copy's login name. An entry that's just as it was gets none, and if nothing changed, no record is added at all.
- A running copy never drops a record that it holds, whatever it loads or saves. A file that lacks one isn't loaded.
- The history screen never saves a change.

Three things are checked on every call instead: that a chosen entry exists, that only items are moved or checked out, and that each new record follows from those before it.

## What's only tested
- **Comparing tags.** The proofs take "the same tag" and "blank" from Unicode's name key, which ignores how an accented letter was typed. The tests show that it ignores case and spaces at the ends.
- **Keys and scans.** The proofs start from an entry that has been chosen, and from one scanned tag. The tests cover which item, container, origin or destination each key acts on, that no scan runs a command, that only Ctrl-D confirms bringing, and that only Ctrl-S writes a vanished file. They also cover how Esc is told from other keys, how typing or a paste is split into tags, and when a scan replaces the text before it.
- **The screen.** The proofs end at rows, lists and text. The tests cover sorting, folding and drawing those, searching again whenever the text changes, redrawing after a change, the counts that bringing shows, and which warnings are shown and for how long.
- **Whole commands.** The rules and saving are proved separately. The tests show that a move, a check-out, an addition, an edit or a deletion follows its rule and then saves the result, and that a change that can't be saved is dropped.
- **The file.** The tests cover what's in its text, that it reads back the same, and that a file which keeps every record is loaded. They show that a copy shows what it last read, how soon that happens, and that an audit goes on in it after an attempt to bring items. Taking turns with other copies and surviving a power cut are tested too, and rest on the standard library's `io.update` and `io.save_new`. Only copies on the same machine take turns, and a text editor doesn't.
- **Histories.** The tests cover what a record says and which entries get one, including each item that's brought, in the order scanned. They also cover all that a history shows: its lines, that each starts where the one before ended, their words and times, unrecorded changes, and what a scan finds.
- **Speed.** One script runs every command on 100,000 items, with no history and with 50,000 records. It prints its times, but doesn't fail if one is over a second. Another scans long tags among 100,000 names in several alphabets, and fails if a scan takes a second, not counting the save.

Besides fixed cases, the tests type generated runs of commands into the screen, with restarts and hand edits between them. They compare the tree, the file and every history with a plain model (src/plain.tests and src/plain_history.tests). Other generated runs send scans, pastes and Esc to each screen, or run two copies on a file that comes and goes. `stet test --scripts` runs them all.
