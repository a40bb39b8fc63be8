# Nested Asset Custody

Tracks tagged assets inside cases, inside carts, inside rooms, on a full-screen tree. Moving a container moves its contents, and no container can end up inside itself. Every change is recorded, so you can see where an item has been and who had it.

    stet release -o out/custody
    cp examples/school.json /tmp/school.json
    out/custody /tmp/school.json

Type `think` and Enter to find the ThinkPad. Then press Ctrl-P, type `libr` and press ↓ and Enter, and its case goes to the library, charger and all. To start from nothing, name a file that doesn't exist yet. Each change is saved as it's made, and several people on one machine can have the file open.

A scan on the tree only looks its tag up. Every command is a control key, so a tag's letters can't run one. To give a destination, scan or type its whole tag, or type part of it and choose a match with ↓. Scanners that end tags with Ctrl-C or Ctrl-D (ETX or EOT) aren't supported.

A tab or a line break ends what you give to Find, a move, a check-in, a check-out or a history, and the next scan replaces it. Only Enter acts on it, and a paste never does.

You can scan straight after Esc, with one limit. A terminal sends some keys as Esc and more, so a scan that completes one is taken as that key, followed by the rest of the scan, and nothing is cancelled. That's a tag that begins with a capital `O` and then one of `A B C D F H M P Q R S a b c d`, such as `OB-1` (↓) or `OM-1` (the keypad's Enter), and some that begin with `[`. Before scanning one of those, wait until the screen has answered Esc.

| Key | What it does |
|-|-|
| ↑ ↓ | Select a row |
| ← → | Fold or unfold the selection |
| Ctrl-F, Ctrl-U | **F**old or **u**nfold everything |
| Type, scan or paste | Find something by part of its tag or name. `/` opens Find with no text |
| Ctrl-T, Ctrl-P | Move (**t**ransfer) the selection, or its **p**arent: the container that it's in |
| Ctrl-O, Ctrl-G | Check the selection **o**ut to a person, or check it in (**g**ive it back). Enter returns it to where it came from, unless someone now has that |
| Ctrl-A | **A**udit the selection's room. Scan, type or paste tags, and the missing and unexpected ones are listed |
| Ctrl-T in an audit, then Ctrl-D | Bring the unexpected items into the room. Unknown tags, rooms and what's with a person are left alone. A container comes with all that's in it, and a scanned item inside it stays there |
| Ctrl-Y | Show the selection's histor**y**. ↑ ↓, Page Up and Page Down scroll it. Scan or type a whole tag, even a former one, or a borrower's name, and Enter, to see another |
| Ctrl-R, Ctrl-N | Add a **r**oom, or a **n**ew item |
| Ctrl-E | **E**dit the selection |
| Ctrl-X, then Ctrl-D | **D**elete the selection, if it's empty |
| Ctrl-S | If the tree says that the file is gone, or you've moved away one that lacks records, **s**ave it again from the screen. That may lack colleagues' latest changes |
| Esc, Ctrl-Q | Cancel, or **q**uit |

The file is JSON, as in [examples/school.json](examples/school.json), so an existing list can be converted to it. Entries can be in any order. An item is `in` a tag or `with` a person, and `from` is where a checked-out item came from.

## History
Each line gives the local time, the login name (from USER or LOGNAME) and what happened. An item's history includes the moves of the containers that it was in at the time. A room's or a person's has whatever entered or left.

The records follow the entries in the file, under `history`. A change that was `made` in the program has one. What's `found` is in the entries and in no earlier record. It's noted along with the next change, so the first change notes every entry.

You can still add, move and remove entries by hand, and the entries are then the truth. An item whose place doesn't follow from its previous line says that a change wasn't recorded. There are two limits:
- **A tag that's changed by hand counts as a new entry.** The old tag still finds the old history. Use Ctrl-E to keep them together.
- **Leave `history` alone.** Each record builds on those before it, and a file is refused if one doesn't follow. An earlier version of the program refuses a file that has a history.

If the file is replaced by one that lacks a record, such as an older copy, the program keeps what it has, warns, and refuses changes. Restart to accept the file, or move it away and press Ctrl-S. **Only a running copy that holds the lost records can notice.** One that starts afterwards, or hadn't loaded them yet, takes the file as it is.

## What's proved
These hold for every inventory, including one that's read from a file.

**Nesting** (src/inventory.stet)
- No container is ever inside itself.
- A move of an item is refused exactly when the destination is the item itself or lies anywhere inside it, and a refused move changes nothing.
- Every item is directly in exactly one room or other item, or with one person, and that location exists.
- An item is in the same room, or with the same person, as every container around it.
- A move puts the item in its destination, and leaves the same things inside it. They all end up in the destination's room, and nothing else changes location or room.

**Tags and loans** (src/inventory.stet)
- A tag finds the entry that has it, and nothing else. No tag is blank, and no two are the same.
- Adding or editing is refused exactly when the tag is blank or is another entry's, and deleting exactly when something is inside. A refusal changes nothing, and every other entry always keeps its kind, tag, name and location.
- A check-out is accepted for any name that isn't blank. The item and all that's in it are then with the person of that name, and nothing else moves. It remembers where the item came from, and passing it on doesn't change that.

**The tree** (src/outline.stet, src/look.stet)
- With nothing folded, the tree's rows have every room and item exactly once. Folded or not, each row's depth puts it under what it's really in.
- The text that says where an item is begins with its outermost container's room, or with the person who has that.

**Audits** (src/audit.stet)
- The missing list has just the room's items, at any depth, whose tags weren't scanned, each once. The unexpected list has just the scanned tags that no item in the room has. Neither shows what colleagues change during the audit, until you confirm bringing items.
- Every scan counts, except a blank, a repeat and the room's own tag. Undo forgets just the latest one that counted, and the lists are up to date after either.
- When an audit takes up a newer inventory, it keeps all its scans, in order, and works out its lists again. It can do that exactly when a room there has the audited room's tag.

**Bringing** (src/audit.stet, src/app/actions.stet)
- Afterwards, every scanned item that was in another room is in the audited one. Whatever was with a person or already in the room stays exactly where it was, and a loan keeps its origin.
- A scanned item from another room goes directly in this one, unless it's inside another that's brought. Everything else stays directly in what it was in.
- All the moves are written by one save. That each gets its record, in the order scanned, is only tested.

**Choosing a destination** (src/picker.stet)
- A search chooses a destination for you in just two cases: the text is its whole tag, or there's no text and it's where a checked-out item came from, and no person has that. That it runs again whenever the text changes is only tested.
- It never chooses something that a person has, at any depth, unless the text is its tag.

**Saving** (src/app/saving.stet, src/store.stet, src/main.stet)
- Only one function saves changes. It reports a change as done exactly when the save succeeded, and the program then holds the inventory that it saved.
- A save is refused if it finds anything in the file but what this copy last read or wrote, or if it finds no file once this copy has read or written one.
- The only other thing that writes the file is the function behind Ctrl-S. It writes just the inventory and the records that the program holds, and never over a file that exists.

**Recording** (src/app.stet, src/app/saving.stet, src/history.stet, src/record.stet, src/view.stet)
- The save that writes a change also writes every record that this copy holds, unaltered and in order. The program then holds the records that it saved.
- Each entry that the command says it changed gets exactly one `made` record in that save, under this copy's login name. An entry that's just as it was gets none, and if nothing changed, no record is added at all.
- A running copy never drops a record that it holds, whatever it loads or saves. A file that lacks one isn't loaded.
- The history screen never saves a change.

## Where the proofs stop
- They take "the same tag" and "blank" from Unicode's name key. That it ignores case and spaces at the ends is only tested. It also ignores how an accented letter was typed.
- They end at rows, lists and text. Sorting and drawing those, and redrawing the tree after a change, are only tested.
- They start from an entry that has been chosen, and from one scanned tag. That no scan on the tree or in an audit runs a command, that only Ctrl-D confirms bringing, that the keys act on the item you chose, that Enter takes the chosen destination, that only Ctrl-S writes a vanished file, how Esc is told from other keys, and how typing or a paste is split into tags, are only tested.
- They don't say what's in the file's text, or that it reads back the same. That's only tested. So are taking turns with other copies and surviving a power cut, which rest on the standard library's `io.update` and `io.save_new`. Only copies on the same machine take turns, and a text editor doesn't.
- The rules and saving are proved separately. That a move, a check-out, an addition, an edit or a deletion follows its rule and then saves the result is only tested.
- That a copy shows what it last read from the file, that an audit goes on in that after an attempt to bring items, and that a copy drops a change that it couldn't save, is only tested.
- What a record says, and which entries a command acted on, are only tested. So is all that a history shows: which lines it has, that each starts where the one before ended, their words and times, unrecorded changes, and what a scan finds.

It's checked at run time that a chosen entry exists, that only items are moved or checked out, and that each new record follows from those before it.

## What's only tested
Besides those: searching, folding, which container Ctrl-P moves, which origin a check-in is opened with, the counts that bringing shows, when a scan replaces the text before it, that a file which keeps every record is loaded, which warnings are shown and for how long, and how soon a colleague's changes are loaded.

Generated runs of moves, check-outs, check-ins, additions, edits, deletions, audits and restarts are typed into the screen, with hand edits between them. After each step, the tree and the file's entries are compared with a plain model (src/plain.tests), and the records have to have only grown. After each run, every history is compared with a plain one (src/plain_history.tests). Its audits have unknown tags, rooms' tags, other spellings, pasted lists, each way to end a tag, undo and bringing. Its loans have origins that are renamed, deleted, lent or put inside the item while it's out. Generated runs of scans are sent to the tree, to a move, to an audit and to a history, and two copies are run on a file that comes and goes, or is put back as it was earlier. Typing and pastes are sent to each input, and Esc to each screen with a scan close behind it. Small hand-written files are compared with a plain check of the rules. Saving is tried with power cuts and with several copies at once, and every command, including bringing 1,000 items and all of them, is run on 100,000 items, with no history and with 50,000 records. That run prints its times, but doesn't fail if one is over a second. Another scans long tags among 100,000 names in several alphabets, and fails if a scan takes a second, not counting the save.
