# Nested Asset Custody

Tracks tagged assets inside cases, inside carts, inside rooms, on a full-screen tree. Moving a container moves its contents, and no container can end up inside itself.

    stet release -o out/custody
    cp examples/school.json /tmp/school.json
    out/custody /tmp/school.json

Type `/think` and Enter to find the ThinkPad. Then type `M`, `library` and Enter, and its case goes to the library, charger and all. To start from nothing, name a file that doesn't exist yet. Each change is saved as it's made, and several people can have the file open.

| Key | What it does |
|-|-|
| ↑ ↓ | Select a row |
| ← →, `-` `+` | Fold or unfold the selection, or everything |
| `/` | Find something by part of its tag or name |
| `m`, `M` | Move the selection, or the container that it's in |
| `o`, `i` | Check the selection out to a person, or back in |
| `a` | Audit the selection's room. Scan, type or paste tags, and the missing and unexpected ones are listed |
| `r`, `n` | Add a room, or an item |
| `e`, `d` | Edit the selection, or delete it if it's empty |
| Esc, `q` | Cancel, or quit |

The file is JSON, as in [examples/school.json](examples/school.json), so an existing list can be converted to it. Entries can be in any order. An item is `in` a tag or `with` a person, and `from` is where a checked-out item came from.

## What's proved
These hold for every inventory, including one that's read from a file (src/inventory.stet):
- No container is ever inside itself.
- A move of an item is refused exactly when the destination is the item itself or lies anywhere inside it, and a refused move changes nothing.
- Every item is directly in exactly one room or other item, or with one person, and that location exists.
- An item is in the same room, or with the same person, as every container around it.
- A move puts the item in its destination, and leaves the same things inside it. They all end up in the destination's room, and nothing else changes location or room.

## What's only tested
That the keys act on the item you chose, and all that the screen shows. So are finding, checking out and in, audits, and reading, saving and sharing the file. Generated runs of moves, check-outs and audits are typed into the screen and compared with a plain model. Saving is tried with power cuts and with several copies at once, and every command is run on 100,000 items.
