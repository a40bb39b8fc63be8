# Nested Asset Custody

Tracks tagged assets inside cases, inside carts, inside rooms, on a full-screen tree.
