# Notes

README.md explains the words that are used here.

## Rules that must always hold
1. A pair is called separate only if both paths are fully recorded and share no listed facility.
2. The backup carries the customer's stated minimum number of calls by itself, and is never the main circuit.
3. Committed calls never exceed a circuit's capacity.
4. If a separate pair can carry the calls, the cheapest is offered. If none can, the closest is offered, with every shared point named.
5. Nobody is sold a shared point or an unrecorded path that they didn't accept.
6. A customer whose pair has a risk that they didn't accept is always listed, as lost or as worsened and never both, and nobody else is. When a fully recorded path becomes unrecorded, that's every customer on the circuit. The reroute that brings the risk lists them, and they stay listed until no such risk is left, their order is canceled, or a move sells it anew with each of its pair's risks named.
7. Only planners change the network's records, and only salespeople change customers and orders. An admin may do both.
8. A token that's been revoked or replaced can't start a change, even by a request that was already on its way.
9. No address is added whose label differs from a recorded one only in the ways that comparing ignores.
10. A move happens whole or not at all, even in a race. The customer's calls are always committed exactly once on a main and once on a backup.
11. If nothing else has changed, an order can be moved to any pair in its quote, with those calls and that pair's risks accepted.
12. Every move that succeeds is recorded once, with who made it and the order just before and just after. Nothing alters that record, and it only goes when the order is canceled.
13. A facility keeps its code, and stays in every path that lists it.
14. A refused correction changes nothing.
15. A reroute that gives a version never overwrites a later reroute, even in a race.

## Other rules

### The network
- A facility's code, and a circuit's reference, is 1 to 64 of A-Z, 0-9, - and _. Each is unique across the network.
- A facility that's named twice in a path is kept once.
- An overhead or radio link has no duct, so its pole route or mast has to be registered as one before its path can be fully recorded.
- A corrected facility is shown as corrected everywhere, and no history of that is kept.
- `would_leave_gap` applies even to a circuit with no orders. The error counts the circuits and names the oldest. A correction never unmarks a path, so a planner first adds the missing facility to each path, or marks it as not fully recorded.
- A circuit's capacity can't be cut below its committed calls.
- A `path_version` starts at 1. Every reroute that succeeds adds 1, even to the same path, and nothing else changes it.
- A reroute's `path_version` that's null, or isn't a positive integer below 2^63, gets 400. `path_changed` comes after 404, and before `unknown_facility` and `path_has_gap`.

### Labels and names
- Addresses and customers can't be changed or removed. Two customers can have one name.
- A new label, customer's name or account's name needs something besides white space and zero-width characters.
- A label is shown as it was typed, but comparing and searching ignore these differences:
  - Zero-width characters (U+00AD, U+061C, U+200B to U+200F, U+202A to U+202E, U+2060, U+2066 to U+2069 and U+FEFF) are left out. Then each run of white space counts as one space, or as none at either end.
  - Case is ignored, and so is how an accent was typed. I, i, İ and ı are one letter, however the dot was typed.
  - U+2018 and U+2019 count as a straight apostrophe, and U+2010 to U+2014 as a hyphen.
  - Accents are ignored on Greek letters alone, including the diaeresis and breathings. An iota subscript counts as the letter iota, which it becomes in capitals.

### Quotes
- A pair costs the sum of its two circuits' monthly prices, however many calls the customer takes. An order's `monthly_change_cents` is from today's price of its two circuits.
- The closest pairs are those with the fewest unrecorded paths, then the fewest shared facilities, then the lowest price. A duct, an entrance and an exchange each count as one. Pairs that tie go by the age of their newer circuit, oldest first.
- If either circuit of a pair could be the main one, that's the one with more calls free, or else the older. But in an order's quote, a circuit that the order is on keeps its role.
- A quote holds no calls, and is empty if no two circuits have room.

### Orders and moves
- `backup_calls` is at least 1, and may be more than `calls`. They're committed in full, even while the backup is idle.
- A sale accepts the risks that its pair really has, and naming others accepts nothing. An accepted shared facility that goes and comes back is still accepted, unless the pair was separate in between.
- An unrecorded path is only accepted until that circuit is fully recorded. If it becomes unrecorded again, that risk is unaccepted until a new sale names it. The order's other accepted risks stay.
- A move is refused as a new order would be, and in the same order. So one circuit that's named as both main and backup gets `same_circuit`, even if it's at another address.
- In a move or an order's quote, a null or an empty value doesn't count as left out, and gets 400.
- A move that changes nothing is recorded too. A refused move, or a retry that gets its first reply, isn't.

### Limits
There can be 200 circuits at an address, 500 facilities in a path and 1,000 orders on a circuit. A number of calls is at most 1,000,000, and a price at most 10^12 cents a month. A label or a customer's name has at most 200 characters, an account's name 100, and a description 500.
