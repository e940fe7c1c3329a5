# Notes

## Rules that must always hold
1. A pair is called separate only if both paths are fully recorded and share no listed facility.
2. The backup carries the customer's stated minimum number of calls by itself, and is never the main circuit.
3. Committed calls never exceed a circuit's capacity.
4. If a separate pair can carry the calls, I'm offered the cheapest. If none can, I'm offered the closest, with every shared point named.
5. Nobody is sold a shared point or an unrecorded path that they didn't accept.
6. A reroute lists every customer who lost their separation by it, and they stay listed until it's restored, their order is canceled, or a move sells it anew.
7. Only planners change the network's records, and only salespeople change customers and orders. An admin may do both.
8. A token that's been revoked or replaced can't start a change, even by a request that was already on its way.
9. A customer whose pair has a risk that they didn't accept is always listed, as lost or as worsened and never both, until that risk goes, the order is canceled, or a move sells it anew. Nobody else is listed.
10. No address is added whose label differs from a recorded one only in the ways that comparing ignores.
11. A move happens whole or not at all, even in a race. The customer's calls are always committed exactly once on a main and once on a backup.
12. No move takes a customer off the lost or worsened list, unless their pair is then separate or the move named each of its risks.
13. If nothing else has changed, an order can be moved to any pair in its quote, with those calls and that pair's risks accepted.
14. Every move that succeeds is recorded once, with who made it and the order just before and just after. Nothing alters that record, and it only goes when the order is canceled.
15. A facility keeps its code, and stays in every path that lists it.
16. A refused correction changes nothing.
17. A reroute that gives a version never overwrites a later reroute, even in a race.
18. When a fully recorded path becomes unrecorded, every order on that circuit is then listed as lost or worsened.

## Other rules
- Everyone who signs in may read the whole network, and every customer and order.
- A path may only name registered facilities. One that's named twice is kept once.
- A path is fully recorded when a planner has marked it complete and it lists at least one duct, one entrance and one exchange. An overhead or radio link has no duct, so its pole route or mast has to be registered as one.
- No other program has written paths, so those from before the database's own check aren't read again.
- A facility's code, and a circuit's reference, is 1 to 64 of A-Z, 0-9, - and _. Each is unique across the network.
- A facility's kind and description can be corrected, and no history of that is kept. It's then shown as corrected everywhere, and a path that's entered later goes by its new kind.
- A correction gets 409 `would_leave_gap` if a fully recorded path has no other facility of the old kind, even on a circuit with no orders. The error counts those circuits and names the oldest. A correction never unmarks a path, so a planner first adds the missing facility to each path, or marks it as not fully recorded.
- Facilities, addresses and customers can't be removed, and addresses and customers can't be changed.
- When labels are compared or searched, zero-width characters (U+00AD, U+061C, U+200B to U+200F, U+202A to U+202E, U+2060, U+2066 to U+2069 and U+FEFF) are ignored, and then each run of white space counts as one space. Case, spaces at the ends and how an accent was typed are ignored too. A label is shown as it was typed.
- In comparing and searching, I, i, İ and ı are one letter, however the dot was typed. U+2018 and U+2019 count as a straight apostrophe, and U+2010 to U+2014 as a hyphen.
- Accents on Greek letters are ignored too, including the diaeresis and breathings. An iota subscript counts as the letter iota, which it becomes in capitals. Accents on other letters count.
- Twin addresses that an earlier build recorded both stay, with their own circuits and orders. Two customers can have one name.
- A new label, customer's name or account's name needs something besides white space and zero-width characters. Blank ones that are already stored can still be read.
- Circuits are only paired at one address.
- A pair costs the sum of its two circuits' monthly prices, however many calls the customer takes.
- The closest pairs are those with the fewest paths that aren't fully recorded, then the fewest shared facilities, then the lowest price. A duct, an entrance and an exchange each count as one.
- A quote lists two circuits once. If either could be the main one, that's the one with more calls free, or else the older. Pairs that tie go by the age of their newer circuit, oldest first.
- An order's own quote is the one that its address would get if the order were canceled. But if either circuit of a pair could be the main one, a circuit that the order is on keeps its role. A change in price is from today's price of the order's two circuits.
- A quote holds no calls and no price, and is empty if no two circuits have room. A circuit that's at its limit of orders has no room, whatever calls it has free. An order doesn't record a price.
- `backup_calls` is at least 1, and may be more than `calls`. They're committed in full, even while the backup is idle.
- A pair that isn't separate may be sold, if the order names each of its risks. It's never called separate.
- An order accepts the risks that its pair really has when it's sold, and naming others accepts nothing. An accepted shared facility that goes and comes back is still accepted. Once the order has been separate since its latest sale, no risk is.
- An unrecorded path is only accepted until that circuit is fully recorded. If it becomes unrecorded again, that risk is unaccepted until a new sale names it. The order's other accepted risks stay.
- An earlier build's order keeps its acceptance of a path only if that path is unrecorded at the upgrade.
- An order is worsened while it's `never_separate` and has an unaccepted risk. Its standing doesn't change.
- Customers share a circuit up to its capacity, which can't be cut below its committed calls.
- A move changes an order's circuits, calls or accepted risks, and never its id, customer or address. Its room, and the limit on a circuit's orders, are judged as if the order were canceled.
- A move is refused as a new order would be, and in the same order. So one circuit that's named as both main and backup gets `same_circuit`, even if it's at another address.
- A move that keeps the same two circuits, in either role, and has no `accepted_risks` sells no risk. It's never refused for one, and the standing and accepted risks stay as they are.
- Any other move is a new sale. It has to name every risk of its pair, even one that was accepted before, and the order's past no longer counts. `never_separate` means not separate since the latest sale.
- A move, or an order's quote, takes the order's own value for what's left out. A null or an empty value isn't left out, and gets 400.
- A move that changes nothing is recorded too. A refused move, or a retry that gets its first reply, isn't. The record doesn't stop a circuit from being withdrawn.
- A canceled order is deleted.
- A circuit's `path_version` starts at 1, as does that of each circuit from before there were versions. Every reroute that succeeds adds 1, even to the same path, and nothing else changes it.
- A reroute's `path_version` that's null, or isn't a positive integer below 2^63, gets 400. `path_changed` comes after 404, and before `unknown_facility` and `path_has_gap`.
- A reroute is never refused for its effect on customers, and their calls stay committed.
- A path that's no longer fully recorded loses its customers their separation, even with nothing known to be shared.
- An order that was never separate is like any other once a reroute makes it separate.
- A retried write gets its first reply, so a retried order can still read `separate` after a reroute has spoiled it. If that reply can't be sent again, the retry gets 409.
- Limits: 200 circuits at an address, 500 facilities in a path, 1,000 orders on a circuit, 1,000,000 calls, 10^12 cents a month, 200 characters in a label or a customer's name, 100 in an account's name, and 500 in a description.
