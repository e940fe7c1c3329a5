# Notes

## Rules that must always hold
1. A pair is called separate only if both paths are fully recorded and share no listed facility.
2. The backup carries the customer's stated minimum number of calls by itself, and is never the main circuit.
3. Committed calls never exceed a circuit's capacity.
4. If a separate pair can carry the calls, I'm offered the cheapest. If none can, I'm offered the closest, with every shared point named.
5. Nobody is sold a shared point or an unrecorded path that they didn't accept.
6. A reroute lists every customer who lost their separation by it, and they stay listed until it's restored or their order is canceled.
7. Only planners change the network's records, and only salespeople change customers and orders. An admin may do both.
8. A token that's been revoked or replaced can't start a change, even by a request that was already on its way.
9. A customer whose pair has a risk that they didn't accept is always listed, as lost or as worsened and never both, until that risk goes or the order is canceled. Nobody else is listed.
10. No address is added whose label differs from a recorded one only in case, spacing or zero-width characters.

## Other rules
- Everyone who signs in may read the whole network, and every customer and order.
- A path may only name registered facilities. One that's named twice is kept once.
- A path is fully recorded when a planner has marked it complete and it lists at least one duct, one entrance and one exchange. An overhead or radio link has no duct, so its pole route or mast has to be registered as one.
- No other program has written paths, so those from before the database's own check aren't read again.
- A facility's code, and a circuit's reference, is 1 to 64 of A-Z, 0-9, - and _. Each is unique across the network.
- Facilities, addresses and customers can't be changed or removed.
- When labels are compared or searched, zero-width characters (U+200B to U+200D, U+2060 and U+FEFF) are ignored, and then each run of white space counts as one space. Case, spaces at the ends and how an accent was typed are ignored too. A label is shown as it was typed.
- Twin addresses that an earlier build recorded both stay, with their own circuits and orders. Two customers can have one name.
- A new label, customer's name or account's name needs something besides white space and zero-width characters. Blank ones that are already stored can still be read.
- Circuits are only paired at one address.
- A pair costs the sum of its two circuits' monthly prices, however many calls the customer takes.
- The closest pairs are those with the fewest paths that aren't fully recorded, then the fewest shared facilities, then the lowest price. A duct, an entrance and an exchange each count as one.
- A quote lists two circuits once. If either could be the main one, that's the one with more calls free, or else the older. Pairs that tie go by the age of their newer circuit, oldest first.
- A quote holds no calls and no price, and is empty if no two circuits have room. A circuit that's at its limit of orders has no room, whatever calls it has free. An order doesn't record a price.
- `backup_calls` is at least 1, and may be more than `calls`. They're committed in full, even while the backup is idle.
- A pair that isn't separate may be sold, if the order names each of its risks. It's never called separate.
- An order accepts the risks that its pair really has when it's sold, and naming others accepts nothing. An accepted risk that goes and comes back is still accepted. Once the order has been separate, none is.
- An order is worsened while it's `never_separate` and has an unaccepted risk. Its standing doesn't change.
- Customers share a circuit up to its capacity, which can't be cut below its committed calls.
- An order can't be edited. To move a customer, place a new order and cancel the old one. A canceled order is deleted.
- A reroute is never refused for its effect on customers, and their calls stay committed.
- A path that's no longer fully recorded loses its customers their separation, even with nothing known to be shared.
- An order that was never separate is like any other once a reroute makes it separate.
- A retried write gets its first reply, so a retried order can still read `separate` after a reroute has spoiled it. If that reply can't be sent again, the retry gets 409.
- Limits: 200 circuits at an address, 500 facilities in a path, 1,000 orders on a circuit, 1,000,000 calls, 10^12 cents a month, 200 characters in a label or a customer's name, 100 in an account's name, and 500 in a description.
