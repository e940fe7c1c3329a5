# Notes

## Open questions
- **When is a path "fully recorded"?** Here, when a planner has marked it complete and it lists at least one duct, one entrance and one exchange. An overhead or radio link has no duct, so its pole route or mast has to be registered as one.
- **Which pairs are "closest"?** Here, those with the fewest paths that aren't fully recorded, then the fewest shared facilities, then the lowest price. A gap in the records could hide any number of shared points, so it ranks below a known one. A duct, an entrance and an exchange each count as one.
- **What does a pair cost?** Here, the sum of its two circuits' monthly prices, however many calls the customer takes.
- **Are a backup's calls committed while it's idle?** Here they are, in full. One cut can send every customer to their backup at once.
- **May a pair that isn't separate be sold?** Here it may, if the order names each risk that the customer accepts. It's never called separate.
- **Should a reroute list a customer who was never separate, if it adds to their risks?** Here it doesn't, since they had no separation to lose. So one who accepted a shared exchange can be moved into a shared duct with nobody told, though their order shows its risks as they are now. Listing them would need each order to keep the risks that were accepted.
- **Should a retried write show things as they are now?** Here it gets its first reply, so an order can still read `separate` after a reroute has spoiled it. If that reply can't be sent again, it gets 409, and a planner then can't tell this reroute's losses from earlier ones. The alternative is to keep the orders' ids, and make each reply afresh.
- **Has another program ever written paths to the database?** Here it's assumed not, so paths from before the database's own check aren't read again. One that's wrongly marked fully recorded could be quoted as separate, and a change to its terms gets 500 until it's rerouted. The alternative is a migration that marks such paths as having gaps, and their orders as lost.

## Rules that must always hold
1. A pair is called separate only if both paths are fully recorded and share no listed facility.
2. The backup carries the customer's stated minimum number of calls by itself, and is never the main circuit.
3. Committed calls never exceed a circuit's capacity.
4. If a separate pair can carry the calls, I'm offered the cheapest. If none can, I'm offered the closest, with every shared point named.
5. Nobody is sold a shared point or an unrecorded path that they didn't accept.
6. A reroute lists every customer who lost their separation by it, and they stay listed until it's restored or their order is canceled.
7. Only planners change the network's records, and only salespeople change customers and orders. An admin may do both.
8. A token that's been revoked or replaced can't start a change, even by a request that was already on its way.

## Other rules
- Everyone who signs in may read the whole network, and every customer and order.
- A path may only name registered facilities. One that's named twice is kept once.
- A facility's code, and a circuit's reference, is 1 to 64 of A-Z, 0-9, - and _. Each is unique across the network.
- Facilities, addresses and customers can't be changed or removed.
- Two addresses can't have labels that differ only in case or in spaces at the ends. Two customers can have one name.
- Circuits are only paired at one address.
- A quote lists two circuits once. If either could be the main one, that's the one with more calls free, or else the older. Pairs that tie go by the age of their newer circuit, oldest first.
- A quote holds no calls and no price, and is empty if no two circuits have room. A circuit that's at its limit of orders has no room, whatever calls it has free. An order doesn't record a price.
- `backup_calls` is at least 1, and may be more than `calls`.
- Customers share a circuit up to its capacity, which can't be cut below its committed calls.
- An order can't be edited. To move a customer, place a new order and cancel the old one. A canceled order is deleted.
- A reroute is never refused for its effect on customers, and their calls stay committed.
- A path that's no longer fully recorded loses its customers their separation, even with nothing known to be shared.
- An order that was never separate is like any other once a reroute makes it separate.
- Limits: 200 circuits at an address, 500 facilities in a path, 1,000 orders on a circuit, 1,000,000 calls, 10^12 cents a month, 200 characters in a label or a customer's name, 100 in an account's name, and 500 in a description.
