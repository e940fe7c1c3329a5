# Notes

## Open questions
- **When is a path "fully recorded"?** Here, when a planner has marked it complete and it lists at least one duct, one entrance and one exchange. An overhead or radio link has no duct, so its pole route or mast has to be registered as one.
- **Which pairs are "closest"?** Here, those with the fewest paths that aren't fully recorded, then the fewest shared facilities, then the lowest price. A gap in the records could hide any number of shared points, so it ranks below a known one. A duct, an entrance and an exchange each count as one.
- **What does a pair cost?** Here, the sum of its two circuits' monthly prices, however many calls the customer takes.
- **Are a backup's calls committed while it's idle?** Here they are, in full. One cut can send every customer to their backup at once.
- **May a pair that isn't separate be sold?** Here it may, if the order names each risk that the customer accepts. It's never called separate.

## Rules that must always hold
1. A pair is called separate only if both paths are fully recorded and share no listed facility.
2. The backup carries the customer's stated minimum number of calls by itself, and is never the main circuit.
3. Committed calls never exceed a circuit's capacity.
4. If a separate pair can carry the calls, I'm offered the cheapest. If none can, I'm offered the closest, with every shared point named.
5. Nobody is sold a shared point or an unrecorded path that they didn't accept.
6. A reroute lists every customer who lost their separation by it, and they stay listed until it's restored or their order is canceled.
7. Only planners change the network's records, and only salespeople change customers and orders. An admin may do both.
