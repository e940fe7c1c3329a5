# Reviews

## 2027-01-07, at 7889688
One small bug. I found no wrong answer about separation, capacity or who is listed, and no lost data.

### Bug: a Turkish address can be recorded twice, and a search misses it
- **Input:** `POST /addresses` with the label `Işık Sokak 9`, and then with its capitals, `IŞIK SOKAK 9`. Or `İstiklal Caddesi 5`, then `GET /addresses?search=istiklal`, and then `İSTİKLAL CADDESİ 5`.
- **Right answer:** the second label gets 409 `address_taken`, and the search finds the address. Rule 10 in NOTES.md says that no address is added whose label differs only in case, and a search ignores case too. Neither makes an exception for a language.
- **What it did:** both labels got 201, in each pair, and the search found nothing. With two circuits on one path at the first twin, and a separate circuit at the second, the first's quote had only the pair that shares everything. An order for the separate pair got 422 `different_addresses`. Addresses can't be removed or merged.

It takes a dotted İ or a dotless ı. German ß, Greek final sigma and combining accents were all handled.

### For the owner to decide
These are known or look deliberate. I tried each, and each could hurt someone. The worst is first.
1. **A refused correction leaves a pair called separate.** A fully recorded path lists an entrance, HUT as its only duct, and an exchange. Correcting HUT to `exchange` gets 409 `would_leave_gap`, where the ticket says 200. The path's real duct is then known to be missing, but its pair is still quoted as separate, and no customer is listed, until a planner reroutes it. The error names one circuit however many there are (10,000 in one try), and no route lists the rest. This is the open question in NOTES.md.
2. **One duct under two codes is called separate.** `MILL-LANE…` and `MILL_LANE…` were both registered, and a pair with one in each path was quoted as separate.
3. **The upgrade hides an earlier harm.** Under the build at 02937ec, a customer accepted a shared duct, and was then rerouted into a shared exchange too. After the upgrade they have no unaccepted risk, and aren't listed as worsened. README.md warns of this.
4. **Any salesperson can erase an order's record of moves,** by canceling it. One salesperson moved an order, another canceled it, and its moves then got 404.
5. **An `Idempotency-Key` only lasts a day,** which neither README.md nor NOTES.md says. I made a stored key 25 hours old, and the retried `POST /orders` placed a second order and committed its calls again.
6. **A retry can read `separate` for an order that's `lost`.** I placed an order with a key, rerouted its backup onto the main's path, and retried.
7. **Labels that look alike make twin addresses.** `1 High St` was added again with a soft hyphen, and again with a direction mark, as pasted text can have. So was `O'Neil 1` with a curly apostrophe. A label of just a direction mark (U+200E) was taken too, though it shows as blank.
8. **A misspelled or empty filter is ignored.** `GET /orders?customer=5`, `?address_id=5` and `?standing=` each got 200, with no filter applied.

### What I tried
All of it ran against the built program, with two copies on one Postgres.
- **A model of my own,** written from the rules: 60 runs of 500 random steps, 12 at a time. They had quotes, orders, moves, reroutes, corrections, new terms, withdrawals, cancellations and the lost and worsened lists. Every reply agreed.
- **Races and restarts:** 12 callers on six circuits for 40 s, retrying with keys, while one copy was killed four times. No order or move was lost or doubled, no circuit was overfilled, and no path was left with a gap. Ten copies of one keyed order at once made one order.
- **Strangers:** missing and nearly right tokens, another account's key, and a token that was revoked while its request's body was held back.
- **Odd input:** codes such as `NULL` and `-`, nulls, repeated and unknown fields, NUL, half a surrogate pair, fractions, huge ids, and `%` and `\` in a search. Nothing got a 500.
- **The limits:** with 200 circuits of 500 facilities, a quote took 0.3 s, and 20 at once took under 2 s each. Rerouting a circuit whose 1,000 orders have 199 different backups took 1.4 to 4.2 s.
- **A large network,** filled by SQL with 100,000 circuits and 50,000 orders. A change of kind took up to 1.4 s. With circuits being added meanwhile it took up to 6.4 s, and an addition up to 1.4 s. Other requests took about 0.01 s.
- **An upgrade** from the build at 02937ec, with twin addresses, a lost order and one that was never separate.
