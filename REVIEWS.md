# Reviews

## 2027-01-07, second review, at 4177a31
No new bug. The code is as the review below found it, so its Turkish bug and its eight gaps still stand. I looked where it didn't.

### For the owner to decide
These are known or look deliberate. I tried each, and each could hurt someone. The worst is first.
1. **One planner's reroute can silently undo another's, and the pair is called separate again.** A backup's path was E2, D2, X2. One reroute added the main's duct D1, and the order was `lost`. A second, written from the old path, added D3 and so left out D1. It got 200, the order went back to `separate`, and the reply listed it in `gained_separation`. A reroute can't say which path it started from (`If-Match` is ignored), and no earlier path is kept.
2. **Accepting an unrecorded path also covers later ones.** A customer accepted a shared entrance and an unrecorded backup. The backup was then fully recorded through the main's duct, and they were listed as worsened. Rerouting it to an empty, unrecorded path took them off the list, with no sale, and the reply named nobody. NOTES.md says that an accepted risk that comes back is still accepted.
3. **An order goes through at a price that the customer wasn't quoted.** A pair was quoted at 200 cents, and its backup was then raised from 100 to 90,000. The order got 201, and its reply has no price. A risk that's new since the quote would have been refused.
4. **A Greek address can be recorded twice.** Greek drops its accents in capitals. `Οδός Αθηνάς 1` and `ΟΔΟΣ ΑΘΗΝΑΣ 1` both got 201, and a search for `ΑΘΗΝΑΣ` missed the first. I don't call it a bug, since the accents differ too, but decide it along with the Turkish one.
5. **Nothing in an order's records says who first sold it.** A move has its `account_id` and time. The first sale has neither, though that's where a customer first accepts a risk.
6. **A change of kind can be slower than README.md says, and on a huge network it never finishes.** I changed an exchange that every path lists to a duct, where each path has one other exchange. The last row got 503 with nothing else running, and again when it was resent. It changed nothing. During changes like the second row's, sales weren't held up, but other planners' writes waited up to 15 s.

   | Facilities registered | Paths that list it | Facilities in each | Time |
   |-|-|-|-|
   | 1,000 | 10,000 | 500 | 4 s |
   | 50,000 | 10,000 | 500 | 12 s |
   | 50,000 | 100,000 | 100 | 20 s |
   | 50,000 | 30,000 | 500 | 503 after 31 s |
7. **`GET /healthz` gets 200 while the database is away.** It still did after 15 s, while quotes and lists got 503. So a load balancer would keep sending callers to a copy that's cut off.
8. **An order's quote ignores a misspelled number of calls.** On circuits of 100 calls, `?backup_calls=900` had no pairs, but `?backup_call=900` offered one, for the order's own 1 call. A quote doesn't say which calls it's for. This is the earlier gap 8 in another route.

### What I tried
All of it ran against the built program on Postgres 15. The large networks were filled by SQL.
- **A failing database:** I cut its connections at random, about 3,200 times in 90 s, while six callers placed, moved, canceled and rerouted, retrying with keys. No order or move was lost or doubled, even after "it may have been done". One cut request got 500 and not 503. The service came back by itself after an outage.
- **Two builds at once:** the one at 36e0523 took a quarter of those calls, on the same database. Keys and a page's `next` worked across the two, and it went by a corrected kind.
- **A backup:** after `pg_dump` and a restore, the lists and moves read the same, and the database still refused to overfill a circuit. I restored with English sorting (ICU), and paging through codes such as `A-1`, `A_1` and `A1` missed none.
- **A large upgrade** from the build at 02937ec, with 100,000 addresses (nearly all twins) and 100,000 orders. It took under 7 s, alone or with three copies starting together.
- **Slow calls among quick ones:** reroutes of 990 orders on the longest paths, beside sales on the same circuit and elsewhere, and beside other planners. Also 20 salespeople at once on a nearly empty database. Nothing got a 5xx, and the longest wait was under 10 s.
- **Limits that meet:** 99,800 orders on one address's 200 longest paths, where no single request took over 1.4 s. Also an 11 MB quote that describes 3,500 shared facilities, and canceling an order with 10,000 moves.
- **Keys and paging:** empty, long and reused keys, a key after a refusal, a cancellation or a withdrawal, and a `next` that's made up or from another list.
- **Odd input:** nulls, repeats and wrong shapes inside `accepted_risks`, repeated query parameters, other content types, and Georgian, Korean and other labels, including ones that grow when they're normalized.

## 2027-01-07, at 7889688
One small bug. I found no wrong answer about separation, capacity or who is listed, and no lost data.

### Bug: a Turkish address can be recorded twice, and a search misses it
- **Input:** `POST /addresses` with the label `Işık Sokak 9`, and then with its capitals, `IŞIK SOKAK 9`. Or `İstiklal Caddesi 5`, then `GET /addresses?search=istiklal`, and then `İSTİKLAL CADDESİ 5`.
- **Right answer:** the second label gets 409 `address_taken`, and the search finds the address. Rule 10 in NOTES.md says that no address is added whose label differs only in case, and a search ignores case too. Neither makes an exception for a language.
- **What it did:** both labels got 201, in each pair, and the search found nothing. With two circuits on one path at the first twin, and a separate circuit at the second, the first's quote had only the pair that shares everything. An order for the separate pair got 422 `different_addresses`. Addresses can't be removed or merged.

It takes a dotted İ or a dotless ı. German ß, Greek final sigma and combining accents were all handled.

### For the owner to decide
These are known or look deliberate. I tried each, and each could hurt someone. The worst is first.
1. **A refused correction leaves a pair called separate.** A fully recorded path lists an entrance, HUT as its only duct, and an exchange. Correcting HUT to `exchange` gets 409 `would_leave_gap`, where the ticket says 200. The path's real duct is then known to be missing, but its pair is still quoted as separate, and no customer is listed, until a planner reroutes it. The error names one circuit however many there are (10,000 in one try), and no route lists the rest. This is the open question in NOTES.md.
2. **One duct under two codes is called separate.** `MILL-LANE…` and `MILL_LANE…` were both registered, and a pair with one in each path was quoted as separate.
3. **The upgrade hides an earlier harm.** Under the build at 02937ec, a customer accepted a shared duct, and was then rerouted into a shared exchange too. After the upgrade they have no unaccepted risk, and aren't listed as worsened. README.md warns of this.
4. **Any salesperson can erase an order's record of moves,** by canceling it. One salesperson moved an order, another canceled it, and its moves then got 404.
5. **An `Idempotency-Key` only lasts a day,** which neither README.md nor NOTES.md says. I made a stored key 25 hours old, and the retried `POST /orders` placed a second order and committed its calls again.
6. **A retry can read `separate` for an order that's `lost`.** I placed an order with a key, rerouted its backup onto the main's path, and retried.
7. **Labels that look alike make twin addresses.** `1 High St` was added again with a soft hyphen, and again with a direction mark, as pasted text can have. So was `O'Neil 1` with a curly apostrophe. A label of just a direction mark (U+200E) was taken too, though it shows as blank.
8. **A misspelled or empty filter is ignored.** `GET /orders?customer=5`, `?address_id=5` and `?standing=` each got 200, with no filter applied.

### What I tried
All of it ran against the built program, with two copies on one Postgres.
- **A model of my own,** written from the rules: 60 runs of 500 random steps, 12 at a time. They had quotes, orders, moves, reroutes, corrections, new terms, withdrawals, cancellations and the lost and worsened lists. Every reply agreed.
- **Races and restarts:** 12 callers on six circuits for 40 s, retrying with keys, while one copy was killed four times. No order or move was lost or doubled, no circuit was overfilled, and no path was left with a gap. Ten copies of one keyed order at once made one order.
- **Strangers:** missing and nearly right tokens, another account's key, and a token that was revoked while its request's body was held back.
- **Odd input:** codes such as `NULL` and `-`, nulls, repeated and unknown fields, NUL, half a surrogate pair, fractions, huge ids, and `%` and `\` in a search. Nothing got a 500.
- **The limits:** with 200 circuits of 500 facilities, a quote took 0.3 s, and 20 at once took under 2 s each. Rerouting a circuit whose 1,000 orders have 199 different backups took 1.4 to 4.2 s.
- **A large network,** filled by SQL with 100,000 circuits and 50,000 orders. A change of kind took up to 1.4 s. With circuits being added meanwhile it took up to 6.4 s, and an addition up to 1.4 s. Other requests took about 0.01 s.
- **An upgrade** from the build at 02937ec, with twin addresses, a lost order and one that was never separate.
