# Truly Separate Backup Lines

Two phone lines give a business little protection if one backhoe can cut both. This HTTP service, which keeps its data in Postgres, helps a telephone provider sell a main and a backup circuit with no duct, building entrance or exchange in common.

Planners record the circuits at each address, and the path that each one takes. A salesperson asks for a quote, gets the cheapest separate pairs or else the closest, and places an order. When a planner later *reroutes* a circuit, by recording a new path for it, the service lists the customers whom that puts at risk. A salesperson can then *move* their order to a better pair.

## The words that it uses
A *facility* is a duct, an entrance or an exchange, and a *path* lists those that a circuit passes through. A path is *fully recorded* if a planner has marked it as complete, which needs at least one facility of each kind. Otherwise it's *unrecorded*, and could run anywhere.

A pair's *risks* are the facilities that its two paths share, and any of those paths that's unrecorded. A pair with no risks is *separate*. Any other pair is only sold if the customer accepts each of its risks. An order is *sold* when it's placed, and again whenever a move gives it another pair or says which risks are accepted.

An order has one of three *standings*:
- It's *separate* if its pair is separate now.
- It's *lost* if its pair was separate when the order was last sold, or at some time since, and no longer is. None of its risks counts as accepted.
- It's *never separate* if its pair hasn't been separate at any time since the order was last sold.

An order that's never separate is also *worsened* while its pair has a risk that the customer hasn't accepted. So the lost and the worsened orders are the ones that need a salesperson's attention.

## Running it
You need Stet and Postgres 14 or later, and for the example, OpenSSL and curl 7.82 or later. Run this in the project's folder. It starts the service at http://127.0.0.1:8080 on a development database, which is empty the first time, and waits until it's ready. The first start takes a while, and server.log says why if it fails.

    export ADMIN_TOKEN=$(openssl rand -hex 16)
    stet run > server.log 2>&1 &
    until curl -sf 127.0.0.1:8080/healthz > /dev/null; do sleep 1; done

In the same shell, this sells a separate pair, and then sees a reroute spoil it.

    api() { url=127.0.0.1:8080$1; shift; curl -s -w '\n' -H "Authorization: Bearer $ADMIN_TOKEN" "$url" "$@"; }

    # A planner records the network.
    for side in NORTH SOUTH; do
      api /facilities --json '{"code": "'$side'-DOOR", "kind": "entrance"}'
      api /facilities --json '{"code": "'$side'-DUCT", "kind": "duct"}'
      api /facilities --json '{"code": "'$side'-EXCHANGE", "kind": "exchange"}'
    done
    api /addresses --json '{"label": "1 High Street"}'
    api /addresses/1/circuits --json '{"reference": "N1", "capacity": 30, "monthly_cents": 20000,
      "path": {"facilities": ["NORTH-DOOR", "NORTH-DUCT", "NORTH-EXCHANGE"], "is_fully_recorded": true}}'
    api /addresses/1/circuits --json '{"reference": "S1", "capacity": 10, "monthly_cents": 9000,
      "path": {"facilities": ["SOUTH-DOOR", "SOUTH-DUCT", "SOUTH-EXCHANGE"], "is_fully_recorded": true}}'

    # A salesperson finds a pair for 20 calls, with at least 8 on the backup, and sells it.
    # The quote has N1 as the main and S1 as the backup, for 29000 cents a month.
    api '/addresses/1/pairs?calls=20&backup_calls=8'
    api /customers --json '{"name": "Acme Dental"}'
    api /orders --json '{"customer_id": 1, "main_id": 1, "backup_id": 2, "calls": 20, "backup_calls": 8}'

    # The backup moves into the north duct, so the reply lists Acme Dental in lost_separation.
    api /circuits/2/path -X PUT --json '{"facilities": ["SOUTH-DOOR", "NORTH-DUCT", "SOUTH-EXCHANGE"],
      "is_fully_recorded": true, "path_version": 1}'
    api '/orders?standing=lost'

    # There's no better pair here, so Acme Dental agrees to the risk, and that's recorded.
    api /orders/1/pairs
    api /orders/1/move --json '{"accepted_risks": {"shared": ["NORTH-DUCT"]}}'
    api /orders/1/moves

    # Each member of staff should have a token of their own.
    api /accounts --json '{"name": "Pat", "role": "planner"}'
    api /accounts/2/token -X POST

`kill $!` stops the service. The example needs an empty database, so to run it again, first remove the folder that's named on the first line of server.log.

For production, `stet release` builds the program into out/. It takes `DATABASE_URL` and `ADMIN_TOKEN`, and optionally `HOST`, `PORT` and `HOSTS` (the names that it answers to). It creates its own tables, and several copies can share them. If an older build has used the database, read [Upgrading](#upgrading-from-an-older-build) first.

## Using it
Every route but `GET /healthz` needs a bearer token. The roles are `sales`, `planner` and `admin`, and an admin may call any route. NOTES.md has the limits, and the finer rules that aren't given here.

| Route | Role | What it does |
|-|-|-|
| `POST /facilities` | planner | Registers a facility. It takes a `code`, a `kind` (`duct`, `entrance` or `exchange`), and optionally a `description`. |
| `PATCH /facilities/:code` | planner | Corrects its `kind`, its `description` or both. |
| `POST /addresses` | planner | Adds an address with this `label`. |
| `POST /addresses/:id/circuits` | planner | Adds a circuit. It takes a `reference`, a `capacity`, `monthly_cents` and a `path`. |
| `PATCH /circuits/:id` | planner | Changes its `capacity`, its `monthly_cents` or both. |
| `PUT /circuits/:id/path` | planner | Reroutes it. It takes `facilities`, `is_fully_recorded`, and optionally a `path_version`. |
| `DELETE /circuits/:id` | planner | Withdraws a circuit that has no orders. |
| `GET /addresses/:id/pairs` | any | Quotes for `calls` and `backup_calls`. It takes an optional `limit`, which is 10 by default and at most 100. |
| `POST /customers` | sales | Adds a customer with this `name`. |
| `POST /orders` | sales | Places an order. It takes `customer_id`, `main_id`, `backup_id`, `calls`, `backup_calls`, and optionally `accepted_risks`. |
| `GET /orders/:id/pairs` | any | Gives the quote that its address would get if the order were canceled. It takes an optional `calls`, `backup_calls` and `limit`. |
| `POST /orders/:id/move` | sales | Moves it, and returns it. It takes any of `main_id`, `backup_id`, `calls`, `backup_calls` and `accepted_risks`. |
| `GET /orders/:id/moves` | any | Lists its moves, oldest first. |
| `DELETE /orders/:id` | sales | Cancels it, which frees its calls and deletes the order and its moves. |
| `GET /orders` | any | Lists orders. It filters by `customer_id`, `circuit_id`, `standing` (`separate`, `lost` or `never_separate`) and `worsened` (`true` or `false`). |
| `GET /facilities`, `/addresses`, `/addresses/:id/circuits`, `/customers` | any | Each lists its records. `/addresses` takes a `search`. |
| `GET /facilities/:code`, `/addresses/:id`, `/circuits/:id`, `/customers/:id`, `/orders/:id` | any | Each returns one record. |
| `GET /accounts`, `POST /accounts` | admin | These list accounts, and add one with a `name` and a `role`. |
| `POST` or `DELETE /accounts/:id/token` | admin | Replaces or revokes the account's token. Account 1 gets 409, since its token is `ADMIN_TOKEN`: change that setting, and restart every copy. |

### Quotes and orders
`calls` is how many calls the main circuit has to carry at once. `backup_calls` is the least that the customer can manage with on the backup alone.

A quote has `pairs`, each with `is_separate` and `risks`, and describes their `shared_facilities`. `risks` has the codes of the `shared` facilities, and the ids of the circuits whose paths are `unrecorded`. To sell a pair that isn't separate, copy its `risks` to the order's `accepted_risks`.

An order shows its `standing`, its pair's present `risks`, and as `unaccepted_risks` those that its customer hasn't accepted.

**An order isn't checked against the price that was quoted.** It goes through even if a planner has raised the price since, and it records no price.

### Reroutes
A reroute is never refused for what it does to customers, and their calls stay committed. Its reply has the `circuit`, and four lists of that circuit's orders, each oldest first: those that have `lost_separation`, are `still_lost`, have `gained_separation`, or are `worsened` (newly or still). Afterwards, `GET /orders?standing=lost` and `GET /orders?worsened=true` between them still have everyone whom it hurt.

A circuit is shown with its `path` and its `path_version`. **Give that version in every reroute.** If it's no longer the present one, the reroute gets 409 `path_changed` and changes nothing, so read the circuit again and redo the change. A reroute without a version replaces whatever path is there. It can silently undo another planner's reroute, and a pair that one backhoe can cut may then be called separate again.

### Moves
A move, or an order's quote, takes the order's own circuits and calls for any that are left out. Each pair in that quote also has `monthly_change_cents`.

A move to another pair, or with `accepted_risks`, is a new sale. It has to name every risk of its pair, even one that was accepted before. Any other move keeps the same two circuits, in either role, and leaves the order's standing and accepted risks as they are.

The record of a move has an `id`, the mover's `account_id`, the time (`at`), and the order as it was shown just before (`from`) and just after (`to`).

### Correcting a facility
A change of kind gets 409 `would_leave_gap` if it would leave a fully recorded path with no duct, entrance or exchange. Reroute the circuit that the error names, and try again.

**A change of kind can be slow,** since it reads every fully recorded path. With 50,000 facilities, it took 15 s when 10,000 of the longest paths listed the facility, and with 30,000 such paths it got 503 after 31 s. A slow one can also get 503 while circuits are being added without a pause. After a 503 it has changed nothing, and can be sent again.

### Addresses
Labels are compared and searched without regard to case, spacing, and the few other differences that NOTES.md lists. **Other look-alikes still make different labels,** such as a Latin A and a Greek or Cyrillic one, or a hyphen and a minus sign. Circuits under two such addresses are never paired, so search before you add one.

### Lists, parameters and errors
A list has up to 100 `items`. If there are more, it has a `next`, which you pass as `after` to get them. An error has an `error`, and often a `code`.

**An unknown query parameter is ignored.** So if you misspell `backup_calls` in an order's quote, you get pairs for the order's own backup calls, and no error.

### Retries
To retry a write safely, send it with an `Idempotency-Key` header. A retry gets the first reply, whatever has changed since, so a retried order can still read `separate` after a reroute has spoiled it. A retry gets 409 `already_done` if the first reply was over 1 MiB, or named an order that's since been canceled.

**A key only lasts a day.** After that, a retried order is placed again.

## What's proved, and what's only tested
The numbers in brackets are those of the rules in NOTES.md.

### Proved
A circuit *has room* if it has the calls free and is under its limit of orders. For a move, the order's own calls and place count as free.

This is proved of an address's quote:
- It calls a pair separate exactly when both paths are marked fully recorded and share no listed facility. Otherwise it names every shared facility and unrecorded path, and no other (1).
- Each pair is two different circuits with room, shown with their own prices and free calls. An order for it, with its risks accepted, would pass the check below (2, 3).
- If any separate pair has room, the quote has only separate pairs, cheapest first. Otherwise it has the closest first. No pair is listed twice, no better pair is left out, and the quote only stops short of its limit when there are no more of that sort (4).

This is proved of an order's quote:
- Each pair shows the calls that other orders leave free. A move to it, with its risks accepted, would pass the check below (11).
- If any separate pair has room, the quote isn't empty, and every pair in it is called separate (4).
- It comes from the same proved search as an address's quote. **But it's only tested that the search is given the right calls and limit, and that the reply keeps its answer:** which pairs are called separate, their prices and their ranking (1, 2, 4).

This is proved of orders and moves:
- No new order is saved until its circuits, calls and accepted risks have passed a check. That needs two different circuits with room at one address, and every shared point and unrecorded path accepted. Such circuits always pass if they're separate, or if their risks are accepted as quoted (2, 3, 5).
- No move is saved until it has passed a check too. It passes exactly when two different circuits at the order's address have room, and it either names every risk of the pair, or keeps the same two circuits and has no `accepted_risks`. Only a move that names every risk is saved as a new sale (2, 3, 5, 6).
- A move that succeeds runs the code that saves it once, and the code that records it once (12).
- An order's `unaccepted_risks` are all of its pair's risks, less those that were accepted if it's `never_separate` (6).

It's proved that a reroute's reply has exactly these of the circuit's orders (6):
- `lost_separation` has those that were separate, and now have a risk.
- `still_lost` has those that were lost, and still have one.
- `gained_separation` has those that weren't separate, and now have none.
- `worsened` has those that were never separate, and have an unaccepted risk.

It's also proved that a reroute that gives a version saves no path unless the circuit was loaded with that version (15).

It's proved that a route for planners, or for salespeople, lets in that role and admins, and nobody else. Those routes and an admin's check the caller's token a second time, and let nobody in if that fails (7, 8).

**The proofs stop at SQL and at JSON.** They take it on trust that the right rows were loaded: an address's circuits (each once), an order's two circuits and accepted risks, a rerouted circuit's orders with its new path, and the caller's role. They don't say what's then stored, or how a reply is written out. Nor do they say that a request succeeds, since it could run out of time or lose the database.

### Checked by the compiler
A route can only write a table with a caller in the right role. Only placing, moving and canceling can write orders as a salesperson, and a planner can only by a reroute, which saves standings and who is worsened, and ends the acceptance of a path that's now fully recorded. Only a move can add to the record of moves, and no route can change an order's customer or address, or a facility's code (5, 7, 12, 13).

### Checked by the database
The database checks these at every commit, whichever program writes. src/database_rules.stet has most of them.
- Committed calls never exceed a circuit's capacity, and an order has two different circuits at one address (2, 3).
- A path that's written names only registered facilities, and has a duct, an entrance and an exchange if it's marked fully recorded. Paths that were stored before this check was added aren't read again, since no other program had written any (1).
- A circuit only gets another path together with the next version. A version never falls, or skips a number (15).
- A facility is never removed, and keeps its code. It keeps its kind too, while it's the only one of that kind in a path that's marked fully recorded (1, 13).
- An order stands as `separate` exactly when its paths are. Between sales, it can only become `lost` from `separate`, can only leave `lost` for `separate`, and can't become `never_separate` (1, 6).
- An order is marked as worsened exactly when it's `never_separate` and its paths have a risk that isn't among its stored accepted ones. Between sales, those only change by losing a path that's fully recorded (6).
- No order has a fully recorded path among its accepted risks. So when a path becomes unrecorded, each of its circuit's orders is lost or worsened, unless that same commit sells it (6).
- An order only changes its pair by a new sale, and a new sale of it leaves it neither lost nor worsened (5, 6).
- A recorded move can't be changed, and is deleted exactly when its order is (12).

The database doesn't know which risks a request named, or anyone's role. It takes any write that changes an order's `sale_number` to be a new sale, and doesn't check that a move was recorded.

### Only tested
The tests of the running service are in src/scenes/, with a file for each subject, and the scripts in test/ try the built program.
- What the routes load, save and send is only tested. That includes adding up committed calls and orders, the risks that a sale stores, what a move or a correction stores, `monthly_change_cents`, describing shared facilities, and the order of lists and of risks. These are compared with a plain model, on two addresses whose circuits, facilities and orders keep changing. They're also tried with races, lost replies and two real servers.
- The same kinds of test check that a move happens whole or not at all, that a correction alters no path, and that a refused one changes nothing. Each is one transaction (10, 13, 14).
- They also check that a reroute with the present version goes through, that one to the same path adds 1 to the version too, and that only one of those that race with one version is saved. Each is one transaction (15).
- Tests check that a quote's reply breaks ties and picks the main circuit as NOTES.md says. The search behind it is proved to.
- A test checks that the second check of a token refuses one that has ended, on every route that writes (8).
- Tests check that a label is added once and found by a search, in each spelling that comparing ignores. They try every character below U+30000, and drawn spellings, including an older build's. A unique index settles races (9).
- Tests check that a blank name is refused, with every white space and zero-width character.
- Paging, retries, the limits, sign-in, which role each route asks for, the refusal of a bad path and the upgrade of old orders are tested by examples. A script checks that requests don't slow down much faster than their paths grow.

Nothing can check that the records match what's in the ground, or that one duct wasn't registered under two codes.

## Upgrading from an older build
This applies if the database was last used by a build without `path_version`. **Stop every older copy first.** Such a build can't keep today's rules, and won't start again once the database is upgraded.

Each circuit starts at version 1. Recorded addresses are compared in today's way, and any that turn out to be the same all stay, with their own circuits and orders.

An order keeps its acceptance of a path only if that's unrecorded at the upgrade. Paths have no history, so **a customer whose accepted path was recorded and then unrecorded again before the upgrade isn't listed for it.**

Builds without `unaccepted_risks` didn't record what a customer accepted. So an order of theirs that's never separate is taken to have accepted the risks that it has at the upgrade. **A customer whom an earlier reroute moved into a new risk isn't listed as worsened for it.** `GET /orders?standing=never_separate` has the orders to check by hand.
