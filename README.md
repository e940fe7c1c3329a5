# Truly Separate Backup Lines

An HTTP service on Postgres that finds a main and a backup circuit for a business, with no duct, building entrance or exchange in common. Planners record circuits and their paths. Salespeople get the cheapest separate pairs, or the closest with their shared points named, and place orders. A reroute lists the customers who lose their separation, or get a risk that they didn't accept. A salesperson can then move their order to a better pair, and each move is recorded. NOTES.md has the rules, and the choices that SPEC.md left open.

## Running it
It needs Postgres 14 or later to be installed. This serves it at http://127.0.0.1:8080, on a development database:

    export ADMIN_TOKEN=$(openssl rand -hex 16)
    stet run

`stet release` builds it into out/. That program takes `DATABASE_URL` and `ADMIN_TOKEN`, and optionally `HOST`, `PORT` and `HOSTS` (the names that it answers to). It creates its own tables, and several copies can share them.

### Upgrading from a build without `path_version`
Stop every older copy first. Such a build can't keep the new rules, and won't start again once the database is upgraded.

Recorded addresses are then compared in the new way, and any twins among them stay. An order keeps its acceptance of a path only if that's unrecorded at the upgrade. Paths have no history, so **a customer whose accepted path was recorded and then unrecorded again before the upgrade isn't listed for it.**

Builds without `unaccepted_risks` didn't record what a customer accepted. So an order that's `never_separate` at the upgrade is taken to have accepted the risks that it has then. **A customer whom an earlier reroute moved into a new risk isn't listed as worsened for it.** `GET /orders?standing=never_separate` has the orders to check by hand.

## An example
In a shell that has the same `ADMIN_TOKEN`, with an empty database:

    api() { path=$1; shift; curl -s -w '\n' -H "Authorization: Bearer $ADMIN_TOKEN" "127.0.0.1:8080$path" "$@"; }

    # A planner records the network.
    for side in NORTH SOUTH; do
      api /facilities --json '{"code": "'$side'-DOOR", "kind": "entrance"}'
      api /facilities --json '{"code": "'$side'-DUCT", "kind": "duct"}'
      api /facilities --json '{"code": "'$side'-EXCHANGE", "kind": "exchange"}'
    done
    api /addresses --json '{"label": "1 High Street"}'
    api /addresses/1/circuits --json '{"reference": "N1", "capacity": 30, "monthly_cents": 20000,
      "path": {"facilities": ["NORTH-DOOR", "NORTH-DUCT", "NORTH-EXCHANGE"], "is_fully_recorded": true}}'
    api /addresses/1/circuits --json '{"reference": "S1", "capacity": 10, "monthly_cents": 9000,
      "path": {"facilities": ["SOUTH-DOOR", "SOUTH-DUCT", "SOUTH-EXCHANGE"], "is_fully_recorded": true}}'

    # A salesperson finds a pair for 20 calls, with at least 8 on the backup, and sells it.
    api '/addresses/1/pairs?calls=20&backup_calls=8'
    api /customers --json '{"name": "Acme Dental"}'
    api /orders --json '{"customer_id": 1, "main_id": 1, "backup_id": 2, "calls": 20, "backup_calls": 8}'

    # The backup moves into the north duct, so the reply lists Acme Dental in lost_separation.
    api /circuits/2/path -X PUT --json '{"facilities": ["SOUTH-DOOR", "NORTH-DUCT", "SOUTH-EXCHANGE"],
      "is_fully_recorded": true, "path_version": 1}'
    api '/orders?standing=lost'

    # There's no better pair here, so Acme Dental agrees to the risk, and that's recorded.
    api /orders/1/pairs
    api /orders/1/move --json '{"accepted_risks": {"shared": ["NORTH-DUCT"]}}'
    api /orders/1/moves

    # Each member of staff should have a token of their own.
    api /accounts --json '{"name": "Pat", "role": "planner"}'
    api /accounts/2/token -X POST

## Routes
Every route but `GET /healthz` needs a bearer token. The roles are `sales`, `planner` and `admin`, and an admin may call any route.

| Route | Role | What it takes or does |
|-|-|-|
| `POST /facilities` | planner | `code`, `kind` (`duct`, `entrance` or `exchange`), and optionally `description` |
| `PATCH /facilities/:code` | planner | `kind`, `description` or both. Gets 409 `would_leave_gap` if the new kind would leave a fully recorded path with no duct, entrance or exchange. Reroute the circuit that the error names, and try again |
| `POST /addresses` | planner | `label` |
| `POST /addresses/:id/circuits` | planner | `reference`, `capacity`, `monthly_cents` and `path` |
| `PATCH /circuits/:id` | planner | `capacity`, `monthly_cents` or both |
| `PUT /circuits/:id/path` | planner | `facilities`, `is_fully_recorded`, and optionally the `path_version` that they were written from. If that isn't the circuit's present one, it gets 409 `path_changed` and changes nothing: read the circuit again, and redo the change. Returns the `circuit`, and its orders that have `lost_separation`, are `still_lost`, have `gained_separation` or are `worsened` (newly or still), each oldest first |
| `DELETE /circuits/:id` | planner | Withdraws a circuit that has no orders |
| `GET /addresses/:id/pairs` | any | `calls`, `backup_calls`, and optionally `limit` (10, and at most 100). Returns `pairs`, each with `is_separate` and `risks`, and describes their `shared_facilities` |
| `POST /customers` | sales | `name` |
| `POST /orders` | sales | `customer_id`, `main_id`, `backup_id`, `calls` and `backup_calls`. For a pair that isn't separate, also copy the quote's `risks` to `accepted_risks` |
| `GET /orders/:id/pairs` | any | The quote that its address would get if it were canceled. Optionally takes `calls` and `backup_calls` (the order's), and `limit`. Each pair also has `monthly_change_cents` |
| `POST /orders/:id/move` | sales | Any of `main_id`, `backup_id`, `calls`, `backup_calls` and `accepted_risks`. Returns the order. With another pair, or with `accepted_risks`, it's a new sale, which has to name every risk of the pair |
| `GET /orders/:id/moves` | any | Lists its moves, oldest first. Each has `id`, the mover's `account_id`, `at`, and the order as it was shown just before (`from`) and just after (`to`) |
| `DELETE /orders/:id` | sales | Cancels it, frees its calls, and deletes its moves |
| `GET /orders` | any | Filters by `customer_id`, `circuit_id`, `standing` (`separate`, `lost` or `never_separate`) and `worsened` (`true` or `false`) |
| `GET /facilities`, `/addresses`, `/addresses/:id/circuits`, `/customers` | any | Lists. `/addresses` takes `search` |
| `GET /facilities/:code`, `/addresses/:id`, `/circuits/:id`, `/customers/:id`, `/orders/:id` | any | One record |
| `GET /accounts`, `POST /accounts` | admin | A new one has `name` and `role` |
| `POST` or `DELETE /accounts/:id/token` | admin | Replaces or revokes the account's token. Account 1 gets 409, since its token is `ADMIN_TOKEN`: change that setting, and restart every copy |

A pair's `risks` are the codes of its `shared` facilities, and the ids of its circuits whose paths are `unrecorded`. An order has its pair's present `risks`, and as `unaccepted_risks` those that its customer hasn't accepted. An unrecorded path is only accepted until it's fully recorded. An order is `never_separate` if it hasn't been separate since its latest sale, and *worsened* while it's that and has an unaccepted risk. A list has up to 100 `items`, and a `next` to pass as `after` if there are more. An error has `error`, and often a `code`. To retry a write safely, send it with an `Idempotency-Key` header. A retry gets the first reply, whatever has changed since. It gets 409 `already_done` if the first reply was over 1 MiB, or named an order that's since been canceled. After a reroute, `GET /orders?standing=lost` and `GET /orders?worsened=true` between them still have everyone whom it hurt.

Labels are compared and searched without regard to case, spacing, zero-width characters, the dot of an i, Greek accents, or the curly apostrophes and dashes that NOTES.md lists. **Other look-alikes still make different labels,** such as a Latin A and a Greek or Cyrillic one, or a hyphen and a minus sign. Circuits under two such addresses are never paired, so search before you add one.

A circuit is shown with its `path` and its `path_version`. **Give that version in every reroute.** One without it replaces whatever path is there, so it can silently undo another planner's reroute, and a pair that one backhoe can cut may be called separate again.

A change of kind reads every fully recorded path, and takes a few seconds if 10,000 of the longest list the facility. One that slow can get 503 while circuits are being added without a pause. It has then changed nothing, and can be sent again.

## What's proved, and what's tested
**Proved.** The numbers are those of the rules in NOTES.md. A circuit *has room* if it has the calls free and is under its limit of orders. For a move, the order's own calls and place count as free.

An address's quote:
- It calls a pair separate exactly when both paths are marked fully recorded and share no listed facility. Otherwise it names every shared facility and unrecorded path, and no other (1).
- Each pair is two different circuits with room, shown with their own prices and free calls. An order for it, with its risks accepted, would pass the check below (2, 3).
- If any separate pair has room, the quote has only separate pairs, cheapest first. Otherwise it has the closest first. No pair is listed twice, no better pair is left out, and the quote only stops short of its limit when there are no more of that sort (4).

An order's quote:
- Each pair shows the calls that other orders leave free. A move to it, with its risks accepted, would pass the check below (13).
- If any separate pair has room, the quote isn't empty, and every pair in it is called separate (4).
- It comes from the same proved search as an address's quote. **But it's only tested that the search is given the right calls and limit, and that the reply keeps its answer:** which pairs are called separate, their prices and their ranking (1, 2, 4).

Orders and moves:
- No new order is saved until its circuits, calls and accepted risks have passed a check. That needs two different circuits with room at one address, and every shared point and unrecorded path accepted. Such circuits always pass if they're separate, or if their risks are accepted as quoted (2, 3, 5).
- No move is saved until it has passed a check too. It passes exactly when two different circuits at the order's address have room, and it either names every risk of the pair, or keeps the same two circuits and has no `accepted_risks`. Only a move that names every risk is saved as a new sale (2, 3, 5, 12).
- A move that succeeds runs the code that saves it once, and the code that records it once (14).
- An order's `unaccepted_risks` are all of its pair's risks, less those that were accepted if it's `never_separate` (9).

A reroute's reply has exactly these of the circuit's orders (6, 9):
- `lost_separation`: those that were separate, and now have a risk.
- `still_lost`: those that were lost, and still have one.
- `gained_separation`: those that weren't separate, and now have none.
- `worsened`: those that were never separate, and have an unaccepted risk.

A reroute that gives a version saves no path unless the circuit was loaded with that version (17).

Roles:
- A route for planners, or for salespeople, lets in that role and admins, and nobody else. Those routes and an admin's check the caller's token a second time, and let nobody in if that fails (7, 8).

**The proofs stop at SQL and at JSON.** They take it on trust that the right rows were loaded: an address's circuits (each once), an order's two circuits and accepted risks, a rerouted circuit's orders with its new path, and the caller's role. They don't say what's then stored, or how a reply is written out. Nor do they say that a request succeeds, since it could run out of time or lose the database.

**Checked by the compiler:** a route can only write a table with a caller in the right role. Only placing, moving and canceling can write orders as a salesperson, and a planner can only by a reroute, which saves standings and who is worsened, and ends the acceptance of a path that's now fully recorded. Only a move can add to the record of moves, and no route can change an order's customer or address, or a facility's code (5, 7, 14, 15).

**Checked by the database at every commit,** whichever program writes:
- Committed calls never exceed a circuit's capacity, and an order has two different circuits at one address (2, 3).
- A path that's written names only registered facilities, and has a duct, an entrance and an exchange if it's marked fully recorded. Paths that were stored before this check was added aren't read again (1).
- A circuit only gets another path together with the next version. A version never falls, or skips a number (17).
- A facility is never removed, and keeps its code. It keeps its kind too, while it's the only one of that kind in a path that's marked fully recorded (1, 15).
- An order stands as `separate` exactly when its paths are. Between sales, it can only become `lost` from `separate`, can only leave `lost` for `separate`, and can't become `never_separate` (1, 6).
- An order is marked as worsened exactly when it's `never_separate` and its paths have a risk that isn't among its stored accepted ones. Between sales, those only change by losing a path that's fully recorded (9).
- No order has a fully recorded path among its accepted risks. So when a path becomes unrecorded, each of its circuit's orders is lost or worsened, unless that same commit sells it (18).
- An order only changes its pair by a new sale, and a new sale of it leaves it neither lost nor worsened (5, 12).
- A recorded move can't be changed, and is deleted exactly when its order is (14).

The database doesn't know which risks a request named, or anyone's role. It takes any write that changes an order's `sale_number` to be a new sale, and doesn't check that a move was recorded.

**Only tested:**
- What the routes load, save and send. That includes adding up committed calls and orders, the risks that a sale stores, what a move or a correction stores, `monthly_change_cents`, describing shared facilities, and the order of lists and of risks. These are compared with a plain model, on two addresses whose circuits, facilities and orders keep changing. They're also tried with races, lost replies and two real servers.
- That a move happens whole or not at all, that a correction alters no path, and that a refused one changes nothing. Each is one transaction, and is tested in the same ways (11, 15, 16).
- That a reroute with the present version goes through, that one to the same path adds 1 too, and that only one of those that race with one version is saved. Each is one transaction, and is tested in the same ways (17).
- That a quote's reply breaks ties and picks the main circuit as NOTES.md says. The search behind it is proved to.
- That the second check refuses a token that has ended, on every route that writes (8).
- That a label is added once and found by a search, in each spelling that comparing ignores. This tries every character below U+30000, and drawn spellings, including an older build's. A unique index settles races (10).
- That a blank name is refused, with every white space and zero-width character.
- Paging, the limits, sign-in, which role each route asks for, the refusal of a bad path and the upgrade of old orders, all by examples. A script checks that requests don't slow down much faster than their paths grow.

Nothing can check that the records match what's in the ground, or that one duct wasn't registered under two codes.
