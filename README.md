# Truly Separate Backup Lines

An HTTP service on Postgres that finds a main and a backup circuit for a business, with no duct, building entrance or exchange in common. Planners record circuits and their paths. Salespeople get the cheapest separate pairs, or the closest with their shared points named, and place orders. A reroute lists the customers who lose their separation, or get a risk that they didn't accept. A salesperson can then move their order to a better pair, and each move is recorded. NOTES.md has the rules, and the choices that SPEC.md left open.

## Running it
It needs Postgres 14 or later to be installed. This serves it at http://127.0.0.1:8080, on a development database:

    export ADMIN_TOKEN=$(openssl rand -hex 16)
    stet run

`stet release` builds it into out/. That program takes `DATABASE_URL` and `ADMIN_TOKEN`, and optionally `HOST`, `PORT` and `HOSTS` (the names that it answers to). It creates its own tables, and several copies can share them.

### Upgrading from a build without `unaccepted_risks`
Stop every older copy first. Such a build can't keep the new rules, and won't start again once the database is upgraded.

Those builds didn't record what a customer accepted. So an order that's `never_separate` at the upgrade is taken to have accepted the risks that it has then. **A customer whom an earlier reroute moved into a new risk isn't listed as worsened for it.** `GET /orders?standing=never_separate` has the orders to check by hand.

## An example
In a shell that has the same `ADMIN_TOKEN`, with an empty database:

    api() { path=$1; shift; curl -s -w '\n' -H "Authorization: Bearer $ADMIN_TOKEN" "127.0.0.1:8080$path" "$@"; }

    # A planner records the network.
    for side in NORTH SOUTH; do
      api /facilities --json '{"code": "'$side'-DOOR", "kind": "entrance"}'
      api /facilities --json '{"code": "'$side'-DUCT", "kind": "duct"}'
      api /facilities --json '{"code": "'$side'-EXCHANGE", "kind": "exchange"}'
    done
    api /addresses --json '{"label": "1 High Street"}'
    api /addresses/1/circuits --json '{"reference": "N1", "capacity": 30, "monthly_cents": 20000,
      "path": {"facilities": ["NORTH-DOOR", "NORTH-DUCT", "NORTH-EXCHANGE"], "is_fully_recorded": true}}'
    api /addresses/1/circuits --json '{"reference": "S1", "capacity": 10, "monthly_cents": 9000,
      "path": {"facilities": ["SOUTH-DOOR", "SOUTH-DUCT", "SOUTH-EXCHANGE"], "is_fully_recorded": true}}'

    # A salesperson finds a pair for 20 calls, with at least 8 on the backup, and sells it.
    api '/addresses/1/pairs?calls=20&backup_calls=8'
    api /customers --json '{"name": "Acme Dental"}'
    api /orders --json '{"customer_id": 1, "main_id": 1, "backup_id": 2, "calls": 20, "backup_calls": 8}'

    # The backup moves into the north duct, so the reply lists Acme Dental in lost_separation.
    api /circuits/2/path -X PUT --json '{"facilities": ["SOUTH-DOOR", "NORTH-DUCT", "SOUTH-EXCHANGE"], "is_fully_recorded": true}'
    api '/orders?standing=lost'

    # There's no better pair here, so Acme Dental agrees to the risk, and that's recorded.
    api /orders/1/pairs
    api /orders/1/move --json '{"accepted_risks": {"shared": ["NORTH-DUCT"]}}'
    api /orders/1/moves

    # Each member of staff should have a token of their own.
    api /accounts --json '{"name": "Pat", "role": "planner"}'
    api /accounts/2/token -X POST

## Routes
Every route but `GET /healthz` needs a bearer token. The roles are `sales`, `planner` and `admin`, and an admin may call any route.

| Route | Role | What it takes or does |
|-|-|-|
| `POST /facilities` | planner | `code`, `kind` (`duct`, `entrance` or `exchange`), and optionally `description` |
| `PATCH /facilities/:code` | planner | `kind`, `description` or both. Gets 409 `would_leave_gap` if the new kind would leave a fully recorded path with no duct, entrance or exchange. Reroute the circuit that the error names, and try again |
| `POST /addresses` | planner | `label` |
| `POST /addresses/:id/circuits` | planner | `reference`, `capacity`, `monthly_cents` and `path` |
| `PATCH /circuits/:id` | planner | `capacity`, `monthly_cents` or both |
| `PUT /circuits/:id/path` | planner | `facilities` and `is_fully_recorded`. Returns the `circuit`, and its orders that have `lost_separation`, are `still_lost`, have `gained_separation` or are `worsened` (newly or still), each oldest first |
| `DELETE /circuits/:id` | planner | Withdraws a circuit that has no orders |
| `GET /addresses/:id/pairs` | any | `calls`, `backup_calls`, and optionally `limit` (10, and at most 100). Returns `pairs`, each with `is_separate` and `risks`, and describes their `shared_facilities` |
| `POST /customers` | sales | `name` |
| `POST /orders` | sales | `customer_id`, `main_id`, `backup_id`, `calls` and `backup_calls`. For a pair that isn't separate, also copy the quote's `risks` to `accepted_risks` |
| `GET /orders/:id/pairs` | any | The quote that its address would get if it were canceled. Optionally takes `calls` and `backup_calls` (the order's), and `limit`. Each pair also has `monthly_change_cents` |
| `POST /orders/:id/move` | sales | Any of `main_id`, `backup_id`, `calls`, `backup_calls` and `accepted_risks`. Returns the order. With another pair, or with `accepted_risks`, it's a new sale, which has to name every risk of the pair |
| `GET /orders/:id/moves` | any | Lists its moves, oldest first. Each has `id`, the mover's `account_id`, `at`, and the order as it was shown just before (`from`) and just after (`to`) |
| `DELETE /orders/:id` | sales | Cancels it, frees its calls, and deletes its moves |
| `GET /orders` | any | Filters by `customer_id`, `circuit_id`, `standing` (`separate`, `lost` or `never_separate`) and `worsened` (`true` or `false`) |
| `GET /facilities`, `/addresses`, `/addresses/:id/circuits`, `/customers` | any | Lists. `/addresses` takes `search` |
| `GET /facilities/:code`, `/addresses/:id`, `/circuits/:id`, `/customers/:id`, `/orders/:id` | any | One record |
| `GET /accounts`, `POST /accounts` | admin | A new one has `name` and `role` |
| `POST` or `DELETE /accounts/:id/token` | admin | Replaces or revokes the account's token. Account 1 gets 409, since its token is `ADMIN_TOKEN`: change that setting, and restart every copy |

A pair's `risks` are the codes of its `shared` facilities, and the ids of its circuits whose paths are `unrecorded`. An order has its pair's present `risks`, and as `unaccepted_risks` those that its customer hasn't accepted. It's `never_separate` if it hasn't been separate since its latest sale, and *worsened* while it's that and has an unaccepted risk. A list has up to 100 `items`, and a `next` to pass as `after` if there are more. An error has `error`, and often a `code`. To retry a write safely, send it with an `Idempotency-Key` header. A retry gets the first reply, whatever has changed since. It gets 409 `already_done` if the first reply was over 1 MiB, or named an order that's since been canceled. After a reroute, `GET /orders?standing=lost` and `GET /orders?worsened=true` between them still have everyone whom it hurt.

A change of kind reads every fully recorded path, and takes a few seconds if 10,000 of the longest list the facility. One that slow can get 503 while circuits are being added without a pause. It has then changed nothing, and can be sent again.

## What's proved, and what's tested
**Proved,** for any circuits and orders that were loaded. The numbers are those of the rules in NOTES.md.
- A quote calls a pair separate exactly when both paths are marked fully recorded and share no listed facility. Otherwise it names every shared facility and unrecorded path, and no other (1).
- Each pair in a quote is two different circuits, with room for one more order, and for the calls and the backup calls that were asked for. It shows their own prices, and no committed call as free. If they're at one address, they'd pass the check on a new order with their risks accepted (2, 3).
- If such a pair is separate, the quote has only separate ones, cheapest first. Otherwise it has the closest first. It lists two circuits once, given that their ids are unique, leaves out no better pair, and only stops short of its limit when there are no more of that sort (4).
- The search breaks ties and picks the main circuit as NOTES.md says, if it's given the oldest circuit first. That includes keeping the role of a circuit that the order is on. That the reply keeps those two choices is only tested.
- The check on a new order passes only two circuits at one address that have room, with every shared point and unrecorded path accepted. It always passes such circuits if they're separate, or if their risks are accepted as quoted. No new order is saved until the request's own circuits, calls and accepted risks have passed it (2, 3, 5).
- The check on a move passes exactly when two different circuits at the order's address have room beside other orders, and the move either names every risk of the pair, or keeps the same two circuits and has no `accepted_risks`. No move is saved until the request's own circuits, calls and accepted risks have passed it, and none is saved as a new sale unless it named every risk (2, 3, 5, 12).
- Each pair in an order's quote shows the calls that other orders leave free. If its circuits are at the order's address, it would pass the check on a move, with the quote's calls and its risks accepted (13). If a separate pair has room for the move, the quote isn't empty, and has only separate ones (4).
- A move that succeeds calls for one save and one record (14).
- Of the orders found on a rerouted circuit, the reply's `lost_separation` has just those that were separate and now have a risk. `still_lost` has just those that were lost and still have one, and `gained_separation` just those that weren't separate and now have none (6). `worsened` has just those that were never separate and have an unaccepted risk (9).
- Given an order's two circuits and its stored accepted risks, its `unaccepted_risks` are exactly its risks less those, or all of its risks if its standing isn't `never_separate` (9).
- A planner's or a salesperson's route lets in only that role and the admin's, given the role that sign-in found. It always lets those in if their token passes a second check. Neither it nor an admin's route lets anyone in without that check (7, 8).

The proofs stop at SQL and at JSON. They don't say which rows a statement reads or writes, or how a reply is written out. Nor do they say that a request succeeds, since it could run out of time or lose the database.

**Checked by the compiler:** a route can only write a table with a caller in the right role. Only placing, moving and canceling can write orders as a salesperson, and only a reroute's saving of standings and of who is worsened can as a planner. Only a move can add to the record of moves, and no route can change an order's customer or address, or a facility's code (5, 7, 14, 15).

**Checked by the database at every commit,** whichever program writes:
- Committed calls never exceed a circuit's capacity, and an order has two different circuits at one address (2, 3).
- A path that's written names only registered facilities, and has a duct, an entrance and an exchange if it's marked fully recorded. Paths that were stored before this check was added aren't read again (1).
- A facility is never removed, and keeps its code. It keeps its kind too, while it's the only one of that kind in a path that's marked fully recorded (1, 15).
- An order stands as `separate` exactly when its paths are. Between sales, it can only become `lost` from `separate`, can only leave `lost` for `separate`, and can't become `never_separate` (1, 6).
- An order is marked as worsened exactly when it's `never_separate` and its paths have a risk that isn't among its stored accepted ones. Those can't change between sales (9).
- An order only changes its pair by a new sale, and a new sale of it leaves it neither lost nor worsened (5, 12).
- A recorded move can't be changed, and is deleted exactly when its order is (14).

The database doesn't know which risks a request named, or anyone's role. It takes any write that changes an order's `sale_number` to be a new sale, and doesn't check that a move was recorded.

**Only tested:** loading the right rows, adding up committed calls and orders, finding a circuit's orders, storing the risks that an order was sold with, reading an order's own circuits and calls for a move, the calls that its quote defaults to, `monthly_change_cents`, what a move stores and records, the order of lists and of risks, describing shared facilities, what a correction stores, and what the routes save and send. Those are compared with a plain model, on a network of two addresses whose circuits are rerouted, repriced, resized and withdrawn while orders are placed, moved and canceled, and facilities are corrected. They're also tried with races, lost replies and two real servers. That a move happens whole or not at all rests on its being one transaction, and is tested in those ways (11). So is that a correction alters no path, and that a refused one changes nothing (15, 16). Paging through each list, the limits, sign-in, which role each route asks for, and the refusal of a bad path have example tests. That the second check refuses a token that has ended is tested on every route that writes (8). That a building is added once and found by a search, however it's spelled, is tested on drawn spellings, including an older build's, and a unique index settles races (10). Blank names are tried with every white space and zero-width character, and the upgrade of old orders has an example test. A script checks that requests don't slow down much faster than their paths grow.

Nothing can check that the records match what's in the ground, or that one duct wasn't registered under two codes.
