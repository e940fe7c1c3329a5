// A salesperson changes an order's circuits, calls or accepted risks, without canceling it. Each
// move is recorded, to show after an outage who made it and what was agreed.
import json { Json }
import sql { Row }
import server/db { Page, Tx }
import server/http { SignedIn }
import server/owned
import server/verbs { Verbs }
import ./access { Orders, Salesperson, User }
import ./circuits
import ./network { Calls }
import ./orders { OrderView }
import ./sale { Agreement, Holding, Move, Needs }
import ./separation { Risks }

pub fn add_routes(edit router: http.Router<User>) {
  router.change("POST /orders/:id/move", move_order)
  router.query("GET /orders/:id/moves", list_moves)
}

data Changes {
  main_id: Int? = none,
  backup_id: Int? = none,
  calls: Calls? = none,
  backup_calls: Calls? = none,
  accepted_risks: Risks? = none,
}

// Whether `accepted_risks` is there decides if a move is a sale, so a null can't mean either.
Changes is Json { null_is_none = false }

fn requested(edit tx: Tx, held: Holding, changes: Changes) -> Move {
  claim if succeeds {
    result.needs.calls == (changes.calls else held.needs.calls)
      and result.needs.backup_calls == (changes.backup_calls else held.needs.backup_calls)
      and identical(result.named, changes.accepted_risks)
      and (any circuits.find(_, id) returned found {
        id == (changes.main_id else held.main_id) and identical(found, result.main)
      })
      and (any circuits.find(_, id) returned found {
        id == (changes.backup_id else held.backup_id) and identical(found, result.backup)
      })
  }

  Move {
    main: circuits.find(edit tx, changes.main_id else held.main_id),
    backup: circuits.find(edit tx, changes.backup_id else held.backup_id),
    needs: held.needs.changed(changes.calls, changes.backup_calls),
    named: changes.accepted_risks,
  }
}

// One statement changes the order's own row, so its calls are never committed twice, or not at all.
fn save(seller: Salesperson, edit tx: Tx, id: Int, move: Move, is_sale: Bool) {
  var columns: sql.Assign<Orders, sql.Everyone> = """
    main_id = {move.main.id}, backup_id = {move.backup.id},
    calls = {move.needs.calls}, backup_calls = {move.needs.backup_calls}
    """
  if is_sale {
    Agreement { standing, accepted } = Agreement(move.main, move.backup)
    columns.add("""
      sale_number = sale_number + 1, is_worsened = false, standing = {standing},
      accepted_shared = {accepted.shared}::text[],
      accepted_unrecorded = {accepted.unrecorded}::bigint[]
      """)
  }

  tx.must_change("update {seller.orders()} set {columns} where id = {id}")
}

// The order's row is written first, so its moves take turns, and get their ids and times in order.
// `now()` would be when the transaction began, which can be before the previous move.
fn record(seller: Salesperson, edit tx: Tx, id: Int, from: OrderView, to: OrderView) {
  tx.execute("""
    insert into {seller.moves()} (order_id, account_id, moved_at, order_before, order_after)
    values ({id}, {seller.account_id}, clock_timestamp(), {json.encode(from)}, {json.encode(to)})
    """)
}

fn move_order(seller: Salesperson, edit tx: Tx, id: Int, changes: Changes) -> OrderView {
  // Nothing is saved until what was asked of this order has passed the check.
  claim before orders.find(_, searched) { searched == id }
  claim before requested(_, given, asked) {
    identical(asked, changes) and any orders.find(_, _) returned found { given == found.holding() }
  }

  claim before save(_, _, saved_id, saved, is_sale) {
    saved_id == id and any requested(_, given, _) returned asked {
      identical(asked, saved)
        and sale.move_refusal(given, saved) is none
        and is_sale == sale.is_new_sale(given, saved)
    }
  }

  // An order's past is only forgotten for a customer who has been told of every risk.
  claim before save(_, _, _, saved, is_sale) {
    if is_sale { sale.names_every_risk(saved) }
  }

  claim if succeeds { save.calls.size == 1 and record.calls.size == 1 }

  from = orders.find(edit tx, id)
  held = from.holding()
  move = requested(edit tx, held, changes)
  if sale.move_refusal(held, move) is some(refusal) { fail refusal.error() }

  save(seller, edit tx, id, move, sale.is_new_sale(held, move))
  to = orders.find(edit tx, id)
  record(seller, edit tx, id, from, to)
  to
}

data PastMove is Json {
  id: Int,
  account_id: Int,
  at: Moment,
  from: json.AsText<json.RawJson>,
  to: json.AsText<json.RawJson>,
}

PastMove is Row {
  at as "moved_at"
  from as "order_before"
  to as "order_after"
}

fn list_moves(
  _: SignedIn<User>,
  edit tx: Tx,
  id: Int,
  paging: owned.Wanted<100>,
) -> Page<PastMove> {
  _ = orders.find(edit tx, id)
  tx.page<PastMove>(access.moves().where("order_id = {id}"), "id", paging.page())
}
