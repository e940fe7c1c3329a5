// A planner records a circuit's new path, and is told which customers that affects. The cable may
// have been moved already, so a reroute is never refused for what it does to them.
import error
import format
import json { Json }
import server/db { Tx }
import server/http
import server/verbs { Verbs }
import ./access { Planner, User }
import ./circuits { NewPath }
import ./network { Circuit }
import ./orders { Order, OrderView }
import ./separation { Standing }

pub fn add_routes(edit router: http.Router<User>) {
  // At the limits, a reply names 500 shared facilities twice for each of 1,000 orders.
  router.with(
    http.Options { cpu: 5s, memory: 1 << 30 },
    group => group.change("PUT /circuits/:id/path", reroute),
  )
}

// With `still_lost` and `worsened`, a planner who sends a reroute again is still shown whom it
// hurt.
data Effects is Json {
  lost_separation: List<OrderView>,
  still_lost: List<OrderView>,
  gained_separation: List<OrderView>,
  worsened: List<OrderView>,
}

fn with_standing(view: OrderView, standing: Standing) -> OrderView {
  OrderView { ..view, order: format.Flat(Order { ..view.order.value, standing }) }
}

spec fn is_hurt(view: OrderView) -> Bool {
  view.order.value.standing == :separate and not view.risks.is_empty()
}

spec fn is_still_lost(view: OrderView) -> Bool {
  view.order.value.standing == :lost and not view.risks.is_empty()
}

spec fn is_helped(view: OrderView) -> Bool {
  view.order.value.standing != :separate and view.risks.is_empty()
}

spec fn is_worsened(view: OrderView) -> Bool {
  view.order.value.standing == :never_separate and not view.unaccepted_risks.is_empty()
}

// `listed` is the same order, with its customer and its risks, and with this standing.
spec fn reports(listed: OrderView, view: OrderView, standing: Standing) -> Bool {
  listed.order.value == Order { ..view.order.value, standing }
    and listed.risks == view.risks
    and listed.unaccepted_risks == view.unaccepted_risks
}

// Each of `views` has its standing from before the reroute, and its risks from after it. One that
// was never separate, and has only risks that were accepted, has no place in the result.
fn effects_on(views: [OrderView]) -> Effects {
  // No customer's loss goes unreported, and nobody else is alarmed.
  claim every view in views {
    if is_hurt(view) {
      any listed in result.lost_separation { reports(listed, view, :lost) }
    }
  }

  claim every listed in result.lost_separation {
    any view in views { is_hurt(view) and reports(listed, view, :lost) }
  }

  // A customer stays listed for as long as there's a risk, and no longer.
  claim every view in views {
    if is_still_lost(view) { result.still_lost.has(view) }
  }

  claim every listed in result.still_lost { views.has(listed) and is_still_lost(listed) }
  claim every view in views {
    if is_helped(view) {
      any listed in result.gained_separation { reports(listed, view, :separate) }
    }
  }

  claim every listed in result.gained_separation {
    any view in views { is_helped(view) and reports(listed, view, :separate) }
  }

  claim every view in views {
    if is_worsened(view) { result.worsened.has(view) }
  }

  claim every listed in result.worsened { views.has(listed) and is_worsened(listed) }

  at_risk = views.filter(view => not view.risks.is_empty())
  Effects {
    lost_separation: at_risk
      .filter(view => view.order.value.standing == :separate)
      .map(view => with_standing(view, :lost)),
    still_lost: at_risk.filter(view => view.order.value.standing == :lost),
    gained_separation: views
      .filter(view => view.risks.is_empty() and view.order.value.standing != :separate)
      .map(view => with_standing(view, :separate)),
    worsened: views.filter(
      view => view.order.value.standing == :never_separate and not view.unaccepted_risks.is_empty()
    ),
  }
}

fn save_standing(planner: Planner, edit tx: Tx, views: [OrderView], standing: Standing) {
  ids = views.map(view => view.order.value.id.value)
  tx.execute("update {planner.rerouted_orders()} set standing = {standing} where id = any({ids})")
}

// Marks these as the circuit's worsened orders, and its others as not. It skips those whose mark is
// already right, since the database checks its rules again for every order that's written.
fn save_worsened(planner: Planner, edit tx: Tx, circuit_id: Int, views: [OrderView]) {
  ids = views.map(view => view.order.value.id.value)
  tx.execute("""
    update {planner.rerouted_orders()} set is_worsened = (id = any({ids}))
    where (main_id = {circuit_id} or backup_id = {circuit_id}) and is_worsened <> (id = any({ids}))
    """)
}

// The circuit is fully recorded, so its customers' acceptance of its unrecorded path is over.
fn end_acceptance(planner: Planner, edit tx: Tx, circuit_id: Int) {
  tx.execute("""
    update {planner.rerouted_orders()}
    set accepted_unrecorded = array_remove(accepted_unrecorded, {circuit_id})
    where (main_id = {circuit_id} or backup_id = {circuit_id})
      and {circuit_id} = any(accepted_unrecorded)
    """)
}

type PathVersion = Int where it >= 1

// `path_version` is that of the path that the planner started from.
data PathChange { path: format.Flat<NewPath>, path_version: PathVersion? = none }

// Leaving the version out skips its check, so a null mustn't pass for that.
PathChange is Json { null_is_none = false }

data Rerouted is Json { circuit: Circuit, effects: format.Flat<Effects> }

fn reroute(planner: Planner, edit tx: Tx, id: Int, change: PathChange) -> Rerouted {
  // A planner who says which path they started from replaces that one, and never a later one.
  claim before access.Planner.circuits(_) {
    any circuits.find(_, searched) returned found {
      searched == id and if change.path_version is some(version) { version == found.path_version }
    }
  }

  // The reply has the effects on all the orders that were found on this circuit.
  claim before orders.on_circuit(_, searched) { searched == id }
  claim before effects_on(given) {
    any orders.on_circuit(_, _) returned found { identical(given, found) }
  }

  claim if succeeds {
    any effects_on(_) returned all { identical(result.effects.value, all) }
  }

  was = circuits.find(edit tx, id)
  if change.path_version is some(version) and version != was.path_version {
    fail error.conflict("its path is now at version {was.path_version}", code: "path_changed")
  }

  path = circuits.checked_path(edit tx, change.path.value)
  circuit = Circuit { ..was, path, path_version: was.path_version + 1 }
  tx.must_change("""
    update {planner.circuits()}
    set facilities = {circuit.path.facilities}::text[],
      is_fully_recorded = {circuit.path.is_fully_recorded}, path_version = {circuit.path_version}
    where id = {id}
    """)
  if path.is_fully_recorded { end_acceptance(planner, edit tx, id) }

  effects = effects_on(orders.on_circuit(edit tx, id))
  save_standing(planner, edit tx, effects.lost_separation, :lost)
  save_standing(planner, edit tx, effects.gained_separation, :separate)
  save_worsened(planner, edit tx, id, effects.worsened)
  Rerouted { circuit, effects: format.Flat(effects) }
}
