// Long runs of random requests, each of whose replies is compared with src/model.tests.
import json
import random
import server/scenarios { Reply, TestClient }
import ../main
import ../model { Alternative, Dangers, Deal, Line, Listing, Model, Place, Proposal, Step, Wish }
import ./helpers {
  add_address, add_circuit, admin, correct, decoded, get_moves, hire, ids_in, lost_orders,
  path_json, post_customer, post_move, post_order, refusal_of, register, reroute, reroute_from,
  set_up_site, shown_path, with_server, worsened_orders,
}

with main

// ## A run, and the network that it draws

// `reached` names the cases that the run has tried, so that it can't quietly stop trying one.
data Run {
  rng: random.Rng,
  version_rng: random.Rng,  // It's apart, so the versions that are sent don't steer the run.
  expected: Model = Model {},
  reached: Set<Text> = Set(),
  // Each deal, with a line that was unrecorded when sold.
  sold_unrecorded: Set<(Int, Int)> = Set(),
}

fn Run.between(edit self, low: Int, high: Int) -> Int { low + @rng.below(high - low + 1) }

fn Run.any_line(edit self) -> Line { @expected.lines[@rng.below(@expected.lines.size)] }

// Returns a path as `path_json` takes it.
fn path_text(codes: [Text], is_full: Bool) -> Text {
  codes.join(" ") + if is_full { "" } else { " ?" }
}

fn Run.any_code(edit self, kind: Str) -> Text {
  codes = @expected.places.filter(place => place.kind == kind).map(place => place.code)
  codes[@rng.below(codes.size)]
}

// Gives the line a path of up to six facilities, in any order, and returns its text.
fn Run.draw_path(edit self, edit line: Line) -> Text {
  var codes: List<Text> = [@any_code("entrance"), @any_code("exchange")]
  for _ in 0..@between(1, 4) { codes.push(@any_code("duct")) }
  @rng.shuffle(edit codes)
  line.is_full = @rng.below(6) > 0
  if not line.is_full { codes.truncate(@rng.below(codes.size + 1)) }
  line.codes = Set.of(codes).keys()
  path_text(codes, line.is_full)
}

fn Run.add_line(edit self, address: Int, reference: Str) {
  (capacity, cents) = (@between(4, 15), @between(0, 3))
  var line = Line { id: 0, address, codes: [], is_full: false, capacity, cents }
  path = @draw_path(edit line)
  line.id = add_circuit(address, reference, path, capacity, cents)
  @expected.lines.push(line)
}

fn start_run(seed: Int) -> Run {
  var run = Run { rng: random.new(seed), version_rng: random.new(seed) }
  (large, small) = (set_up_site(), add_address("2 Mill Lane"))
  for number in 4..=12 {
    expect register(admin(), "D{number}", "duct").status() == 201
  }

  for (letter, kind, count) in [("E", "entrance", 3), ("D", "duct", 12), ("X", "exchange", 3)] {
    for number in 1..=count {
      run.expected.places.push(Place { code: "{letter}{number}", kind, description: "" })
    }
  }

  for name in ["Acme", "Bolt"] { expect post_customer(admin(), name).status() == 201 }
  for n in 0..10 {
    run.add_line(if n % 3 == 1 { small } else { large }, "C{n}")
  }

  run
}

// ## Reroutes

fn Run.note_history(edit self, was: Listing, now: Listing) {
  if now.standing != "never_separate" or was == now { return }
  if was.is_worsened() {
    @reached.add(if now.is_worsened() { "still worsened" } else { "eased" })
  }

  if not now.unaccepted_risks.unrecorded.is_empty() { @reached.add("unaccepted gap") }

  returned = now.risks.shared.filter(code => not was.risks.shared.has(code))
  if returned.any(code => not now.unaccepted_risks.shared.has(code)) {
    @reached.add("accepted risk came back")
  }
}

// Half of the lines are then moved back, so that risks go and return.
fn Run.compare_reroutes(edit self) {
  at = @rng.below(@expected.lines.size)
  original = copy @expected.lines[at]
  var line = copy original
  path = @draw_path(edit line)
  @compare_reroute(at, line, path)
  if @rng.below(2) == 0 {
    @compare_lists()
    @compare_reroute(at, original, path_text(original.codes, original.is_full))
  }
}

// The line's path was fully recorded until this reroute. Whatever its customers once accepted, they
// all have to be listed.
fn Run.expect_everyone_listed(edit self, line: Int, reply: Reply) {
  named = ["lost_separation", "still_lost", "worsened"].flat_map(list => ids_in(reply, list))
  kept = lost_orders() + worsened_orders()
  for deal in @expected.deals.filter(deal => deal.uses_line(line)) {
    expect named.has(deal.id) and kept.has(deal.id)
    if @sold_unrecorded.has((deal.id, line)) and ids_in(reply, "worsened").has(deal.id) {
      @reached.add("accepted gap came back")
    }
  }
}

// A planner may give no version, the present one, or another, which is refused and then put right.
fn Run.send_reroute(edit self, was: Line, path: Str) -> Reply {
  present = was.reroutes + 1
  if @version_rng.below(2) == 0 { return reroute(was.id, path) }

  given = 1 + @version_rng.below(present + 1)
  if given != present {
    expect refusal_of(reroute_from("{given}", was.id, path)) == "409 path_changed"
    expect shown_path(was.id) == path_json(path_text(was.codes, was.is_full))
    @reached.add(if given < present { "earlier version" } else { "later version" })
  }

  reroute_from("{present}", was.id, path)
}

fn Run.compare_reroute(edit self, at: Int, line: Line, path: Str) {
  (before, was) = (@expected.listings(), @expected.lines[at])
  reply = @send_reroute(was, path)
  expect reply.int_at("circuit.path_version") == was.reroutes + 2
  if was.is_full and not line.is_full { @expect_everyone_listed(line.id, reply) }
  @expected.reroute(at, line)

  var lists = Map<Text, List<Listing>>()
  for index, now in @expected.listings() {
    @note_history(before[index], now)
    list: Text = match (before[index].standing[..], now.standing[..]) {
      ("separate", "lost") => "lost_separation"
      ("lost", "lost") if now.deal.value.uses_line(line.id) => "still_lost"
      ("lost" | "never_separate", "separate") => "gained_separation"
      _ if now.is_worsened() and now.deal.value.uses_line(line.id) => "worsened"
      else => continue
    }

    @reached.add(list)
    lists.get_or_insert(list, []).push(now)
  }

  for list in ["lost_separation", "still_lost", "gained_separation", "worsened"] {
    expect decoded<List<Listing>>(reply, list) == (lists.get(list) else [])
  }
}

// ## Circuits, orders and quotes

fn Run.compare_terms(edit self) {
  at = @rng.below(@expected.lines.size)
  id = @expected.lines[at].id
  (capacity, cents) = (max(1, @expected.committed(id) + @between(-2, 6)), @between(0, 3))
  terms = json.object().put("capacity", capacity).put("monthly_cents", cents).finish()
  reply = admin().patch("/circuits/{id}", terms)
  if capacity < @expected.committed(id) {
    expect reply.text_at("code") == "below_committed"
    @reached.add("below_committed")
  } else {
    expect reply.int_at("committed") == @expected.committed(id)
    @expected.lines[at].capacity = capacity
    @expected.lines[at].cents = cents
  }
}

// A line that's withdrawn is replaced, so that the address doesn't run out.
fn Run.compare_withdrawal(edit self) {
  line = @any_line()
  reply = admin().delete("/circuits/{line.id}")
  if @expected.deals.any(deal => deal.uses_line(line.id)) {
    expect reply.text_at("code") == "circuit_in_use"
    @reached.add("circuit_in_use")
  } else {
    expect reply.status() == 204
    @reached.add("withdrawn")
    @expected.lines.retain(other => other.id != line.id)
    @add_line(line.address, "AFTER-{line.id}")
  }
}

// The customer accepts all of the pair's risks, all but one, or none, or names every risk there is.
fn Run.draw_accepted(edit self, main_id: Int, backup_id: Int) -> Dangers {
  var accepted = @expected.dangers(main_id, backup_id)
  match @rng.below(5) {
    0 => _ = accepted.shared.pop()
    1 => _ = accepted.unrecorded.pop()
    2 => accepted = Dangers { shared: [], unrecorded: [] }
    3 => accepted = Dangers {
      shared: Set.of(@expected.lines.flat_map(line => line.codes)).keys(),
      unrecorded: @expected.lines.map(line => line.id),
    }
    else => {}
  }

  accepted
}

fn Run.compare_order(edit self, main_id: Int, backup_id: Int, calls: Int, backup_calls: Int) {
  accepted = @draw_accepted(main_id, backup_id)
  deal = Deal { id: 0, customer_id: @between(1, 2), main_id, backup_id, calls, backup_calls }
  risks = json.encode(accepted)
  reply = post_order(admin(), (main_id, backup_id), (calls, backup_calls), risks, deal.customer_id)
  if @expected.refusal(deal, accepted) is some(code) {
    expect reply.text_at("code") == code
    expect reply.status() == if code is "same_circuit" | "different_addresses" { 422 } else { 409 }
    @reached.add(code)
  } else {
    @expected.sell(Deal { ..deal, id: reply.int_at("id") })
    expect json.decode<Listing>(reply.body) == @expected.listings().last()
    for line in @expected.dangers(main_id, backup_id).unrecorded {
      @sold_unrecorded.add((reply.int_at("id"), line))
    }
  }
}

fn Run.compare_cancel(edit self) {
  if @expected.deals.is_empty() { return }
  canceled = @expected.deals.remove(@rng.below(@expected.deals.size))
  expect admin().delete("/orders/{canceled.id}").status() == 204
}

fn listed(url: Str) -> List<Listing> { decoded<List<Listing>>(admin().get(url), "items") }

fn Run.compare_lists(edit self) {
  all = @expected.listings()
  (lost, worsened) = (listed("/orders?standing=lost"), listed("/orders?worsened=true"))
  expect listed("/orders") == all
  expect lost == all.filter(order => order.standing == "lost")
  expect worsened == all.filter(order => order.is_worsened())

  // Whoever has a risk that they didn't accept is listed once, and nobody else is.
  expect (lost + worsened).sorted_by(order => order.deal.value.id)
    == all.filter(order => order.is_exposed())

  (customer, line, is_worsened) = (@between(1, 2), @any_line().id, @rng.below(2) == 0)
  url = "/orders?customer_id={customer}&circuit_id={line}"
  filtered = all.filter(
    order => order.deal.value.customer_id == customer and order.deal.value.uses_line(line)
  )
  expect listed(url) == filtered
  expect listed("{url}&worsened={is_worsened}")
    == filtered.filter(order => order.is_worsened() == is_worsened)
}

fn Run.compare_descriptions(edit self, quote: Reply, pairs: [Proposal]) {
  shared = @expected.described(pairs.flat_map(pair => pair.risks.shared))
  expect decoded<List<Place>>(quote, "shared_facilities") == shared
  if shared.any(place => place.description != "") { @reached.add("quoted as corrected") }
}

// Returns the pairs that were offered. Half of the quotes have the default limit.
fn Run.compare_quote(edit self, calls: Int, backup_calls: Int) -> List<Proposal> {
  address = @any_line().address
  limit = if @rng.below(2) == 0 { 10 } else { @between(1, 3) }
  url = "/addresses/{address}/pairs?calls={calls}&backup_calls={backup_calls}"
  reply = admin().get(if limit == 10 { url } else { "{url}&limit={limit}" })

  all = @expected.quote(address, calls, backup_calls)
  pairs = decoded<List<Proposal>>(reply, "pairs")
  expect pairs == all.first_items(limit)
  @compare_descriptions(reply, pairs)

  if all.size > limit {
    @reached.add(if all[0].is_separate { "separate pairs cut" } else { "closest pairs cut" })
    if limit == 10 { @reached.add("default limit") }
    if all[limit - 1].score() == all[limit].score() { @reached.add("tie at the limit") }
  }

  if pairs.any(pair => pair.main.free_calls < pair.backup.free_calls) { @reached.add("small main") }
  if pairs.any(pair => pair.main.free_calls == pair.backup.free_calls) {
    @reached.add("equal room")
  }

  pairs
}

fn Run.step(edit self) {
  (calls, backup_calls) = (@between(1, 5), @between(1, 5))
  pairs = @compare_quote(calls, backup_calls)
  match @rng.below(12) {
    0..=2 => @compare_reroutes()
    3 => @compare_terms()
    4 => @compare_withdrawal()
    5..=6 => @compare_cancel()
    7..=8 if pairs.last() is some(pair) =>
      @compare_order(pair.main.id, pair.backup.id, calls, backup_calls)
    else => @compare_order(@any_line().id, @any_line().id, calls, backup_calls)
  }

  @compare_lists()
}

test "quotes, orders and changes to the network agree with a plain model" {
  set_time_limit(5m)
  with_server(() => {
    var run = start_run(each(1, 2, 3))
    for _ in 0..400 { run.step() }

    cases = [
      "lost_separation",
      "still_lost",
      "gained_separation",
      "worsened",
      "still worsened",
      "eased",
      "unaccepted gap",
      "accepted risk came back",
      "accepted gap came back",
      "earlier version",
      "later version",
      "below_committed",
      "circuit_in_use",
      "withdrawn",
      "same_circuit",
      "different_addresses",
      "main_is_full",
      "backup_is_full",
      "not_separate",
      "separate pairs cut",
      "closest pairs cut",
      "default limit",
      "tie at the limit",
      "small main",
      "equal room",
    ]
    expect cases.filter(case => not run.reached.has(case)) == []
  })
}

// ## Moves

// Returns the pairs that were offered for the calls that are `wanted`.
fn Run.compare_alternatives(edit self, was: Deal, wanted: Deal) -> List<Proposal> {
  limit = if @rng.below(2) == 0 { 10 } else { @between(1, 3) }
  query = [
    ("calls", wanted.calls, was.calls),
    ("backup_calls", wanted.backup_calls, was.backup_calls),
    ("limit", limit, 10),
  ]
    .filter(((_, value, usual)) => value != usual)
    .map(((name, value, _)) => "{name}={value}")
  reply = admin().get("/orders/{was.id}/pairs?{query.join("&")}")

  offered = decoded<List<Alternative>>(reply, "pairs")
  expect offered
    == @expected.alternatives(was, wanted.calls, wanted.backup_calls).first_items(limit)
  pairs = offered.map(alternative => alternative.pair.value)
  @compare_descriptions(reply, pairs)

  if pairs.any(pair => pair.main.id == was.backup_id) { @reached.add("role changed") }
  if pairs.any(pair => wanted.backup_calls <= pair.main.free_calls < pair.backup.free_calls) {
    @reached.add("role kept")
  }

  pairs
}

// Half of what stays as it is, is left out.
fn Run.move_json(edit self, was: Deal, wish: Wish) -> Text {
  var fields = List<Text>()
  for (name, value, current) in [
    ("main_id", wish.deal.main_id, was.main_id),
    ("backup_id", wish.deal.backup_id, was.backup_id),
    ("calls", wish.deal.calls, was.calls),
    ("backup_calls", wish.deal.backup_calls, was.backup_calls),
  ] {
    if value != current or @rng.below(2) == 0 { fields.push("\"{name}\":{value}") }
  }

  if wish.accepted is some(risks) { fields.push("\"accepted_risks\":{json.encode(risks)}") }
  "\{{fields.join(",")}}"
}

// `sellers` are accounts 1 and 2. Returns whether the order was moved.
fn Run.compare_move(edit self, at: Int, wish: Wish, sellers: [TestClient]) -> Bool {
  (was, account_id) = (@expected.deals[at], @between(1, 2))
  reply = post_move(was.id, @move_json(was, wish), sellers[account_id - 1])
  if @expected.move_refusal(was, wish) is some(code) {
    expect reply.text_at("code") == code
    expect reply.status() == if code is "same_circuit" | "different_addresses" { 422 } else { 409 }
    @reached.add("move: {code}")
    return false
  }

  step = @expected.move(at, wish, account_id)
  expect reply.status() == 200 and json.decode<Listing>(reply.body) == step.to
  state = if step.from.is_worsened() { "worsened" } else { copy step.from.standing }
  @reached.add(
    if wish.is_sale(was) { "{state} sold as {step.to.standing}" } else { "{state} kept" }
  )

  // A customer only leaves a list once each of their risks has been named.
  if step.from.is_exposed() and not step.to.is_exposed() {
    named = wish.accepted else Dangers { shared: [], unrecorded: [] }
    expect step.to.risks.shared.all(code => named.shared.has(code))
    expect step.to.risks.unrecorded.all(id => named.unrecorded.has(id))
  }

  true
}

fn Run.step_of_moves(edit self, sellers: [TestClient]) {
  if @expected.deals.is_empty() { return }

  // Few orders are listed at any time, so those get more than their share of moves.
  exposed = @expected.listings().find_where(order => order.is_exposed())
  at = if exposed is some(first) and @rng.below(2) == 0 {
    first
  } else {
    @rng.below(@expected.deals.size)
  }

  was = @expected.deals[at]
  var wanted = copy was
  if @rng.below(2) == 0 { wanted.calls = @between(1, 7) }
  if @rng.below(2) == 0 { wanted.backup_calls = @between(1, 7) }

  pairs = @compare_alternatives(was, wanted)
  if @rng.below(5) == 0 and @rng.choice(pairs) is some(pair) {
    deal = Deal { ..wanted, main_id: pair.main.id, backup_id: pair.backup.id }
    expect @compare_move(at, Wish { deal, accepted: pair.risks }, sellers)
  } else {
    (main_id, backup_id) = match @rng.below(7) {
      0 => (@any_line().id, was.backup_id)
      1 => (was.main_id, @any_line().id)
      2 => (@any_line().id, @any_line().id)
      3..=4 => (was.backup_id, was.main_id)
      else => (was.main_id, was.backup_id)
    }

    accepted: Dangers? = if @rng.below(2) == 0 { @draw_accepted(main_id, backup_id) } else { none }
    _ = @compare_move(at, Wish { deal: Deal { ..wanted, main_id, backup_id }, accepted }, sellers)
  }

  expect decoded<List<Step>>(get_moves(was.id), "items") == (@expected.history.get(was.id) else [])
  @compare_lists()
}

test "moves, their quotes and their records agree with the model, among all other changes" {
  set_time_limit(5m)
  with_server(() => {
    var run = start_run(each(4, 5))
    sellers = [admin(), hire("sam", :sales)]
    for _ in 0..300 {
      run.step()
      run.compare_reroutes()
      run.step_of_moves(sellers)
    }

    cases = [
      "move: same_circuit",
      "move: different_addresses",
      "move: main_is_full",
      "move: backup_is_full",
      "move: not_separate",
      "separate kept",
      "never_separate kept",
      "lost kept",
      "worsened kept",
      "separate sold as never_separate",
      "lost sold as separate",
      "lost sold as never_separate",
      "worsened sold as separate",
      "worsened sold as never_separate",
      "role kept",
      "role changed",
      "withdrawn",
    ]
    expect cases.filter(case => not run.reached.has(case)) == []
  })
}

// ## Corrections

fn Run.compare_correction(edit self) {
  at = @rng.below(@expected.places.size)
  was = copy @expected.places[at]
  var place = copy was, body = json.object()
  if @rng.below(4) > 0 {
    place.kind = ["duct", "entrance", "exchange"][@rng.below(3)]
    body = body.put("kind", place.kind)
  }

  if @rng.below(2) == 0 {
    place.description = "Lane ".repeat(@rng.below(3))
    body = body.put("description", place.description)
  }

  reply = correct(place.code, body.finish())
  @expected.places[at] = place
  if @expected.lines_with_gaps().is_empty() {
    expect reply.status() == 200 and json.decode<Place>(reply.body) == place
    for line in @expected.lines.filter(
      line => place.kind != was.kind and line.codes.has(was.code)
    ) {
      @reached.add(
        if line.is_full { "new kind in a full path" } else { "new kind in a partial one" }
      )
    }
  } else {
    expect refusal_of(reply) == "409 would_leave_gap"
    @reached.add("only {was.kind}")
    @expected.places[at] = was
  }
}

// No path has lost a facility, and each that's shown as fully recorded has all three kinds.
fn Run.compare_network(self) {
  places = decoded<List<Place>>(admin().get("/facilities"), "items")
  expect places == @expected.places.sorted_by(place => place.code[..])
  for line in @expected.lines {
    expect admin().get("/circuits/{line.id}").json_at("path")
      == path_json(path_text(line.codes, line.is_full))
    for kind in ["duct", "entrance", "exchange"] {
      expect not line.is_full
        or places.any(place => place.kind == kind and line.codes.has(place.code))
    }
  }
}

test "corrections agree with the model, among all other changes" {
  set_time_limit(5m)
  with_server(() => {
    var run = start_run(each(6, 7))
    sellers = [admin(), hire("sam", :sales)]
    for _ in 0..100 {
      run.compare_correction()
      run.compare_network()
      run.step()
      run.step_of_moves(sellers)
    }

    cases = [
      "only duct",
      "only entrance",
      "only exchange",
      "new kind in a full path",
      "new kind in a partial one",
      "quoted as corrected",
    ]
    expect cases.filter(case => not run.reached.has(case)) == []
  })
}
