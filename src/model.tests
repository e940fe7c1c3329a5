// A slow, plain version of the service. It shares no code with the real one.
import format
import json { Json }

// ## What's recorded

pub data Place is Json { code: Text, kind: Text, description: Text }

pub data Line {
  id: Int,
  address: Int,
  codes: List<Text>,
  is_full: Bool,
  capacity: Int,
  cents: Int,
  reroutes: Int = 0,  // How many it has had.
}

pub data Deal is Json {
  id: Int,
  customer_id: Int,
  main_id: Int,
  backup_id: Int,
  calls: Int,
  backup_calls: Int,
}

pub fn Deal.uses_line(self, id: Int) -> Bool { @main_id == id or @backup_id == id }

pub data Model {
  places: List<Place> = [],
  lines: List<Line> = [],
  deals: List<Deal> = [],
  once_separate: Set<Int> = Set(),  // The deals that have been separate since their last sale.
  accepted: Map<Int, Dangers> = Map(),  // What each deal's customer accepts now, by its id.
  history: Map<Int, List<Step>> = Map(),  // Each deal's moves, by its id.
}

pub fn Model.line(self, id: Int) -> Line {
  @lines.first_where(line => line.id == id) else panic("the test only names its own lines")
}

// Returns the places that have these codes, in order of code.
pub fn Model.described(self, codes: [Text]) -> List<Place> {
  @places.filter(place => codes.has(place.code)).sorted_by(place => place.code[..])
}

// The lines that are marked as full, and yet lack one of the three kinds.
pub fn Model.lines_with_gaps(self) -> List<Line> {
  @lines.filter(
    line => line.is_full and Set.of(@described(line.codes).map(place => place.kind)).size < 3
  )
}

// ## Pairs

pub data Dangers is Json { shared: List<Text>, unrecorded: List<Int> }

pub fn Model.dangers(self, main: Int, backup: Int) -> Dangers {
  Dangers {
    shared: @line(main).codes.filter(code => @line(backup).codes.has(code)),
    unrecorded: Set.of([main, backup]).keys().filter(id => not @line(id).is_full),
  }
}

pub fn Model.is_separate(self, main: Int, backup: Int) -> Bool {
  @dangers(main, backup) == Dangers { shared: [], unrecorded: [] }
}

pub fn Model.committed(self, id: Int) -> Int {
  @deals.filter(deal => deal.main_id == id).sum(deal => deal.calls)
    + @deals.filter(deal => deal.backup_id == id).sum(deal => deal.backup_calls)
}

fn Model.free(self, id: Int) -> Int { @line(id).capacity - @committed(id) }

// ## Quotes

pub data Side is Json { id: Int, free_calls: Int, monthly_cents: Int }

pub data Proposal is Json {
  main: Side,
  backup: Side,
  monthly_cents: Int,
  is_separate: Bool,
  risks: Dangers,
}

pub fn Proposal.score(self) -> (Int, Int, Int) {
  (@risks.unrecorded.size, @risks.shared.size, @monthly_cents)
}

fn Model.side(self, id: Int) -> Side {
  Side { id, free_calls: @free(id), monthly_cents: @line(id).cents }
}

// The pairs that a quote with no limit would have, in order.
pub fn Model.quote(self, address: Int, calls: Int, backup_calls: Int) -> List<Proposal> {
  ids = @lines.filter(line => line.address == address).map(line => line.id)
  var all = List<Proposal>()
  for one in ids {
    for other in ids.filter(id => id > one) {
      (main, backup) = [(one, other), (other, one)]
          .filter(((first, second)) => @free(first) >= calls and @free(second) >= backup_calls)
          .min_by(((first, _)) => (-@free(first), first))
        else continue
      all.push(Proposal {
        main: @side(main),
        backup: @side(backup),
        monthly_cents: @line(main).cents + @line(backup).cents,
        is_separate: @is_separate(main, backup),
        risks: @dangers(main, backup),
      })
    }
  }

  all.sort_by(pair => {
    (pair.score(), max(pair.main.id, pair.backup.id), min(pair.main.id, pair.backup.id))
  })

  separate = all.filter(pair => pair.is_separate)
  if separate.is_empty() { all } else { separate }
}

// ## Orders

// Returns the code of the error that the deal should get, if any.
pub fn Model.refusal(self, deal: Deal, accepted: Dangers) -> Text? {
  if deal.main_id == deal.backup_id { return "same_circuit" }
  if @line(deal.main_id).address != @line(deal.backup_id).address { return "different_addresses" }
  if @free(deal.main_id) < deal.calls { return "main_is_full" }
  if @free(deal.backup_id) < deal.backup_calls { return "backup_is_full" }

  dangers = @dangers(deal.main_id, deal.backup_id)
  if dangers.shared.any(code => not accepted.shared.has(code)) { return "not_separate" }
  if dangers.unrecorded.any(id => not accepted.unrecorded.has(id)) { return "not_separate" }
  none
}

pub fn Model.sell(edit self, deal: Deal) {
  @deals.push(deal)
  @accepted[deal.id] = @dangers(deal.main_id, deal.backup_id)
  @note_separate_deals()
}

pub fn Model.reroute(edit self, at: Int, line: Line) {
  @lines[at] = Line { ..line, reroutes: @lines[at].reroutes + 1 }
  @note_separate_deals()

  // An unrecorded path is only accepted until that line is fully recorded.
  if line.is_full {
    for deal in @deals {
      edit accepted = @accepted.get(deal.id) else panic("each deal was sold")
      accepted.unrecorded.retain(id => id != line.id)
    }
  }
}

fn Model.note_separate_deals(edit self) {
  for deal in @deals.filter(deal => @is_separate(deal.main_id, deal.backup_id)) {
    @once_separate.add(deal.id)
    @accepted[deal.id] = Dangers { shared: [], unrecorded: [] }
  }
}

fn Model.unaccepted(self, deal: Deal) -> Dangers {
  now = @dangers(deal.main_id, deal.backup_id)
  accepted = @accepted.get(deal.id) else panic("each deal was sold")
  Dangers {
    shared: now.shared.filter(code => not accepted.shared.has(code)),
    unrecorded: now.unrecorded.filter(id => not accepted.unrecorded.has(id)),
  }
}

pub data Listing is Json {
  deal: format.Flat<Deal>,
  standing: Text,
  risks: Dangers,
  unaccepted_risks: Dangers,
}

pub fn Listing.is_exposed(self) -> Bool {
  @unaccepted_risks != Dangers { shared: [], unrecorded: [] }
}

pub fn Listing.is_worsened(self) -> Bool { @standing == "never_separate" and @is_exposed() }

pub fn Model.listings(self) -> List<Listing> {
  @deals.map(deal => Listing {
    deal: format.Flat(deal),
    standing: if @is_separate(deal.main_id, deal.backup_id) {
      "separate"
    } else if @once_separate.has(deal.id) {
      "lost"
    } else {
      "never_separate"
    },
    risks: @dangers(deal.main_id, deal.backup_id),
    unaccepted_risks: @unaccepted(deal),
  })
}

// ## Moves

pub data Step is Json { account_id: Int, from: Listing, to: Listing }

// What a move asks for. `accepted` is none if the request leaves that field out.
pub data Wish { deal: Deal, accepted: Dangers? }

pub data Alternative is Json { pair: format.Flat<Proposal>, monthly_change_cents: Int }

fn Model.without(self, canceled: Deal) -> Model {
  Model { ..self, deals: @deals.filter(deal => deal.id != canceled.id) }
}

// The pairs that the deal's quote would have with no limit, in order.
pub fn Model.alternatives(self, deal: Deal, calls: Int, backup_calls: Int) -> List<Alternative> {
  cents_today = @line(deal.main_id).cents + @line(deal.backup_id).cents
  @without(deal).quote(@line(deal.main_id).address, calls, backup_calls).map(pair => {
    can_turn = pair.backup.free_calls >= calls and pair.main.free_calls >= backup_calls
    changes_a_role = pair.main.id == deal.backup_id or pair.backup.id == deal.main_id
    turned = Proposal {
      ..pair,
      main: pair.backup,
      backup: pair.main,
      risks: @dangers(pair.backup.id, pair.main.id),
    }

    Alternative {
      pair: format.Flat(if can_turn and changes_a_role { turned } else { pair }),
      monthly_change_cents: pair.monthly_cents - cents_today,
    }
  })
}

pub fn Wish.is_sale(self, was: Deal) -> Bool {
  @accepted is not none
    or [@deal.main_id, @deal.backup_id].sorted() != [was.main_id, was.backup_id].sorted()
}

// Returns the code of the error that the move should get, if any.
pub fn Model.move_refusal(self, was: Deal, wish: Wish) -> Text? {
  code = @without(was).refusal(wish.deal, wish.accepted else Dangers { shared: [], unrecorded: [] })
  if code == "same_circuit" { return code }
  for id in [wish.deal.main_id, wish.deal.backup_id] {
    if @line(id).address != @line(was.main_id).address { return "different_addresses" }
  }

  if code == "not_separate" and not wish.is_sale(was) { none } else { code }
}

// Moves the deal that's at this position, and returns the record of that.
pub fn Model.move(edit self, at: Int, wish: Wish, account_id: Int) -> Step {
  from = copy @listings()[at]
  if wish.is_sale(@deals[at]) {
    @once_separate.retain(id => id != wish.deal.id)
    @accepted[wish.deal.id] = @dangers(wish.deal.main_id, wish.deal.backup_id)
  }

  @deals[at] = wish.deal
  @note_separate_deals()
  step = Step { account_id, from, to: @listings()[at] }
  @history.get_or_insert(wish.deal.id, []).push(step)
  step
}
