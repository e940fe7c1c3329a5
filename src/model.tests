// A slow, plain version of the service at one address. It shares no code with the real one.

// `codes` has an entrance, a duct and an exchange.
pub data Line { id: Int, codes: List<Text>, is_full: Bool, capacity: Int, cents: Int }

pub data Deal {
  id: Int,
  main: Int,
  backup: Int,
  calls: Int,
  backup_calls: Int,
  was_ever_separate: Bool = false,
}

// A line's id is its position plus one.
pub data Model { lines: List<Line> = [], deals: List<Deal> = [] }

pub fn Model.committed(self, id: Int) -> Int {
  @deals.filter(deal => deal.main == id).sum(deal => deal.calls)
    + @deals.filter(deal => deal.backup == id).sum(deal => deal.backup_calls)
}

pub fn Model.has_room(self, main: Int, backup: Int, calls: Int, backup_calls: Int) -> Bool {
  main != backup
    and @committed(main) + calls <= @lines[main - 1].capacity
    and @committed(backup) + backup_calls <= @lines[backup - 1].capacity
}

// The numbers of paths with gaps and of shared facilities, and the price.
pub fn Model.score(self, main: Int, backup: Int) -> (Int, Int, Int) {
  (one, other) = (@lines[main - 1], @lines[backup - 1])
  gaps = [one.is_full, other.is_full].count(is_full => not is_full)
  (gaps, one.codes.count(code => other.codes.has(code)), one.cents + other.cents)
}

pub fn Model.is_separate(self, main: Int, backup: Int) -> Bool { @score(main, backup) is (0, 0, _) }

// The scores of the pairs that a quote should have, in order.
pub fn Model.quote(self, calls: Int, backup_calls: Int) -> List<(Int, Int, Int)> {
  var scores = List<(Int, Int, Int)>()
  for one in 1..=@lines.size {
    for other in 1..one {
      if @has_room(one, other, calls, backup_calls) or @has_room(other, one, calls, backup_calls) {
        scores.push(@score(one, other))
      }
    }
  }

  separate = scores.filter(score => score is (0, 0, _))
  if separate.is_empty() { scores.sorted() } else { separate.sorted() }
}

// Call this after each change.
pub fn Model.note_separate_deals(edit self) {
  for at in 0..@deals.size {
    if @is_separate(@deals[at].main, @deals[at].backup) { @deals[at].was_ever_separate = true }
  }
}

pub fn Model.lost(self) -> List<Int> {
  @deals
    .filter(deal => deal.was_ever_separate and not @is_separate(deal.main, deal.backup))
    .map(deal => deal.id)
}
