// Chooses which pairs of an address's circuits to offer.
import ./network { Circuit }
import ./sale { Holding, Needs, can_carry }
import ./separation { is_separate }

// Lower is better, and the fields count in this order. A path with gaps could share any number of
// facilities, so it ranks below one whose shared points are all known.
pub data Rank { unrecorded: Size, shared: Size, monthly_cents: Int }
pub Rank is Ordered

fn Rank.is_separate(self) -> Bool { @unrecorded == 0 and @shared == 0 }

fn rank_of(one: Circuit, other: Circuit) -> Rank {
  claim result.is_separate() == is_separate(one.path, other.path)
  claim result.shared == separation.risks_of(one, other).shared.size
  claim if one.id != other.id {
    result.unrecorded == separation.risks_of(one, other).unrecorded.size
  }

  claim result.monthly_cents == one.monthly_cents + other.monthly_cents

  Rank {
    unrecorded: [one.path.is_fully_recorded, other.path.is_fully_recorded].count(
      is_full => not is_full
    ),
    shared: one.path.facilities.count(code => other.path.facilities.has(code)),
    monthly_cents: one.monthly_cents + other.monthly_cents,
  }
}

// A pair is as good whichever circuit is the main one.
proof fn rank_is_symmetric(one: Circuit, other: Circuit) {
  claim rank_of(one, other) == rank_of(other, one)

  // Two lists of the same codes, with no repeats, are each no longer than the other.
  spec shared = one.path.facilities.keys().filter(code => other.path.facilities.has(code))
  spec swapped = other.path.facilities.keys().filter(code => one.path.facilities.has(code))
  pigeonhole(shared, code => code, swapped)
  pigeonhole(swapped, code => code, shared)
}

// Two circuits, by their positions in the list that was searched.
pub data Pair { main: Size, backup: Size, rank: Rank }

spec fn joins(pair: Pair, one: Int, other: Int) -> Bool {
  (pair.main == one and pair.backup == other) or (pair.main == other and pair.backup == one)
}

// Circuits are searched oldest first. A pair's age goes by its newer circuit, and then its older.
spec fn is_older(pair: Pair, one: Int, other: Int) -> Bool {
  newer = max(pair.main, pair.backup)
  newer < max(one, other)
    or (newer == max(one, other) and min(pair.main, pair.backup) < min(one, other))
}

// Whether `pair` goes before the circuits at `one` and `other`, which have this rank. No pair goes
// before itself, so a list in this order has no repeats.
spec fn goes_before(pair: Pair, rank: Rank, one: Int, other: Int) -> Bool {
  pair.rank < rank or (pair.rank == rank and is_older(pair, one, other))
}

spec fn is_oldest_first(pairs: [Pair]) -> Bool {
  every later in 0..pairs.size {
    every at in 0..later { is_older(pairs[at], pairs[later].main, pairs[later].backup) }
  }
}

spec fn is_best_first(pairs: [Pair]) -> Bool {
  every later in 0..pairs.size {
    every at in 0..later {
      goes_before(pairs[at], pairs[later].rank, pairs[later].main, pairs[later].backup)
    }
  }
}

// Whether the order that's being moved, if any, already has one of these circuits in that role.
fn keeps_a_role(main: Circuit, backup: Circuit, held: Holding?) -> Bool {
  claim result
    == (held is some(order)
      and (main.id.value == order.main_id or backup.id.value == order.backup_id))

  current = held else return false
  main.id.value == current.main_id or backup.id.value == current.backup_id
}

// If either circuit could be the main one, one that the order is on keeps its role. Otherwise it's
// the one with more calls free, or else the older.
spec fn has_right_main(pair: Pair, circuits: [Circuit], needs: Needs, held: Holding?) -> Bool {
  (main, backup) = (circuits[pair.main], circuits[pair.backup])
  not can_carry(backup, main, needs)
    or keeps_a_role(main, backup, held)
    or (not keeps_a_role(backup, main, held)
      and (main.free_calls() > backup.free_calls()
        or (main.free_calls() == backup.free_calls() and pair.main < pair.backup)))
}

// The pair carries the calls, is the right way round, and has its own circuits' rank.
spec fn is_sound(pair: Pair, circuits: [Circuit], needs: Needs, held: Holding?) -> Bool {
  pair.main < circuits.size
    and pair.backup < circuits.size
    and can_carry(circuits[pair.main], circuits[pair.backup], needs)
    and has_right_main(pair, circuits, needs, held)
    and pair.rank == rank_of(circuits[pair.main], circuits[pair.backup])
}

spec fn fits(circuits: [Circuit], one: Int, other: Int, needs: Needs) -> Bool {
  0 <= one < circuits.size
    and 0 <= other < circuits.size
    and (can_carry(circuits[one], circuits[other], needs)
      or can_carry(circuits[other], circuits[one], needs))
}

fn pair_up(circuits: [Circuit], first: Size, second: Size, needs: Needs, held: Holding?) -> Pair? {
  require first < second < circuits.size
  claim (result is not none) == fits(circuits, first, second, needs)
  claim if result is some(pair) {
    joins(pair, first, second) and is_sound(pair, circuits, needs, held)
  }

  one = circuits[first]
  other = circuits[second]
  fits_in_order = can_carry(one, other, needs)
  fits_swapped = can_carry(other, one, needs)
  if not fits_in_order and not fits_swapped { return none }

  rank = rank_of(one, other)
  proof rank_is_symmetric(one, other)
  prefers_in_order = keeps_a_role(one, other, held)
    or (not keeps_a_role(other, one, held) and one.free_calls() >= other.free_calls())
  if fits_in_order and (not fits_swapped or prefers_in_order) {
    Pair { main: first, backup: second, rank }
  } else {
    Pair { main: second, backup: first, rank }
  }
}

fn all_pairs(circuits: [Circuit], needs: Needs, held: Holding?) -> List<Pair> {
  claim every pair in result { is_sound(pair, circuits, needs, held) }
  claim is_oldest_first(result)
  claim every second in 0..circuits.size {
    every first in 0..second {
      if fits(circuits, first, second, needs) {
        any pair in result { joins(pair, first, second) }
      }
    }
  }

  // Each pair is newer than all that were found before it, so pushing it keeps the order.
  var pairs = List<Pair>()
  for second in 0..circuits.size {
    invariant is_oldest_first(pairs)
    invariant every pair in pairs { is_older(pair, 0, second) }

    for first in 0..second {
      invariant is_oldest_first(pairs)
      invariant every pair in pairs { is_older(pair, first, second) }

      if pair_up(circuits, first, second, needs, held) is some(pair) { pairs.push(pair) }
    }
  }

  pairs
}

pub type Limit = Int where 1 <= it <= 100

// Why a pair may be left out: each one that's offered goes before it, and either the list is full
// or the list is of separate pairs and this isn't one.
spec fn is_outranked(rank: Rank, one: Int, other: Int, offered: [Pair], limit: Int) -> Bool {
  offered.size > 0
    and (every pair in offered { goes_before(pair, rank, one, other) })
    and (offered.size == limit or (offered[0].rank.is_separate() and not rank.is_separate()))
}

fn keep_best(pairs: [Pair], limit: Limit) -> List<Pair> {
  proved require is_oldest_first(pairs)
  claim result.size <= limit
  claim every pair in result { pairs.has(pair) }
  claim is_best_first(result)
  claim every pair in pairs {
    result.has(pair) or is_outranked(pair.rank, pair.main, pair.backup, result, limit)
  }

  claim if pairs.any(pair => pair.rank.is_separate()) {
    every pair in result { pair.rank.is_separate() }
  }

  has_separate = pairs.any(pair => pair.rank.is_separate())
  var best = pairs.filter(pair => pair.rank.is_separate() or not has_separate)
  best.sort_by(pair => pair.rank)
  best.truncate(limit)
  best
}

// Returns the cheapest separate pairs that can carry the calls, or the closest if none is separate.
// `held` is the order that they're for, if it's already placed. It only decides which is the main.
pub fn best_pairs(circuits: [Circuit], needs: Needs, limit: Limit, held: Holding?) -> List<Pair> {
  claim result.size <= limit
  claim every pair in result { is_sound(pair, circuits, needs, held) }
  claim is_best_first(result)

  // Two circuits are listed once, whichever is the main one, so a repeat can't crowd out a pair.
  claim every later in 0..result.size {
    every at in 0..later {
      not joins(result[at], result[later].main, result[later].backup)
    }
  }

  claim if result.any(pair => pair.rank.is_separate()) {
    result.all(pair => pair.rank.is_separate())
  }

  claim every main in 0..circuits.size {
    every backup in 0..circuits.size {
      if can_carry(circuits[main], circuits[backup], needs) {
        (any pair in result { joins(pair, main, backup) })
          or is_outranked(rank_of(circuits[main], circuits[backup]), main, backup, result, limit)
      }
    }
  }

  // all_pairs takes two circuits in one order, and that pair stands for both.
  pairs = all_pairs(circuits, needs, held)
  prove every main in 0..circuits.size {
    every backup in 0..circuits.size {
      if can_carry(circuits[main], circuits[backup], needs) {
        any pair in pairs {
          joins(pair, main, backup) and pair.rank == rank_of(circuits[main], circuits[backup])
        }
      }
    }
  } by {
    rank_is_symmetric(circuits[main], circuits[backup])
  }

  keep_best(pairs, limit)
}
