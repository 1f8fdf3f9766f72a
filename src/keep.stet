// Searches for the table that moves the fewest jobs from their homes.
import ./budget { Budget }
import ./clashes { Clashes }
import ./homing { Homing }
import ./moves
import ./plan { Plan }
import ./timing { Offset }

// The engineer counts on an answer that's sure if this many moves are enough.
const few_moves = 3

pub data Best {
  offsets: List<Offset>,
  fewest: Int,  // No table moves fewer jobs than this.
}

// `known` is any table for the plan, if one has been found. The result is then never none. The
// `extra_steps` are only used if the budget runs out while a few moves may be enough.
pub fn best_table(
  plan: Plan,
  homes: [Offset?],
  known: List<Offset>?,
  edit budget: Budget,
  extra_steps: Int = 0,
) -> Best? {
  claim if result is some(best) { moves.needs_moves(plan, homes, best.fewest) }
  claim if known is not none { result is not none }

  var search = Search(plan, homes, known)
  search.run(edit budget)
  if budget.is_spent() and search.fewest <= few_moves {
    budget.add(extra_steps)
    search.run(edit budget)
  }

  Best { offsets: search.homing.put_back(try search.best, edit budget), fewest: search.fewest }
}

// Two searches take turns that grow longer. `clashes` rules out one number of moves after another,
// and so ends with the fewest. `homing` improves on the best table, in case that takes too long.
type Search {
  clashes: Clashes,
  homing: Homing,
  forced: Set<Size>,
  best: List<Offset>?,
  fewest: Int,
  turn: Int,
}
  claim moves.are_forced(@forced, @clashes.plan, @clashes.homes)
  claim @fewest >= @forced.size and moves.needs_moves(@clashes.plan, @clashes.homes, @fewest)

fn Search.new(plan: Plan, homes: [Offset?], known: List<Offset>?) -> Search {
  forced = moves.forced(plan, homes)
  Search {
    clashes: Clashes(plan, homes),
    homing: Homing(plan, homes),
    forced,
    best: known,
    fewest: forced.size,
    turn: 1000 * plan.jobs.size,
  }
}

// Ends once the best table has the fewest moves. If the budget runs out, a later call carries on.
fn Search.run(edit self, edit budget: Budget) {
  claim @clashes.plan == old @clashes.plan and @clashes.homes == old @clashes.homes
  claim if old @best is not none { @best is not none }

  while not budget.is_spent() and @fewest < moves.count_or_worst(@clashes.homes, @best) {
    match budget.lend(
      2 * @turn,
      (edit part) => @clashes.search(@forced, @fewest - @forced.size, edit part),
    ) {
      :fits(offsets) => @best = offsets
      :too_few => @fewest += 1
      :unknown => {
        budget.lend(@turn, (edit part) => @homing.improve(edit @best, edit part))
        @turn += @turn / 2
      }
    }
  }
}
