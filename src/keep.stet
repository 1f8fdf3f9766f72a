// Searches for the table that moves the fewest jobs from their homes.
import ./budget { Budget }
import ./clashes { Clashes }
import ./moves
import ./plan { Plan }
import ./repair { Repair }
import ./timing { Offset }

// The engineer counts on an answer that's sure if this many moves are enough.
const few_moves = 3

pub data Best {
  offsets: List<Offset>,
  fewest: Int,  // No table moves fewer jobs than this.
}

// `known` is any table for the plan, if one has been found. The result is then never none.
//
// Two searches take turns that grow longer. One rules out one number of moves after another, and
// so ends with the fewest. The other improves on the best table so far, in case that takes too
// long. The `reserve` is added to the budget if that runs out while a few moves may be enough.
pub fn best_table(
  plan: Plan,
  homes: [Offset?],
  known: List<Offset>?,
  edit budget: Budget,
  reserve: Int = 0,
) -> Best? {
  claim if result is some(best) { moves.needs_moves(plan, homes, best.fewest) }
  claim if known is not none { result is not none }

  forced = moves.forced(plan, homes)
  var clashes = Clashes(plan, homes), fewest = forced.size, best = known
  var turn = 1000 * plan.jobs.size, quick = Repair.with_homes(plan, homes), unused = reserve
  while not budget.is_spent() and fewest < moves.count_or_worst(homes, best) {
    invariant fewest >= forced.size and moves.needs_moves(plan, homes, fewest)
    invariant if known is not none { best is not none }

    match budget.lend(
      2 * turn,
      (edit part) => clashes.search(forced, fewest - forced.size, edit part),
    ) {
      :fits(offsets) => best = offsets
      :too_few => fewest += 1
      :unknown => {
        budget.lend(turn, (edit part) => quick.improve(edit best, edit part))
        turn += turn / 2
      }
    }

    if budget.is_spent() and fewest <= few_moves { budget.left += replace(edit unused, 0) }
  }

  Best { offsets: quick.put_back(try best, edit budget), fewest }
}
