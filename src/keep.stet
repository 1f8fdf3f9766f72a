// Searches for the table that moves the fewest jobs from their homes.
import ./budget { Budget }
import ./clashes { Clashes }
import ./moves
import ./plan { Plan }
import ./timing { Offset }

pub data Best {
  offsets: List<Offset>,
  fewest: Int,  // No table moves fewer jobs than this.
}

// `known` is any table for the plan, if one has been found. The result is then never none.
pub fn best_table(
  plan: Plan,
  homes: [Offset?],
  known: List<Offset>?,
  edit budget: Budget,
) -> Best? {
  forced = Set.of(moves.forced(plan, homes))
  var clashes = Clashes(plan, homes), fewest = forced.size
  while not budget.is_spent() and fewest <= plan.jobs.size {
    match clashes.search(forced, fewest - forced.size, edit budget) {
      :fits(offsets) => return Best { offsets, fewest }
      :too_few => fewest += 1
      :unknown => {}
    }
  }

  Best { offsets: moves.put_back(plan, homes, try known), fewest }
}
