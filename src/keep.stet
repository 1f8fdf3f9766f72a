// Searches for the table that moves the fewest jobs from their homes.
import ./budget { Budget }
import ./moves
import ./plan { Plan }
import ./search
import ./timing { Offset }

pub data Best {
  offsets: List<Offset>,
  fewest: Int,  // No table moves fewer jobs than this.
}

// `known` is any table for the plan, if one has been found. The result is then never none.
pub fn best_table(
  plan: Plan,
  homes: [Offset?],
  known: List<Offset>?,
  edit budget: Budget,
) -> Best? {
  fewest = moves.forced(plan, homes).size
  if search.decide(moves.held_at_home(plan, homes, _ => true), edit budget) is :fits(offsets) {
    return Best { offsets, fewest }
  }

  Best { offsets: moves.put_back(plan, homes, try known), fewest }
}
