// Decides whether a plan has a table, by the quickest means that works.
import ./budget { Budget }
import ./crowding
import ./exhaustive { Finding }
import ./plan { Plan }
import ./repair { Repair }

// The two searches take turns that grow longer. The quick one shows where the trouble is, and the
// exhaustive one starts there.
pub fn decide(plan: Plan, edit budget: Budget) -> Finding {
  budget.spend(plan.jobs.size * plan.jobs.size)
  if crowding.find(plan) is some(crowded) { return :impossible(plan.only(crowded.jobs)) }

  var quick = Repair(plan), turn = 10_000
  while not budget.is_spent() {
    if budget.lend(turn, (edit part) => quick.run(edit part)) is some(offsets) {
      return :fits(offsets)
    }

    order = quick.hardest_first()
    finding = budget.lend(turn / 4, (edit part) => exhaustive.search(plan, order, edit part))
    if finding is not :unknown { return finding }
    turn += turn / 2
  }

  :unknown
}
