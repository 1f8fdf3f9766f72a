// Decides whether a plan has a table, by the quickest means that works.
import ./budget { Budget }
import ./crowding
import ./exhaustive
import ./plan { Plan }
import ./queue
import ./repair { Repair }
import ./timetable { has_no_table }
import ./timing { Offset }

pub type Verdict =
  | fits(List<Offset>)
  | impossible(Plan)  // A part of the plan that has no table.
  | unknown(hardest_first: List<Size>)

// The two searches take turns that grow longer. The quick one shows where the trouble is, and the
// exhaustive one starts there.
pub fn decide(plan: Plan, edit budget: Budget) -> Verdict {
  claim if result is :impossible(part) { has_no_table(part) }

  budget.spend(plan.jobs.size * plan.jobs.size)
  if crowding.find(plan) is some(crowded) { return :impossible(plan.only(crowded.jobs)) }

  for each in queue.all_in(plan) {
    if each.overdue_part(plan) is some(part) { return :impossible(part) }
  }

  var quick = Repair(plan), turn = 10_000
  while not budget.is_spent() {
    if budget.lend(turn, (edit part) => quick.run(edit part)) is some(offsets) {
      return :fits(offsets)
    }

    order = quick.hardest_first()
    match budget.lend(turn / 4, (edit part) => exhaustive.search(plan, order, edit part)) {
      :fits(offsets) => return :fits(offsets)
      :impossible(part) => return :impossible(part)
      :unknown => turn += turn / 2
    }
  }

  :unknown(quick.hardest_first())
}
