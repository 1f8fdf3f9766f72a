// Decides whether a plan has a table, by the quickest means that works.
import random
import ./additions
import ./budget { Budget }
import ./crowding
import ./exhaustive
import ./plan { Plan }
import ./queue { Queue }
import ./repair { Repair }
import ./timetable { has_no_table }
import ./timing { Offset }
import ./windows

pub type Verdict =
  | fits(List<Offset>)
  | impossible(Plan)                    // A part of the plan that has no table.
  | unknown(hardest_first: List<Size>)  // Just the jobs that have proved hard, if any have.

pub fn decide(plan: Plan, edit budget: Budget) -> Verdict {
  claim if result is :impossible(part) { has_no_table(part) }

  budget.spend(plan.jobs.size * plan.jobs.size)
  if crowding.find(plan) is some(crowded) { return :impossible(plan.only(crowded.jobs)) }

  alternate(plan, queue.all_in(plan), edit budget)
}

// The searches take turns that grow longer. The quick one shows where the trouble is, and the
// exhaustive one starts there. Both take long over like additions, slow jobs among fast ones and
// queues, so those get turns of their own.
fn alternate(plan: Plan, queues: [Queue], edit budget: Budget) -> Verdict {
  claim if result is :impossible(part) { has_no_table(part) }

  long_queues = queues.filter(each => each.is_long())
  var quick = Repair(plan), turn = 10_000, rng = random.new(1)
  while not budget.is_spent() {
    if budget.lend(turn, (edit part) => quick.run(edit part)) is some(offsets) {
      return :fits(offsets)
    }

    order = quick.hardest_first()
    match budget.lend(turn / 4, (edit part) => exhaustive.search(plan, order, edit part)) {
      :fits(offsets) => return :fits(offsets)
      :impossible(part) => return :impossible(part)
      :unknown => turn += turn / 2
    }

    match budget.lend(turn / 4, (edit part) => additions.fill_gaps(plan, edit part)) {
      :fits(offsets) => return :fits(offsets)
      :impossible(part) => return :impossible(part)
      :unknown => {}
    }

    match budget.lend(turn, (edit part) => windows.search(plan, order, edit part)) {
      :fits(offsets) => return :fits(offsets)
      :impossible(part) => return :impossible(part)
      :unknown => {}
    }

    for each in queues {
      if each.overdue_part(plan) is some(part) { return :impossible(part) }
    }

    if budget.lend(turn / 4, (edit part) => lined_up(plan, long_queues, edit rng, edit part))
        is some(offsets) {
      return :fits(offsets)
    }
  }

  :unknown(quick.hard_jobs())
}

// Searches for a table in which the queues are lined up. Other work may not fit around them where
// they're put, so a conflict means nothing here, and each try puts them somewhere else.
fn lined_up(
  plan: Plan,
  queues: [Queue],
  edit rng: random.Rng,
  edit budget: Budget,
) -> List<Offset>? {
  if queues.is_empty() { return none }

  var fixed = plan
  for each in queues {
    each.line_up(edit fixed, from: rng.below(plan.jobs[each.shared].period), edit budget)
  }

  if fixed != plan and alternate(fixed, [], edit budget) is :fits(offsets) { offsets } else { none }
}
