// Decides whether a plan has a table, by the quickest means that works.
import random
import ./additions
import ./budget { Budget }
import ./crowding
import ./exhaustive
import ./plan { Plan }
import ./queue { Queue }
import ./repair { Repair }
import ./timetable { has_no_table }
import ./timing { Offset }
import ./verdict { Verdict }
import ./windows

const first_turn = 10_000

pub fn decide(plan: Plan, edit budget: Budget) -> Verdict {
  claim if result is :impossible(part) { has_no_table(part) }

  budget.spend(plan.jobs.size * plan.jobs.size)
  if crowding.find(plan) is some(crowded) { return :impossible(plan.only(crowded.jobs)) }

  alternate(plan, queue.all_in(plan), edit budget)
}

// The searches that follow the quick one in each round. It and the exhaustive one take long over
// like additions, slow jobs among fast ones and queues, so those have searches of their own.
type Method = exhaustive | additions | windows | queues

// The searches take turns that grow longer. The quick one shows where the trouble is, and the
// others start there.
fn alternate(plan: Plan, queues: [Queue], edit budget: Budget) -> Verdict {
  claim if result is :impossible(part) { has_no_table(part) }

  var quick = Repair(plan), turn = first_turn, rng = random.new(1)
  while not budget.is_spent() {
    if budget.lend(turn, (edit part) => quick.run(edit part)) is some(offsets) {
      return :fits(offsets)
    }

    order = quick.hardest_first()
    next_turn = turn + turn / 2
    for method in Method.all {
      verdict = budget.lend(steps_for(method, turn, next_turn), (edit part) => match method {
        :exhaustive => exhaustive.search(plan, order, edit part)
        :additions => additions.search(plan, edit part)
        :windows => windows.search(plan, order, edit part)
        :queues => search_queues(plan, queues, edit rng, edit part)
      })

      if verdict is not :unknown(_) { return verdict }
    }

    turn = next_turn
  }

  :unknown(quick.hard_jobs())
}

// In this round, the quick search has had `turn` steps. Changing these changes some plans' tables.
fn steps_for(method: Method, turn: Int, next_turn: Int) -> Int {
  match method {
    :exhaustive => turn / 4
    :additions | :queues => next_turn / 4
    :windows => next_turn
  }
}

// Looks for a queue that's overdue, and then for a table in which the long ones are lined up. Other
// work may not fit around them where they're put, so a conflict there means nothing, and each try
// puts them somewhere else.
fn search_queues(
  plan: Plan,
  queues: [Queue],
  edit rng: random.Rng,
  edit budget: Budget,
) -> Verdict {
  claim if result is :impossible(part) { has_no_table(part) }

  for each in queues {
    if each.overdue_part(plan) is some(part) { return :impossible(part) }
  }

  if not queues.any(each => each.is_long()) { return :unknown([]) }

  var fixed = plan
  for each in queues {
    if not each.is_long() { continue }
    each.line_up(edit fixed, from: rng.below(plan.jobs[each.shared].period), edit budget)
  }

  if fixed == plan { return :unknown([]) }

  verdict = alternate(fixed, [], edit budget)
  if verdict is :fits(_) { verdict } else { :unknown([]) }
}
