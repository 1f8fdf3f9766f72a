// Turns a plan into an answer.
import ./budget { Budget }
import ./changes { Changes, none_moves_fewer }
import ./conflict { Conflict }
import ./crowding
import ./effort { Effort, Shares }
import ./homing { Homing }
import ./inclusion { includes }
import ./keep
import ./moves
import ./plan { Chain, Plan }
import ./room
import ./search
import ./timetable { Timetable, has_no_table, is_table }
import ./timing { Offset, Slot }
import ./verdict { Verdict }

const suspects_shown = 10

pub type Answer =
  | table(Timetable)
  | changed(Timetable, Changes, is_fewest: Bool)  // A table that takes over from a running one.
  | conflict(Conflict)
  | undecided(hardest: Plan)
  | too_many_readings(chain: Text, readings: Int)

// It may use no clock, random source or file, so the same plan always gives the same answer.
// If there's a `running` plan, the table keeps as many of its offsets as it can.
pub fn solve(plan: Plan, effort: Effort, running: Plan? = none) -> Answer uses nothing {
  // A table is for the plan that was asked for. Spare slots can only come after its jobs.
  claim if result is :table(table) | :changed(table, _, _) {
    table.plan.resources == plan.resources
      and table.plan.chains == plan.chains
      and table.plan.jobs.size >= plan.jobs.size
      and table.plan.jobs[..plan.jobs.size] == plan.jobs
  }

  // The list of changes is true and complete.
  claim if result is :changed(table, found, _) {
    running == found.running and found.are_true_of(plan, table.slots)
  }

  // Unless it says that fewer moves may be enough, they aren't.
  claim if result is :changed(_, found, true) {
    none_moves_fewer(found.moved_count(), found.running, plan)
  }

  // A conflict is made of the plan's own lines, and so the plan has no table either.
  claim if result is :conflict(found) { includes(plan, found.part) and has_no_table(plan) }

  shares = Shares(effort)
  var budget = Budget { left: shares.search }

  // Periods that give so many readings often clash outright, and the search says so at once.
  if pay_for_readings(plan, edit budget) is some(chain) and crowding.find(plan) is none {
    return :too_many_readings(chain.name, reading_count(plan, chain))
  }

  verdict = search.decide(plan, edit budget)
  if running is some(old_plan) and verdict is not :impossible(_) {
    known = if verdict is :fits(offsets) { offsets } else { none }
    if change_over(old_plan, plan, known, shares, left_over: budget.left) is some(answer) {
      return answer
    }
  }

  answer_for(plan, verdict, shares)
}

// Sets aside the steps that a table's check will take. Returns the first chain for which too few
// are left.
fn pay_for_readings(plan: Plan, edit budget: Budget) -> Chain? {
  for chain in plan.chains {
    readings = reading_count(plan, chain)
    if readings > budget.left / chain.steps.size { return chain }

    budget.spend(readings * chain.steps.size)
  }

  none
}

// How many readings the final check has to follow before the chain's timing repeats.
fn reading_count(plan: Plan, chain: Chain) -> Int {
  plan.cycle_of(chain.steps) / plan.jobs[chain.steps[0]].period
}

// The answer if there are no old offsets to keep.
fn answer_for(plan: Plan, verdict: Verdict, shares: Shares) -> Answer {
  proved require if verdict is :impossible(part) { has_no_table(part) }

  match verdict {
    :fits(offsets) => :table(with_room(plan, plan, offsets, shares.room))
    :impossible(part) => {
      var budget = Budget { left: shares.conflict }
      :conflict(conflict.explain(plan, part, edit budget))
    }
    :unknown(hardest_first) =>
      :undecided(plan.only(hardest_first.first_items(suspects_shown).sorted()))
  }
}

// Returns none if no table was `known`, and the old offsets don't lead to one either. `left_over`
// is what the search for a table didn't use of its share.
fn change_over(
  running: Plan,
  plan: Plan,
  known: List<Offset>?,
  shares: Shares,
  left_over: Int,
) -> Answer? {
  claim if known is not none { result is some(:changed(_, _, _)) }

  homes = changes.homes(plan, running)
  var budget = Budget { left: shares.moves }
  best = try keep.best_table(plan, homes, known, edit budget, extra_steps: left_over)
  held = moves.held_at_home(plan, homes, job => homes[job] == best.offsets[job])
  var table = with_room(plan, held, best.offsets, shares.room)

  // Making room may have cleared a moved job's home. It then goes back, and the rest stay put.
  roomy = table.slots[..plan.jobs.size].map(slot => slot.offset)
  var homing = Homing(plan, homes)
  settled = homing.put_back(roomy, edit budget)
  if settled != roomy {
    all_held = moves.held_at_home(plan, settled.map(offset => some(offset)), _ => true)
    table = with_room(plan, all_held, settled, shares.room)
  }

  prove every slots: List<Slot> {
    if is_table(plan, slots) {
      changes.moves_from(running, plan, slots, slots.size) >= best.fewest
    }
  } by {
    changes.leaving_home_is_a_move(running, plan, homes, slots, slots.size)
  }

  found = Changes(running, plan, table)
  :changed(table, found, is_fewest: found.moved_count() <= best.fewest)
}

// `held` is the plan with any further jobs fixed that mustn't move to make room.
fn with_room(plan: Plan, held: Plan, offsets: [Offset], steps: Int) -> Timetable {
  var budget = Budget { left: steps }
  placed = room.make(held, offsets, edit budget)
  roomy = Plan { ..plan, jobs: plan.jobs + placed[plan.jobs.size..].map(spare => spare.job) }
  timetable.check(roomy, placed.map(each => each.offset)) catch flaw {
    panic("the search made a bad table: {flaw}")
  }
}
