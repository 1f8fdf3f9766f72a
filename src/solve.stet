// Turns a plan into an answer.
import ./budget { Budget }
import ./changes { Changes, none_moves_fewer }
import ./conflict { Conflict }
import ./crowding
import ./inclusion { includes }
import ./keep
import ./moves
import ./plan { Chain, Plan }
import ./repair { Repair }
import ./room
import ./search
import ./timetable { Timetable, has_no_table, is_table }
import ./timing { Offset, Slot }

// Each unit is roughly a second's work.
pub type Effort = Int where 1 <= it <= 1_000_000

const steps_per_effort = 200_000_000
const suspects_shown = 10

pub type Answer =
  | table(Timetable)
  | changed(Timetable, Changes, is_fewest: Bool)  // A table that takes over from a running one.
  | conflict(Conflict)
  | undecided(hardest: Plan)
  | too_many_readings(chain: Text, readings: Int)

// It may use no clock, random source or file, so the same plan always gives the same answer.
// If there's a `running` plan, the table keeps as many of its offsets as it can.
pub fn solve(plan: Plan, effort: Effort, running: Plan? = none) -> Answer uses nothing {
  // A table is for the plan that was asked for. Spare slots can only come after its jobs.
  claim if result is :table(table) | :changed(table, _, _) {
    table.plan.resources == plan.resources
      and table.plan.chains == plan.chains
      and table.plan.jobs.size >= plan.jobs.size
      and table.plan.jobs[..plan.jobs.size] == plan.jobs
  }

  // The list of changes is true and complete.
  claim if result is :changed(table, found, _) {
    running == found.running and found.are_true_of(plan, table.slots)
  }

  // Unless it says that fewer moves may be enough, they aren't.
  claim if result is :changed(_, found, true) {
    none_moves_fewer(found.moved_count(), found.running, plan)
  }

  // A conflict is made of the plan's own lines, and so the plan has no table either.
  claim if result is :conflict(found) { includes(plan, found.part) and has_no_table(plan) }

  var budget = Budget { left: effort * steps_per_effort }
  for chain in plan.chains {
    readings = reading_count(plan, chain)
    if readings > budget.left / chain.steps.size {
      // Such odd periods often clash outright, and the search says so before it follows a reading.
      if crowding.find(plan) is not none { break }
      return :too_many_readings(chain.name, readings)
    }

    budget.spend(readings * chain.steps.size)
  }

  // Once the answer is known, making it more useful gets a smaller budget of its own.
  var polish = Budget { left: effort * steps_per_effort / 4 }
  verdict = search.decide(plan, edit budget)
  if running is some(old_plan) and verdict is not :impossible(_) {
    known = if verdict is :fits(offsets) { offsets } else { none }
    reserve = replace(edit budget.left, effort * steps_per_effort / 2)
    if change_over(old_plan, plan, known, edit budget, polish, reserve) is some(answer) {
      return answer
    }
  }

  match verdict {
    :fits(offsets) => :table(with_room(plan, plan, offsets, polish))
    :impossible(part) => :conflict(conflict.explain(plan, part, edit polish))
    :unknown(hardest_first) =>
      :undecided(plan.only(hardest_first.first_items(suspects_shown).sorted()))
  }
}

// Returns none if no table was `known`, and the old offsets don't lead to one either.
fn change_over(
  running: Plan,
  plan: Plan,
  known: List<Offset>?,
  edit budget: Budget,
  polish: Budget,
  reserve: Int = 0,
) -> Answer? {
  claim if known is not none { result is some(:changed(_, _, _)) }

  homes = changes.homes(plan, running)
  best = try keep.best_table(plan, homes, known, edit budget, reserve)
  held = moves.held_at_home(plan, homes, job => homes[job] == best.offsets[job])
  var table = with_room(plan, held, best.offsets, polish)

  // Making room may have cleared a moved job's home. It then goes back, and the rest stay put.
  roomy = table.slots[..plan.jobs.size].map(slot => slot.offset)
  var quick = Repair.with_homes(plan, homes)
  settled = quick.put_back(roomy, edit budget)
  if settled != roomy {
    all_held = moves.held_at_home(plan, settled.map(offset => some(offset)), _ => true)
    table = with_room(plan, all_held, settled, polish)
  }

  prove every slots: List<Slot> {
    if is_table(plan, slots) {
      changes.moves_from(running, plan, slots, slots.size) >= best.fewest
    }
  } by {
    changes.leaving_home_is_a_move(running, plan, homes, slots, slots.size)
  }

  found = Changes(running, plan, table)
  :changed(table, found, is_fewest: found.moved_count() <= best.fewest)
}

// `held` is the plan with any further jobs fixed that mustn't move to make room.
fn with_room(plan: Plan, held: Plan, offsets: [Offset], polish: Budget) -> Timetable {
  var budget = copy polish
  (spares, moved) = room.make(held, offsets, edit budget)
  roomy = Plan { ..plan, jobs: plan.jobs + spares }
  timetable.check(roomy, moved) catch flaw { panic("the search made a bad table: {flaw}") }
}

// How many readings the final check has to follow before the chain's timing repeats.
fn reading_count(plan: Plan, chain: Chain) -> Int {
  plan.cycle_of(chain.steps) / plan.jobs[chain.steps[0]].period
}
