// Turns a plan into an answer.
import ./budget { Budget }
import ./conflict { Conflict }
import ./crowding
import ./inclusion { includes }
import ./plan { Chain, Plan }
import ./room
import ./search
import ./timetable { Timetable, has_no_table }
import ./timing { Offset }

// Each unit is roughly a second's work.
pub type Effort = Int where 1 <= it <= 1_000_000

const steps_per_effort = 200_000_000
const suspects_shown = 10

pub type Answer =
  | table(Timetable)
  | conflict(Conflict)
  | undecided(hardest: Plan)
  | too_many_readings(chain: Text, readings: Int)

// It may use no clock, random source or file, so the same plan always gives the same answer.
pub fn solve(plan: Plan, effort: Effort) -> Answer uses nothing {
  // A table is for the plan that was asked for. Spare slots can only come after its jobs.
  claim if result is :table(table) {
    table.plan.resources == plan.resources
      and table.plan.chains == plan.chains
      and table.plan.jobs.size >= plan.jobs.size
      and table.plan.jobs[..plan.jobs.size] == plan.jobs
  }

  // A conflict is made of the plan's own lines, and so the plan has no table either.
  claim if result is :conflict(found) { includes(plan, found.part) and has_no_table(plan) }

  var budget = Budget { left: effort * steps_per_effort }
  for chain in plan.chains {
    readings = reading_count(plan, chain)
    if readings > budget.left / chain.steps.size {
      // Such odd periods often clash outright, and the search says so before it follows a reading.
      if crowding.find(plan) is not none { break }
      return :too_many_readings(chain.name, readings)
    }

    budget.spend(readings * chain.steps.size)
  }

  // Once the answer is known, making it more useful gets a smaller budget of its own.
  var polish = Budget { left: effort * steps_per_effort / 4 }
  match search.decide(plan, edit budget) {
    :fits(offsets) => :table(with_room(plan, offsets, edit polish))
    :impossible(part) => :conflict(conflict.explain(plan, part, edit polish))
    :unknown(hardest_first) =>
      :undecided(plan.only(hardest_first.first_items(suspects_shown).sorted()))
  }
}

fn with_room(plan: Plan, offsets: [Offset], edit budget: Budget) -> Timetable {
  (spares, moved) = room.make(plan, offsets, edit budget)
  roomy = Plan { ..plan, jobs: plan.jobs + spares }
  timetable.check(roomy, moved) catch flaw { panic("the search made a bad table: {flaw}") }
}

// How many readings the final check has to follow before the chain's timing repeats.
fn reading_count(plan: Plan, chain: Chain) -> Int {
  plan.cycle_of(chain.steps) / plan.jobs[chain.steps[0]].period
}
