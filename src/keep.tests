import random
import ./model
import ./plan { Job }
import ./samples
import ./search
import ./timetable

test "agrees with trying every table, or says that it isn't sure" {
  var rng = random.new(each(80..86)), several = 0, unsure = 0
  for _ in 0..150 {
    plan = samples.tiny_plan(edit rng)
    homes: List<Offset?> =
      plan.jobs.map(job => if rng.below(6) == 0 { none } else { Offset(rng.below(job.period)) })
    fewest = model.fewest_moves(plan, homes) else continue
    var plenty = Budget { left: 10_000_000 }
    :fits(known) = search.decide(plan, edit plenty) else panic("there's a table")

    // The budget can run out at any point.
    for steps in [0, 2000, 10_000, 10_000_000] {
      var budget = Budget { left: steps }
      best = best_table(plan, homes, known, edit budget) else panic("a table was known")
      slots = plan.all_jobs().map(job => plan.jobs[job].slot(best.offsets[job]))
      count = moves.moved(homes, best.offsets).size
      expect model.is_table(plan, slots) and not model.has_needless_move(plan, homes, slots)
      expect best.fewest <= fewest <= count
      if count > best.fewest { unsure += 1 }
      if steps == 10_000_000 { expect best.fewest == count }
    }

    if fewest > 1 { several += 1 }
  }

  expect several > 5 and unsure > 20
}

test "many separate clashes are settled without trying their combinations" {
  plan = samples.messages(List.filled(60, (1000, 10)))
  homes: List<Offset?> = List.filled_by(60, job => some(Offset(job / 2 * 30)))
  var budget = Budget { left: 10_000_000 }
  best = best_table(plan, homes, none, edit budget) else panic("there's a table")
  expect best.fewest == 30 and moves.moved(homes, best.offsets).size == 30
}

// Expects the fewest moves unless over three are needed, and returns how many are needed at least.
fn expect_fewest(plan: Plan, running: [Offset], known: List<Offset>? = none) -> Int {
  homes = plan.all_jobs().map(job => running.get(job))
  var budget = Budget { left: 50_000_000 }  // A twentieth of what the default effort gives.
  best = best_table(plan, homes, known, edit budget) else panic("these changes have tables")
  expect timetable.check(plan, best.offsets).plan == plan
  expect best.fewest == moves.moved(homes, best.offsets).size or best.fewest > 3
  best.fewest
}

test "a busy machine with a new chain or a longer task gets the fewest moves, if three are enough" {
  set_time_limit(120s)
  var counts = List<Int>()
  for seed in 0..3 {
    var rng = random.new(seed)
    for _ in 0..8 {
      machine = samples.busy_machine(edit rng)
      var before = machine.plan, plenty = Budget { left: 100_000_000 }
      :fits(running) = search.decide(before, edit plenty) else panic("these machines have tables")
      counts.push(expect_fewest(machine.with_next_chain, running))

      before.jobs[rng.below(before.jobs.size)].duration *= 2
      counts.push(expect_fewest(before, running))
    }
  }

  expect every count in 0..=3 { counts.has(count) }
}

test "slow jobs don't cost a new chain the fewest moves, if three are enough" {
  set_time_limit(120s)
  var rng = random.new(each(160..164)), with_moves = 0
  for _ in 0..3 {
    pinned = samples.pinned_machine(edit rng)
    machine = Plan { ..pinned, jobs: pinned.jobs.map(job => Job { ..job, fixed: none }) }
    for period in [2000, 1_000_000, 60_000_000] {
      plan = samples.with_new_chain(edit rng, machine, period)
      var plenty = Budget { left: 10_000_000 }
      :fits(known) = search.decide(plan, edit plenty) else continue
      if expect_fewest(plan, pinned.jobs.filter_map(job => job.fixed), known) > 0 {
        with_moves += 1
      }
    }
  }

  expect with_moves > 0
}

test "the extra steps are only used while three moves may be enough" {
  // Each pair of messages has one home, and the first few are fixed away from theirs.
  (forced, fewest) = each((0, 3), (3, 6), (4, 4))
  var plan = samples.messages(List.filled(forced + 6, (1000, 10)))
  known: List<Offset> = List.filled_by(plan.jobs.size, job => Offset(500 + 10 * job))
  homes: List<Offset?> =
    List.filled_by(plan.jobs.size, job => some(Offset(max(job - forced, 0) / 2 * 30)))
  for job in 0..forced { plan.jobs[job].fixed = known[job] }

  var budget = Budget { left: 1 }
  expect best_table(plan, homes, known, edit budget, extra_steps: 10_000_000)?.fewest == fewest
}
