import random
import ./model
import ./parse { parse }
import ./samples

const machine = """
  controller a
  controller b
  task hub on a every 100us takes 10us
  task left on a every 100us takes 20us
  task right on a every 100us takes 30us
  task slow on a every 200us takes 30us
  message frame every 100us takes 30us
  task far on b every 100us takes 5us

  """

// Each pair is a deadline and a path.
fn with_chains(chains: [(Int, Str)]) -> Plan {
  var text: Text = machine
  for index, (deadline, path) in chains { text += "chain c{index} within {deadline}us: {path}\n" }
  parse(text)
}

test "a queue may just fill its span, on either side" {
  for deadline in [59, 60] {
    after = with_chains([(deadline, "hub -> left"), (deadline, "hub -> right")])
    before = with_chains([(deadline, "left -> hub"), (deadline, "right -> hub")])
    expect is_overdue(after, :after) == (deadline == 59)
    expect is_overdue(before, :before) == (deadline == 59)
  }
}

test "steps aren't a queue if they differ in their task, resource or period, or are one job" {
  other = each("left -> right", "hub -> frame -> far", "hub -> slow", "hub -> left", "hub")
  plan = with_chains([(45, "hub -> left"), (45, other)])
  expect not is_overdue(plan, :after) and all_in(plan).is_empty()
}

test "a job that's in two chains waits once, for the more urgent" {
  plan = with_chains([(99, "hub -> left"), (60, "hub -> right"), (30, "hub -> left")])
  [found] = all_in(plan) else panic("expected one queue")
  expect found.turns.map(((chain, _)) => chain) == [2, 1] and found.overdue_part(plan) is none
}

test "an overdue part never has a table, whatever else its chains do" {
  var rng = random.new(each(0..4)), parts = 0
  for _ in 0..2000 {
    var plan = Plan { ..samples.tiny_plan(edit rng), chains: [] }
    is_reversed = rng.below(2) == 0
    for index in 0..4 {
      var steps = List.filled_by(rng.between(2, 4), _ => Size(rng.below(plan.jobs.size)))
      steps[if is_reversed { steps.size - 1 } else { 0 }] = 0
      deadline = steps.sum(step => plan.jobs[step].duration) + rng.below(3)
      plan.chains.push(Chain { name: "chain{index}", deadline, steps })
    }

    for found in all_in(plan) {
      part = found.overdue_part(plan) else continue
      expect not model.has_table(part)
      parts += 1
    }
  }

  expect parts > 20
}

fn offsets_once_lined_up(plan: Plan, from: Offset) -> List<Int> {
  var fixed = plan, budget = Budget { left: 10_000 }
  for found in all_in(plan) { found.line_up(edit fixed, from, edit budget) }
  fixed.jobs[..3].map(job => job.fixed else -1)
}

test "a queue is lined up with its most urgent step nearest, even across the end of the cycle" {
  after = with_chains([(60, "hub -> left"), (40, "hub -> right")])
  before = with_chains([(60, "left -> hub"), (40, "right -> hub")])
  expect offsets_once_lined_up(after, from: 80) == [80, 20, 90]
  expect offsets_once_lined_up(before, from: 40) == [40, 90, 10]
}

test "a queue that's lined up moves no fixed job, and overlaps none" {
  var plan = with_chains([(60, "hub -> left"), (40, "hub -> right")])
  plan.jobs[3].fixed = 150
  expect offsets_once_lined_up(plan, from: 0) == [80, 20, 90]

  plan.jobs[1].fixed = 25
  expect offsets_once_lined_up(plan, from: 0) == [85, 25, 95]

  plan.jobs[1].fixed = 10
  expect offsets_once_lined_up(plan, from: 0) == [-1, 10, -1]
}
