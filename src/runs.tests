import random
import ./checks { table_for }
import ./model
import ./parse { parse }
import ./plan { Job, Plan, network }
import ./samples

fn named_rows(table: Timetable, resource: Size) -> List<(Int, Int, Text)> {
  rows_on(table, resource).map(row => {
    name: Text = if row.job is some(job) { table.plan.jobs[job].name } else { "(spare)" }
    (Int(row.start), Int(row.duration), name)
  })
}

fn network_rows(plan: Str) -> List<(Int, Int, Text)> { named_rows(table_for(parse(plan)), network) }

test "a run that crosses the end of the cycle is one row, and its end isn't spare" {
  expect network_rows("message m every 1ms takes 300us at 900us")
    == [(200, 700, "(spare)"), (900, 300, "m")]
  expect network_rows("message m every 1ms takes 300us at 701us")
    == [(1, 700, "(spare)"), (701, 300, "m")]
  expect network_rows("message m every 1ms takes 300us at 700us")
    == [(0, 700, "(spare)"), (700, 300, "m")]
  expect network_rows("message m every 1ms takes 1ms at 400us") == [(400, 1000, "m")]
  expect network_rows("""
    message m every 1ms takes 300us at 900us
    message n every 2ms takes 100us at 200us
    """)
    == [
      (200, 100, "n"),
      (300, 600, "(spare)"),
      (900, 300, "m"),
      (1200, 700, "(spare)"),
      (1900, 300, "m"),
    ]
}

test "the longest cycle is listed" {
  expect network_rows("message m every 1000000000s takes 2us at 999999999999999us")
    == [(1, 999_999_999_999_998, "(spare)"), (999_999_999_999_999, 2, "m")]
}

// The same table, with everything starting this much later.
fn shifted(table: Timetable, shift: Int) -> Timetable {
  plan = Plan { ..table.plan, jobs: table.plan.jobs.map(job => Job { ..job, fixed: none }) }
  timetable.check(plan, table.slots.map(slot => Offset((slot.offset + shift) % slot.period)))
}

test "the rows are those of the model, wherever the cycle begins" {
  var rng = random.new(each(110..115)), crossings = 0
  for _ in 0..100 {
    plan = samples.tiny_plan(edit rng)
    if not model.has_table(plan) { continue }

    found = table_for(plan)
    cycle = model.cycle_of(found.slots[..plan.jobs.size])
    for shift in 0..cycle {
      table = shifted(found, shift)
      for resource in 0..plan.resources.size {
        jobs = plan.jobs_on(resource).map(job => (plan.jobs[job].name, table.slots[job]))
        rows = named_rows(table, resource)
        expect rows == model.rows_of_runs(jobs, cycle)
        if rows[0].0 > 0 { crossings += 1 }
      }
    }
  }

  expect crossings > 50
}

test "a million runs on all places together are allowed, and spare slots don't count" {
  plan = """
    controller a
    task fast on a every 2us takes 1us
    message slow every 1999998us takes 1us

    """
  table = table_for(parse(plan))
  expect table.slots.size > 2 and not are_too_many(table)
  expect are_too_many(table_for(parse(plan + "message more every 1999998us takes 1us")))
}

test "more runs than 64 bits can count are too many" {
  set_time_limit(120s)
  var plan = parse("message slow every 1000000000s takes 1us")
  for index in 1..=9300 {
    plan.resources.push("drive{index}")
    plan.jobs.push(Job {
      name: "loop{index}",
      kind: :task,
      resource: index,
      period: 1,
      duration: 1,
    })
  }

  expect are_too_many(timetable.check(plan, List.filled(plan.jobs.size, Offset(0))))
}
