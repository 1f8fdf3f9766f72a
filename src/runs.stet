// One cycle of a table, written out a run at a time.
import ./timetable { Timetable }
import ./timing { Length, Offset }

pub const max_runs = 1_000_000

// A run of a task or message, or spare time if it has no job.
pub data Row { start: Offset, duration: Length, job: Size? = none }

pub fn are_too_many(table: Timetable) -> Bool {
  cycle = table.plan.cycle()
  var count = 0
  for job in table.plan.jobs {
    if job.kind != :spare { count += cycle / job.period }

    // The whole count may not fit in 64 bits.
    if count > max_runs { return true }
  }

  false
}

// The runs on a resource and the spare time around them, in order. The table's spare slots are
// just part of that time.
pub fn rows_on(table: Timetable, resource: Size, cycle: Length) -> List<Row> {
  jobs = table.plan.jobs_on(resource).filter(job => table.plan.jobs[job].kind != :spare)
  with_spare_time(runs_of(table, jobs, cycle), overhang(table, jobs), cycle)
}

fn runs_of(table: Timetable, jobs: [Size], cycle: Length) -> List<Row> {
  var runs = List<Row>()
  for job in jobs {
    slot = table.slots[job]
    for start in slot.offset..cycle by slot.period {
      runs.push(Row { start, duration: slot.duration, job })
    }
  }

  runs.sort_by_int(run => run.start)
  runs
}

// How much of a cycle's start is taken up by a run that began in the cycle before.
fn overhang(table: Timetable, jobs: [Size]) -> Int {
  var end = 0
  for job in jobs {
    slot = table.slots[job]
    end = max(end, slot.offset - slot.period + slot.duration)
  }

  end
}

fn with_spare_time(runs: [Row], from: Int, cycle: Length) -> List<Row> {
  var rows = List<Row>(), time = from
  for run in runs {
    if time != run.start { rows.push(Row { start: time, duration: run.start - time }) }
    rows.push(run)
    time = run.start + run.duration
  }

  if time < cycle { rows.push(Row { start: time, duration: cycle - time }) }
  rows
}
