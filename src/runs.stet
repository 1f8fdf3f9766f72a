// One cycle of a table, written out a run at a time.
import ./plan { Job }
import ./timetable { Timetable }
import ./timing { Length, Offset, Slot, end_of, start_of }

pub const max_runs = 1_000_000

// A run of a task or message, or spare time if it has no job.
pub data Row { start: Offset, duration: Length, job: Size? = none }

pub fn are_too_many(table: Timetable) -> Bool {
  claim result == (run_count(table.plan.jobs, table.plan.cycle()) > 1_000_000)

  cycle = table.plan.cycle()
  var count = 0
  for job in table.plan.jobs {
    if job.kind != :spare { count += cycle / job.period }

    // The whole count may not fit in 64 bits.
    if count > max_runs { return true }
  }

  false
}

spec fn run_count(jobs: [Job], cycle: Length) -> Int {
  jobs.sum(job => if job.kind == :spare { 0 } else { cycle / job.period })
}

// The runs on a resource and the spare time around them, in order. The table's spare slots are
// just part of that time.
pub fn rows_on(table: Timetable, resource: Size) -> List<Row> {
  // Every run is there, at its own start.
  claim every job, slot in table.slots {
    if works_on(table, job, resource) { has_every_run(result, job, slot, table.plan.cycle()) }
  }

  // Any other row is spare.
  claim every row in result {
    if row.job is some(job) {
      works_on(table, job, resource) and is_run(row, table.slots[job])
    }
  }

  // Room that's shown is really free, even of a run that began in the cycle before.
  claim every row in result, job in 0..table.slots.size {
    if row.job is none and works_on(table, job, resource) { is_free_of(row, table.slots[job]) }
  }

  // All of the room is shown: only such a run comes before the first row.
  claim fill_the_cycle(result, table.plan.cycle())
  claim result[0].start == 0 or any job, slot in table.slots {
    works_on(table, job, resource) and result[0].start == end_of(slot, -1)
  }

  cycle = table.plan.cycle()
  jobs = work_on(table, resource)
  rows = with_spare_time(runs_of(table.slots, jobs, cycle), overhang(table.slots, jobs), cycle)
  prove every job in jobs { has_every_run(rows, job, table.slots[job], cycle) }
  prove every at, row in rows, job in jobs {
    if row.job is none { is_free_of(row, table.slots[job]) }
  } by {
    if row.job is none { spare_is_free(rows, at, job, table.slots[job], cycle) }
  }

  rows
}

fn work_on(table: Timetable, resource: Size) -> List<Size> {
  claim every job in result { works_on(table, job, resource) }
  claim every job in 0..table.slots.size {
    if works_on(table, job, resource) { result.has(job) }
  }

  table.plan.jobs_on(resource).filter(job => table.plan.jobs[job].kind != :spare)
}

spec fn works_on(table: Timetable, job: Int, resource: Size) -> Bool {
  table.plan.jobs.get(job) is some(found) and found.resource == resource and found.kind != :spare
}

spec fn has_every_run(rows: [Row], job: Int, slot: Slot, cycle: Length) -> Bool {
  every run: Int {
    if 0 <= start_of(slot, run) < cycle {
      any row in rows { row.job == job and row.start == start_of(slot, run) }
    }
  }
}

spec fn is_run(row: Row, slot: Slot) -> Bool {
  row.duration == slot.duration and any run: Int { row.start == start_of(slot, run) }
}

spec fn is_free_of(row: Row, slot: Slot) -> Bool {
  every run: Int {
    end_of(slot, run) <= row.start or row.start + row.duration <= start_of(slot, run)
  }
}

// Each row starts within the cycle, just as the one before it ends, and the last reaches its end.
spec fn fill_the_cycle(rows: [Row], cycle: Length) -> Bool {
  (every row in rows { row.start < cycle })
    and (every at in 1..rows.size { rows[at].start == rows[at - 1].start + rows[at - 1].duration })
    and rows.last() is some(last)
    and last.start + last.duration >= cycle
}

spec fn are_in_order(rows: [Row]) -> Bool {
  every second in 0..rows.size, first in 0..second {
    rows[first].start + rows[first].duration <= rows[second].start
  }
}

// A run that starts within the cycle is another row. Any other is over before the spare row starts,
// or begins after the cycle.
proof fn spare_is_free(rows: [Row], at: Int, job: Size, slot: Slot, cycle: Length) {
  require 0 <= at < rows.size, rows[at].job is none, are_in_order(rows)
  require slot.offset < slot.period, has_every_run(rows, job, slot, cycle)
  require every row in rows {
    if row.job == job { row.duration == slot.duration }
  }

  require end_of(slot, -1) <= rows[at].start, rows[at].start + rows[at].duration <= cycle
  claim is_free_of(rows[at], slot)
}

fn runs_of(slots: [Slot], jobs: [Size], cycle: Length) -> List<Row> {
  proved require every job in jobs { job < slots.size and repeats_in(slots[job], cycle) }
  claim every job in jobs { has_every_run(result, job, slots[job], cycle) }
  claim every row in result {
    row.start < cycle and row.job is some(job) and jobs.has(job) and is_run(row, slots[job])
  }

  var runs = jobs.flat_map(job => runs_of_job(job, slots[job], cycle))
  runs.sort_by_int(run => run.start)
  runs
}

spec fn repeats_in(slot: Slot, cycle: Length) -> Bool {
  slot.offset < slot.period and cycle % slot.period == 0
}

fn runs_of_job(job: Size, slot: Slot, cycle: Length) -> List<Row> {
  proved require repeats_in(slot, cycle)
  claim has_every_run(result, job, slot, cycle)
  claim every row in result { row.start < cycle and row.job == job and is_run(row, slot) }

  List.filled_by(cycle / slot.period, run => Row {
    start: slot.offset + run * slot.period,
    duration: slot.duration,
    job,
  })
}

// How much of a cycle's start is taken up by a run that began in the cycle before.
fn overhang(slots: [Slot], jobs: [Size]) -> Int {
  claim result >= 0
  claim every job in jobs { job < slots.size and end_of(slots[job], -1) <= result }
  claim result == 0 or any job in jobs { result == end_of(slots[job], -1) }

  var end = 0
  for job in jobs {
    slot = slots[job]
    end = max(end, slot.offset - slot.period + slot.duration)
  }

  end
}

fn with_spare_time(runs: [Row], from: Int, cycle: Length) -> List<Row> {
  proved require every run in runs { run.start < cycle and run.job is not none }
  proved require from < cycle or not runs.is_empty()
  claim fill_the_cycle(result, cycle) and result[0].start == from
  claim every run in runs { result.has(run) }
  claim every row in result {
    if row.job is none {
      from <= row.start and row.start + row.duration <= cycle
    } else {
      runs.has(row)
    }
  }

  claim are_in_order(result)

  var rows = List<Row>(), time = from
  for run in runs {
    if time != run.start { rows.push(Row { start: time, duration: run.start - time }) }
    rows.push(run)
    time = run.start + run.duration
  }

  if time < cycle { rows.push(Row { start: time, duration: cycle - time }) }
  rows
}
