// How a new table differs from the one that's running on the machine.
import ./parse { as_seen }
import ./plan { Job, Plan }
import ./timetable { Timetable }
import ./timing { Length, Offset }

// A job is carried over if all of this stays the same.
data Identity { name: Text, place: Text, period: Length }

fn identities(plan: Plan) -> List<Identity> {
  plan.jobs.map(job => Identity {
    name: as_seen(job.name),
    place: as_seen(plan.resources[job.resource]),
    period: job.period,
  })
}

// Each job's home is the offset that it runs at now. A job that's added has none.
pub fn homes(plan: Plan, running: Plan) -> List<Offset?> {
  known = identities(running)
  identities(plan).map(identity => {
    job = running.jobs[try known.find(identity)]
    job.fixed else panic("the parser has checked that every running job has an offset")
  })
}

pub type Fate = kept | moved(from: Offset) | added

pub type Changes {
  pub readonly running: Plan,
  pub readonly fates: List<Fate>,    // One for each job of the new plan.
  pub readonly removed: List<Size>,  // Positions in `running`.
}

// `table` is a table for `plan`.
pub fn Changes.new(running: Plan, plan: Plan, table: Timetable) -> Changes {
  var fates = List<Fate>()
  for job, home in homes(plan, running) {
    fates.push(match home {
      none => :added
      some(from) => if from == table.slots[job].offset { :kept } else { :moved(from) }
    })
  }

  (before, after) = (identities(running), identities(plan))
  Changes { running, fates, removed: running.all_jobs().filter(job => not after.has(before[job])) }
}

pub fn Changes.moved_count(self) -> Size { @fates.count(fate => fate is :moved(_)) }
