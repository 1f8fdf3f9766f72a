// How a new table differs from the one that's running on the machine.
import ./moves { moves_besides }
import ./parse { as_seen }
import ./plan { Job, Plan }
import ./timetable { Timetable, is_table }
import ./timing { Length, Offset, Slot }

// Only a message that's in a chain has a sender.
data Identity { name: Text, place: Text, period: Length, senders: List<Text> }

// Whether a job is carried over. A sender that just one of the plans gives makes no difference.
fn Identity.continues(self, earlier: Identity) -> Bool {
  @period == earlier.period
    and @name == earlier.name
    and @place == earlier.place
    and @senders.all(sender => earlier.senders.all(other => other == sender))
}

fn identities(plan: Plan) -> List<Identity> {
  claim result.size == plan.jobs.size
  claim every job, identity in result { is_identity_of(identity, plan, job) }

  senders = plan.senders_by_job()
  List.filled_by(plan.jobs.size, job => Identity {
    name: as_seen(plan.jobs[job].name),
    place: as_seen(plan.resources[plan.jobs[job].resource]),
    period: plan.jobs[job].period,
    senders: senders[job].map(sender => as_seen(plan.resources[sender])),
  })
}

spec fn is_identity_of(identity: Identity, plan: Plan, index: Int) -> Bool {
  job = plan.jobs.get(index) else return false
  place = plan.resources.get(job.resource) else return false
  identity.name == as_seen(job.name)
    and identity.place == as_seen(place)
    and identity.period == job.period
    and (every sender, name in plan.resources {
      if plan.is_sender(sender, index) { identity.senders.has(as_seen(name)) }
    })
    and every seen in identity.senders {
      any sender, name in plan.resources { plan.is_sender(sender, index) and as_seen(name) == seen }
    }
}

// The same rule for the claims, about these positions in the two plans.
pub spec fn is_carried_over(plan: Plan, job: Int, running: Plan, earlier: Int) -> Bool {
  opaque
  now = plan.jobs.get(job) else return false
  before = running.jobs.get(earlier) else return false
  place = plan.resources.get(now.resource) else return false
  old_place = running.resources.get(before.resource) else return false
  as_seen(now.name) == as_seen(before.name)
    and as_seen(place) == as_seen(old_place)
    and now.period == before.period
    and not has_new_sender(plan, job, running, earlier)
}

// Each plan has the message in a chain, and they give it different senders.
spec fn has_new_sender(plan: Plan, message: Int, running: Plan, earlier: Int) -> Bool {
  any sender, name in plan.resources, old_sender, old_name in running.resources {
    plan.is_sender(sender, message)
      and running.is_sender(old_sender, earlier)
      and as_seen(name) != as_seen(old_name)
  }
}

// The job is carried over from one that runs at `home`, or if that's none, it isn't carried over.
pub spec fn is_home(home: Offset?, plan: Plan, job: Int, running: Plan) -> Bool {
  if home is none {
    every earlier in 0..running.jobs.size { not is_carried_over(plan, job, running, earlier) }
  } else {
    any earlier in 0..running.jobs.size {
      is_carried_over(plan, job, running, earlier) and running.jobs[earlier].fixed == home
    }
  }
}

// Each job's home is the offset that it runs at now. A job that's added has none.
pub fn homes(plan: Plan, running: Plan) -> List<Offset?> {
  claim result.size == plan.jobs.size
  claim every job, home in result { is_home(home, plan, job, running) }

  known = identities(running)
  identities(plan).map(identity => {
    job = running.jobs[try known.find_where(earlier => identity.continues(earlier))]
    job.fixed else panic("the parser has checked that every running job has an offset")
  })
}

// The number of jobs, of the first `count`, that these slots move from where they're running.
pub spec fn moves_from(running: Plan, plan: Plan, slots: [Slot], count: Int) -> Int {
  slot = slots.get(count - 1) else return 0
  is_move = any earlier, before in running.jobs {
    is_carried_over(plan, count - 1, running, earlier) and before.fixed != slot.offset
  }

  moves_from(running, plan, slots, count - 1) + if is_move { 1 } else { 0 }
}

// No table for the plan moves fewer than this many jobs.
pub spec fn none_moves_fewer(count: Int, running: Plan, plan: Plan) -> Bool {
  every slots: List<Slot> {
    if is_table(plan, slots) { moves_from(running, plan, slots, slots.size) >= count }
  }
}

pub proof fn leaving_home_is_a_move(
  running: Plan,
  plan: Plan,
  homes: [Offset?],
  slots: [Slot],
  count: Int,
) {
  require 0 <= count <= slots.size, homes.size == slots.size
  require every job, home in homes { is_home(home, plan, job, running) }
  claim moves_from(running, plan, slots, count) >= moves_besides(Set(), homes, slots, count)

  if count > 0 {
    leaving_home_is_a_move(running, plan, homes, slots, count - 1)
  }
}

pub type Fate = kept | moved(from: Offset) | added

pub type Changes {
  pub readonly running: Plan,
  pub readonly fates: List<Fate>,    // One for each job of the new plan.
  pub readonly removed: List<Size>,  // Positions in `running`.
}

// Every job is listed as what it is, so one that's kept runs exactly where it did.
pub spec fn Changes.are_true_of(self, plan: Plan, slots: [Slot]) -> Bool {
  @fates.size == plan.jobs.size
    and plan.jobs.size <= slots.size
    and (every job, fate in @fates {
      match fate {
        :kept => is_home(slots[job].offset, plan, job, @running)
        :moved(from) => is_home(from, plan, job, @running) and from != slots[job].offset
        :added => is_home(none, plan, job, @running)
      }
    })
    and every earlier in 0..@running.jobs.size {
      @removed.has(earlier)
        == every job in 0..plan.jobs.size { not is_carried_over(plan, job, @running, earlier) }
    }
}

// `table` is a table for `plan`.
pub fn Changes.new(running: Plan, plan: Plan, table: Timetable) -> Changes {
  require plan.jobs.size <= table.slots.size
  claim result.running == running and result.are_true_of(plan, table.slots)

  var fates = List<Fate>()
  for job, home in homes(plan, running) {
    fates.push(match home {
      none => :added
      some(from) => if from == table.slots[job].offset { :kept } else { :moved(from) }
    })
  }

  (before, after) = (identities(running), identities(plan))
  prove every job, now in after, earlier, identity in before {
    now.continues(identity) == is_carried_over(plan, job, running, earlier)
  }

  removed = running.all_jobs().filter(job => not after.any(now => now.continues(before[job])))
  Changes { running, fates, removed }
}

pub fn Changes.moved_count(self) -> Size { @fates.count(fate => fate is :moved(_)) }
