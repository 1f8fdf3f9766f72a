// Why no table has more of the like jobs than are packed into the gaps. Each of them has to start
// during one of the packed runs, and no two can start during the same one.
part of additions

// The jobs share a resource, and those that aren't fixed are all like this one.
spec fn is_one_place(jobs: [Job], like: Job) -> Bool {
  every job in jobs {
    job.resource == like.resource
      and (job.fixed is not none or (job.period == like.period and job.duration == like.duration))
  }
}

// How many of the first `count` jobs are added ones that start between `origin` and `time`.
spec fn added_before(time: Int, origin: Offset, jobs: [Job], slots: [Slot], count: Int) -> Int {
  if count <= 0 or count > jobs.size or count > slots.size { return 0 }

  added_before(time, origin, jobs, slots, count - 1)
    + if jobs[count - 1].fixed is none and next_start(slots[count - 1], origin) < time {
      1
    } else {
      0
    }
}

spec fn starts_between(from: Int, until: Int, origin: Offset, job: Job, slot: Slot) -> Bool {
  job.fixed is none and from <= next_start(slot, origin) < until
}

proof fn one_starts_in_a_run(
  start: Int,
  origin: Offset,
  place: Plan,
  like: Job,
  slots: [Slot],
  count: Int,
) {
  require is_table(place, slots), is_one_place(place.jobs, like), 0 <= count <= slots.size
  claim added_before(start + like.duration, origin, place.jobs, slots, count)
    <= added_before(start, origin, place.jobs, slots, count) + 1

  if count > 0 {
    spec last = count - 1
    spec end = start + like.duration
    if starts_between(start, end, origin, place.jobs[last], slots[last]) {
      prove every job in 0..last {
        not starts_between(start, end, origin, place.jobs[job], slots[job])
      } by {
        starts_are_apart(slots[job], slots[last], origin)
      }
    } else {
      one_starts_in_a_run(start, origin, place, like, slots, last)
    }
  }
}

proof fn starts_are_apart(a: Slot, b: Slot, origin: Offset) {
  require never_overlap(a, b)
  claim next_start(a, origin) + a.duration <= next_start(b, origin)
    or next_start(b, origin) + b.duration <= next_start(a, origin)

  prove next_start(a, origin) == start_of(a, (next_start(a, origin) - a.offset) / a.period)
  prove next_start(b, origin) == start_of(b, (next_start(b, origin) - b.offset) / b.period)
}

// Each fence stands for a fixed job.
spec fn are_gaps_for(gaps: Gaps, jobs: [Job], like: Job) -> Bool {
  gaps.duration == like.duration and every fence in gaps.fences {
    any job in jobs {
      job.fixed == fence.offset
        and job.duration == fence.duration
        and job.period.gcd(like.period) == fence.period
    }
  }
}

proof fn starts_in_a_gap(
  gaps: Gaps,
  origin: Offset,
  place: Plan,
  like: Job,
  slots: [Slot],
  job: Size,
) {
  require is_table(place, slots), is_one_place(place.jobs, like)
  require are_gaps_for(gaps, place.jobs, like), job < slots.size, place.jobs[job].fixed is none
  claim gaps.has_room_at(next_start(slots[job], origin))

  prove every other, slot in slots {
    other == job
      or is_clear(
        Slot { ..slot, period: slot.period.gcd(like.period) },
        like.duration,
        next_start(slots[job], origin),
      )
  } by {
    if other != job { every_run_is_clear(slot, slots[job], origin) }
  }
}

proof fn every_run_is_clear(other: Slot, slot: Slot, origin: Offset) {
  require never_overlap(other, slot)
  claim is_clear(
    Slot { ..other, period: other.period.gcd(slot.period) },
    slot.duration,
    next_start(slot, origin),
  )

  timing.apart_in_every_beat(other, slot)
}

// No table starts more than `count` of the added jobs between `origin` and `time`.
spec fn holds_at_most(count: Int, origin: Offset, time: Int, place: Plan) -> Bool {
  opaque
  every slots: List<Slot> {
    if is_table(place, slots) {
      added_before(time, origin, place.jobs, slots, slots.size) <= count
    }
  }
}

proof fn holds_none_at_first(origin: Offset, place: Plan, like: Job) {
  require is_one_place(place.jobs, like)
  claim holds_at_most(0, origin, origin, place)
}

proof fn no_room_holds_none(
  gaps: Gaps,
  count: Int,
  origin: Offset,
  from: Int,
  until: Int,
  place: Plan,
  like: Job,
) {
  require is_one_place(place.jobs, like), are_gaps_for(gaps, place.jobs, like)
  require holds_at_most(count, origin, from, place)
  require every start in from..until { not gaps.has_room_at(start) }
  claim holds_at_most(count, origin, until, place)

  prove every slots: List<Slot> {
    if is_table(place, slots) {
      added_before(until, origin, place.jobs, slots, slots.size) <= count
    }
  } by {
    prove every job in 0..slots.size {
      not starts_between(from, until, origin, place.jobs[job], slots[job])
    } by {
      if place.jobs[job].fixed is none { starts_in_a_gap(gaps, origin, place, like, slots, job) }
    }
  }
}

proof fn a_run_holds_one(count: Int, origin: Offset, start: Int, place: Plan, like: Job) {
  require is_one_place(place.jobs, like), holds_at_most(count, origin, start, place)
  claim holds_at_most(count + 1, origin, start + like.duration, place)

  prove every slots: List<Slot> {
    if is_table(place, slots) {
      added_before(start + like.duration, origin, place.jobs, slots, slots.size) <= count + 1
    }
  } by {
    one_starts_in_a_run(start, origin, place, like, slots, slots.size)
  }
}

proof fn a_period_holds_all(count: Int, origin: Offset, place: Plan, like: Job) {
  require is_one_place(place.jobs, like), holds_at_most(count, origin, origin + like.period, place)
  require count < place.jobs.count(job => job.fixed is none)
  claim has_no_table(place)
}
