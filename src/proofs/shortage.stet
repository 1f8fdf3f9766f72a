// Why a shortage rules out every table: the work in a window can't add up to more than its length.
part of shortage

// The slot as it looks once the windows are laid over each other.
spec fn folded(slot: Slot, window: Length) -> Slot {
  Slot { ..slot, period: slot.period.gcd(window) }
}

proof fn folded_take_turns(a: Slot, b: Slot, window: Length) {
  require never_overlap(a, b), window % a.period.gcd(b.period) == 0
  claim never_run_at_once(folded(a, window), folded(b, window))
  claim a.duration <= folded(a, window).period and b.duration <= folded(b, window).period

  timing.apart_in_every_beat(a, b)
  work.apart_in_turns(folded(a, window), folded(b, window), a.period.gcd(b.period))
}

proof fn all_fit_in_window(plan: Plan, slots: [Slot], window: Length) {
  require is_table(plan, slots), plan.jobs.size >= 2
  require every job in plan.jobs { job.resource == plan.jobs[0].resource }
  require every second in 0..slots.size, first in 0..second {
    window % plan.jobs[first].period.gcd(plan.jobs[second].period) == 0
  }

  claim plan.jobs.sum(job => window / job.period.gcd(window) * job.duration) <= window

  spec picture = slots.map(slot => folded(slot, window))
  prove every second in 0..slots.size, first in 0..second {
    never_run_at_once(picture[first], picture[second])
      and picture[first].duration <= picture[first].period
      and picture[second].duration <= picture[second].period
  } by {
    folded_take_turns(slots[first], slots[second], window)
  }

  work.work_takes_time(picture, 0, window)
  work_in_window(plan.jobs, picture, window)
}

proof fn work_in_window(jobs: [Job], picture: [Slot], window: Length) {
  require picture.size == jobs.size,
    every index, job in jobs {
      picture[index].period == job.period.gcd(window) and picture[index].duration == job.duration
    }

  claim total_work_by(picture, window) - total_work_by(picture, 0)
    == jobs.sum(job => window / job.period.gcd(window) * job.duration)

  if picture.last() is some(last) {
    work_in_window(jobs[..jobs.size - 1], picture[..jobs.size - 1], window)
    work.work_in_whole_periods(last, 0, window)
  }
}

spec fn fast_work(slots: [Slot], window: Length) -> Int {
  slots.sum(slot => if window % slot.period == 0 {
    window / slot.period * slot.duration
  } else {
    0
  })
}

spec fn slow_runs_by(slots: [Slot], window: Length, time: Int) -> Int {
  slots.sum(slot => if window % slot.period == 0 { 0 } else { run_at(slot, time) })
}

// The slower slots are at least this long, and none of them is running at `time`.
spec fn are_fenced_at(slots: [Slot], window: Length, shortest: Length, time: Int) -> Bool {
  every slot in slots {
    window % slot.period == 0 or (shortest <= slot.duration and not is_running(slot, time))
  }
}

proof fn whole_runs_between(slot: Slot, start: Int, end: Int, shortest: Length) {
  require start <= end, shortest <= slot.duration
  require not is_running(slot, start), not is_running(slot, end)
  claim run_at(slot, start) <= run_at(slot, end)
  claim (run_at(slot, end) - run_at(slot, start)) * shortest
    <= work_by(slot, end) - work_by(slot, start)
}

proof fn work_between_fences(slots: [Slot], window: Length, shortest: Length, start: Int) {
  require are_fenced_at(slots, window, shortest, start),
    are_fenced_at(slots, window, shortest, start + window)
  claim slow_runs_by(slots, window, start) <= slow_runs_by(slots, window, start + window)
  claim fast_work(slots, window)
      + (slow_runs_by(slots, window, start + window) - slow_runs_by(slots, window, start))
        * shortest
    <= total_work_by(slots, start + window) - total_work_by(slots, start)

  if slots.last() is some(last) {
    work_between_fences(slots[..slots.size - 1], window, shortest, start)
    if window % last.period == 0 {
      work.work_in_whole_periods(last, start, window)
    } else {
      whole_runs_between(last, start, start + window, shortest)
    }
  }
}

// No other job is running as the fence starts.
proof fn fenced_off(slots: [Slot], fence: Size, shortest: Length, run: Int) {
  require take_turns(slots), fence < slots.size
  require every slot in slots {
    slots[fence].period % slot.period == 0 or shortest <= slot.duration
  }

  claim are_fenced_at(slots, slots[fence].period, shortest, start_of(slots[fence], run))
}

proof fn runs_in_windows(slots: [Slot], fence: Size, shortest: Length, count: Int) {
  require take_turns(slots), fence < slots.size, count >= 0
  require every slot in slots { slot.duration <= slot.period }
  require every slot in slots {
    slots[fence].period % slot.period == 0 or shortest <= slot.duration
  }

  claim slow_runs_by(slots, slots[fence].period, start_of(slots[fence], count))
      - slow_runs_by(slots, slots[fence].period, slots[fence].offset)
    <= count * ((slots[fence].period - fast_work(slots, slots[fence].period)) / shortest)

  if count > 0 {
    spec window = slots[fence].period
    spec start = start_of(slots[fence], count - 1)
    runs_in_windows(slots, fence, shortest, count - 1)

    // The fence starts at both ends of the window, so the slower runs in it are whole ones.
    fenced_off(slots, fence, shortest, count - 1)
    fenced_off(slots, fence, shortest, count)
    work_between_fences(slots, window, shortest, start)
    work.work_takes_time(slots, start, window)
  }
}

proof fn totals_of_jobs(jobs: [Job], slots: [Slot], window: Length, cycle: Length, start: Int) {
  require slots.size == jobs.size,
    every index, job in jobs {
      slots[index].period == job.period
        and slots[index].duration == job.duration
        and cycle % job.period == 0
    }

  claim fast_work(slots, window) == jobs.sum(job => if window % job.period == 0 {
    window / job.period * job.duration
  } else {
    0
  })

  claim slow_runs_by(slots, window, start + cycle) - slow_runs_by(slots, window, start)
    == jobs.sum(job => if window % job.period == 0 { 0 } else { cycle / job.period })

  if slots.last() is some(last) {
    totals_of_jobs(jobs[..jobs.size - 1], slots[..jobs.size - 1], window, cycle, start)
    work.work_in_whole_periods(last, start, cycle)
  }
}

proof fn all_fit_in_gaps(plan: Plan, slots: [Slot], fence: Size, cycle: Length, shortest: Length) {
  require is_table(plan, slots), fence < slots.size
  require every job in plan.jobs {
    job.resource == plan.jobs[0].resource
      and cycle % job.period == 0
      and (plan.jobs[fence].period % job.period == 0 or shortest <= job.duration)
  }

  spec window = plan.jobs[fence].period
  claim plan.jobs.sum(job => if window % job.period == 0 { 0 } else { cycle / job.period })
    <= cycle / window * (
      (
        window - plan.jobs.sum(job => if window % job.period == 0 {
          window / job.period * job.duration
        } else {
          0
        })
      ) / shortest
    )

  prove every second in 0..slots.size, first in 0..second {
    never_run_at_once(slots[first], slots[second])
  } by {
    timing.apart_in_every_beat(slots[first], slots[second])
    work.apart_in_turns(slots[first], slots[second], slots[first].period.gcd(slots[second].period))
  }

  runs_in_windows(slots, fence, shortest, cycle / window)
  totals_of_jobs(plan.jobs, slots, window, cycle, slots[fence].offset)
}
