// Why a shortage rules out every table: the work in a fold can't add up to more than its length.
part of shortage

// The slot as it looks once the folds are laid over each other.
spec fn folded(slot: Slot, fold: Length) -> Slot { Slot { ..slot, period: slot.period.gcd(fold) } }

proof fn folded_take_turns(a: Slot, b: Slot, fold: Length) {
  require never_overlap(a, b), fold % a.period.gcd(b.period) == 0
  claim never_run_at_once(folded(a, fold), folded(b, fold))
  claim a.duration <= folded(a, fold).period and b.duration <= folded(b, fold).period

  timing.apart_in_every_beat(a, b)
  work.apart_in_turns(folded(a, fold), folded(b, fold), a.period.gcd(b.period))
}

proof fn all_fit_in_fold(plan: Plan, slots: [Slot], fold: Length) {
  require is_table(plan, slots), plan.jobs.size >= 2
  require every job in plan.jobs { job.resource == plan.jobs[0].resource }
  require every second in 0..slots.size, first in 0..second {
    fold % plan.jobs[first].period.gcd(plan.jobs[second].period) == 0
  }

  claim plan.jobs.sum(job => fold / job.period.gcd(fold) * job.duration) <= fold

  spec picture = slots.map(slot => folded(slot, fold))
  prove every second in 0..slots.size, first in 0..second {
    never_run_at_once(picture[first], picture[second])
      and picture[first].duration <= picture[first].period
      and picture[second].duration <= picture[second].period
  } by {
    folded_take_turns(slots[first], slots[second], fold)
  }

  work.work_takes_time(picture, 0, fold)
  work_in_fold(plan.jobs, picture, fold)
}

proof fn work_in_fold(jobs: [Job], picture: [Slot], fold: Length) {
  require picture.size == jobs.size,
    every index, job in jobs {
      picture[index].period == job.period.gcd(fold) and picture[index].duration == job.duration
    }

  claim total_work_by(picture, fold) - total_work_by(picture, 0)
    == jobs.sum(job => fold / job.period.gcd(fold) * job.duration)

  if picture.last() is some(last) {
    work_in_fold(jobs[..jobs.size - 1], picture[..jobs.size - 1], fold)
    work.work_in_whole_periods(last, 0, fold)
  }
}

spec fn fast_work(slots: [Slot], fold: Length) -> Int {
  slots.sum(slot => if fold % slot.period == 0 { fold / slot.period * slot.duration } else { 0 })
}

spec fn slow_runs_by(slots: [Slot], fold: Length, time: Int) -> Int {
  slots.sum(slot => if fold % slot.period == 0 { 0 } else { run_at(slot, time) })
}

// The slower slots are at least this long, and none of them is running at `time`.
spec fn are_fenced_at(slots: [Slot], fold: Length, shortest: Length, time: Int) -> Bool {
  every slot in slots {
    fold % slot.period == 0 or (shortest <= slot.duration and not is_running(slot, time))
  }
}

proof fn whole_runs_between(slot: Slot, start: Int, end: Int, shortest: Length) {
  require start <= end, shortest <= slot.duration
  require not is_running(slot, start), not is_running(slot, end)
  claim run_at(slot, start) <= run_at(slot, end)
  claim (run_at(slot, end) - run_at(slot, start)) * shortest
    <= work_by(slot, end) - work_by(slot, start)
}

proof fn work_between_fences(slots: [Slot], fold: Length, shortest: Length, start: Int) {
  require are_fenced_at(slots, fold, shortest, start),
    are_fenced_at(slots, fold, shortest, start + fold)
  claim slow_runs_by(slots, fold, start) <= slow_runs_by(slots, fold, start + fold)
  claim fast_work(slots, fold)
      + (slow_runs_by(slots, fold, start + fold) - slow_runs_by(slots, fold, start)) * shortest
    <= total_work_by(slots, start + fold) - total_work_by(slots, start)

  if slots.last() is some(last) {
    work_between_fences(slots[..slots.size - 1], fold, shortest, start)
    if fold % last.period == 0 {
      work.work_in_whole_periods(last, start, fold)
    } else {
      whole_runs_between(last, start, start + fold, shortest)
    }
  }
}

// No other job is running as the fence starts.
proof fn fenced_off(slots: [Slot], fence: Size, shortest: Length, run: Int) {
  require take_turns(slots), fence < slots.size
  require every slot in slots {
    slots[fence].period % slot.period == 0 or shortest <= slot.duration
  }

  claim are_fenced_at(slots, slots[fence].period, shortest, start_of(slots[fence], run))
}

proof fn runs_in_folds(slots: [Slot], fence: Size, shortest: Length, count: Int) {
  require take_turns(slots), fence < slots.size, count >= 0
  require every slot in slots { slot.duration <= slot.period }
  require every slot in slots {
    slots[fence].period % slot.period == 0 or shortest <= slot.duration
  }

  claim slow_runs_by(slots, slots[fence].period, start_of(slots[fence], count))
      - slow_runs_by(slots, slots[fence].period, slots[fence].offset)
    <= count * ((slots[fence].period - fast_work(slots, slots[fence].period)) / shortest)

  if count > 0 {
    spec fold = slots[fence].period
    spec start = start_of(slots[fence], count - 1)
    runs_in_folds(slots, fence, shortest, count - 1)

    // The fence starts at both ends of the fold, so the slower runs in it are whole ones.
    fenced_off(slots, fence, shortest, count - 1)
    fenced_off(slots, fence, shortest, count)
    work_between_fences(slots, fold, shortest, start)
    work.work_takes_time(slots, start, fold)
  }
}

proof fn totals_of_jobs(jobs: [Job], slots: [Slot], fold: Length, cycle: Length, start: Int) {
  require slots.size == jobs.size,
    every index, job in jobs {
      slots[index].period == job.period
        and slots[index].duration == job.duration
        and cycle % job.period == 0
    }

  claim fast_work(slots, fold)
    == jobs.sum(job => if fold % job.period == 0 { fold / job.period * job.duration } else { 0 })

  claim slow_runs_by(slots, fold, start + cycle) - slow_runs_by(slots, fold, start)
    == jobs.sum(job => if fold % job.period == 0 { 0 } else { cycle / job.period })

  if slots.last() is some(last) {
    totals_of_jobs(jobs[..jobs.size - 1], slots[..jobs.size - 1], fold, cycle, start)
    work.work_in_whole_periods(last, start, cycle)
  }
}

proof fn all_fit_in_gaps(plan: Plan, slots: [Slot], fence: Size, cycle: Length, shortest: Length) {
  require is_table(plan, slots), fence < slots.size
  require every job in plan.jobs {
    job.resource == plan.jobs[0].resource
      and cycle % job.period == 0
      and (plan.jobs[fence].period % job.period == 0 or shortest <= job.duration)
  }

  spec fold = plan.jobs[fence].period
  claim plan.jobs.sum(job => if fold % job.period == 0 { 0 } else { cycle / job.period })
    <= cycle / fold * (
      (
        fold - plan.jobs.sum(job => if fold % job.period == 0 {
          fold / job.period * job.duration
        } else {
          0
        })
      ) / shortest
    )

  prove every second in 0..slots.size, first in 0..second {
    never_run_at_once(slots[first], slots[second])
  } by {
    timing.apart_in_every_beat(slots[first], slots[second])
    work.apart_in_turns(slots[first], slots[second], slots[first].period.gcd(slots[second].period))
  }

  runs_in_folds(slots, fence, shortest, cycle / fold)
  totals_of_jobs(plan.jobs, slots, fold, cycle, slots[fence].offset)
}
