// Why a search that runs out of cases has shown that there's no table.
part of cases

spec fn keeps(placement: Placement, rule: Rule, jobs: [Job], routes: [Route]) -> Bool {
  match rule {
    :apart(first, second) => placement.keeps_apart(jobs, first, second)
    :in_time(chain) => chain < routes.size and placement.meets(routes[chain])
  }
}

spec fn is_complete(choice: Choice, jobs: [Job], routes: [Route]) -> Bool {
  choice.current < choice.options.size and every placement: Placement {
    if keeps(placement, choice.rule, jobs, routes) {
      any option in choice.options { placement.takes(option) }
    }
  }
}

spec fn is_in_range(placement: Placement, jobs: [Job], latest: [Int]) -> Bool {
  latest.size == jobs.size
    and every index, job in jobs { (job.fixed else 0) <= placement.of(index) <= latest[index] }
}

// Offsets that the search has to consider, and that keep every rule that it has blamed.
spec fn is_candidate(
  placement: Placement,
  jobs: [Job],
  latest: [Int],
  routes: [Route],
  blamed: Set<Rule>,
) -> Bool {
  is_in_range(placement, jobs, latest)
    and every rule in blamed { keeps(placement, rule, jobs, routes) }
}

spec fn skips_failed(placement: Placement, choice: Choice) -> Bool {
  every index, option in choice.options { index >= choice.current or not placement.takes(option) }
}

spec fn picks(placement: Placement, choice: Choice) -> Bool {
  choice.current < choice.options.size
    and placement.takes(choice.options[choice.current])
    and skips_failed(placement, choice)
}

// The placement goes another way at one of the blamed choices.
spec fn escapes(placement: Placement, blame: Set<Size>, choices: [Choice]) -> Bool {
  any position in 0..choices.size {
    blame.has(position) and not picks(placement, choices[position])
  }
}

spec fn blame_is_fair(choices: [Choice], placement: Placement) -> Bool {
  every position, choice in choices {
    skips_failed(placement, choice) or escapes(placement, choice.blame, choices[..position])
  }
}

// `cycle` is one after which all of the earlier jobs repeat.
spec fn is_latest(latest: Int, cycle: Length, jobs: [Job], index: Int) -> Bool {
  job = jobs.get(index) else return false
  if job.fixed is some(fixed) {
    return latest == fixed and (index == 0 or jobs[index - 1].fixed is not none)
  }

  latest == job.period.gcd(cycle) - 1
    and every earlier in 0..index { cycle % jobs[earlier].period == 0 }
}

spec fn are_latest(latest: [Int], cycles: [Length], jobs: [Job]) -> Bool {
  latest.size == jobs.size
    and cycles.size == jobs.size
    and every index in 0..jobs.size { is_latest(latest[index], cycles[index], jobs, index) }
}

spec fn are_late_enough(latest: [Int], jobs: [Job]) -> Bool {
  opaque
  any cycles: List<Length> { are_latest(latest, cycles, jobs) }
}

// Adds whole cycles to `shift`, until the slot starts as early in its period as it can.
spec fn shift_to_front(slot: Slot, cycle: Length, shift: Int) -> Int {
  opaque

  claim (result - shift) % cycle == 0
  claim (slot.offset + result).floor_mod(slot.period) < slot.period.gcd(cycle)

  beat = slot.period.gcd(cycle)
  front = (slot.offset + shift).floor_mod(beat)
  strides = strides_to(front - slot.offset - shift, cycle, slot.period)
  prove beat == Int(cycle).gcd(slot.period)
  prove (slot.offset + shift + strides * cycle).floor_mod(slot.period) == front
  shift + strides * cycle
}

// A shift that brings the first `count` jobs into range.
spec fn shift_for(jobs: [Job], cycles: [Length], slots: [Slot], count: Int) -> Int {
  if count <= 0 or count > jobs.size or count > cycles.size or count > slots.size { return 0 }

  earlier = shift_for(jobs, cycles, slots, count - 1)
  if jobs[count - 1].fixed is not none {
    earlier
  } else {
    shift_to_front(slots[count - 1], cycles[count - 1], earlier)
  }
}

proof fn fixed_jobs_need_no_shift(
  jobs: [Job],
  latest: [Int],
  cycles: [Length],
  slots: [Slot],
  index: Int,
) {
  require are_latest(latest, cycles, jobs), 0 <= index < jobs.size, jobs[index].fixed is not none
  claim shift_for(jobs, cycles, slots, index + 1) == 0

  if index > 0 {
    fixed_jobs_need_no_shift(jobs, latest, cycles, slots, index - 1)
  }
}

proof fn later_shifts_move_nothing(
  jobs: [Job],
  latest: [Int],
  cycles: [Length],
  slots: [Slot],
  index: Int,
  count: Int,
) {
  require are_latest(latest, cycles, jobs), slots.size == jobs.size, 0 <= index < count <= jobs.size
  claim (shift_for(jobs, cycles, slots, count) - shift_for(jobs, cycles, slots, index + 1))
      % jobs[index].period
    == 0

  if count > index + 1 {
    later_shifts_move_nothing(jobs, latest, cycles, slots, index, count - 1)
  }
}

spec fn are_slots_for(slots: [Slot], jobs: [Job]) -> Bool {
  slots.size == jobs.size
    and every index, job in jobs { slots[index] == job.slot(job.fixed else slots[index].offset) }
}

spec fn offset_after(job: Job, slot: Slot, shift: Int) -> Int {
  if job.fixed is some(fixed) { fixed } else { (slot.offset + shift).floor_mod(job.period) }
}

// Each group slides on from `shift`, until its leader is as early as it can be.
spec fn slid(job: Int, sliding: Sliding, slots: [Slot], shift: Int) -> Int {
  some(some(group)) = sliding.groups.get(job) else return shift
  leader = slots.get(group.leader) else return shift
  shift_to_front(leader, group.stride, shift)
}

spec fn shifted(jobs: [Job], sliding: Sliding, slots: [Slot], shift: Int) -> Placement {
  Placement {
    offsets: range_list(0, min(jobs.size, slots.size))
      .map(index => offset_after(jobs[index], slots[index], slid(index, sliding, slots, shift))),
  }
}

spec fn are_slid(latest: [Int], without_sliding: [Int], sliding: Sliding, jobs: [Job]) -> Bool {
  opaque
  sliding.suits(jobs)
    and latest.size == jobs.size
    and without_sliding.size == jobs.size
    and every index, job in jobs {
      latest[index] == latest_of(index, job, sliding.groups[index], without_sliding[index])
    }
}

proof fn shift_brings_into_range(cases: Cases, cycles: [Length], slots: [Slot]) {
  require are_latest(cases.latest_without_sliding, cycles, cases.plan.jobs),
    are_slots_for(slots, cases.plan.jobs)

  spec jobs = cases.plan.jobs
  spec shift = shift_for(jobs, cycles, slots, jobs.size)
  spec moved = shifted(jobs, cases.sliding, slots, shift)
  claim is_in_range(moved, jobs, cases.latest)
  claim every job in 0..jobs.size {
    moved.shifts(job, jobs, slots, slid(job, cases.sliding, slots, shift))
  }

  prove every index, job in jobs {
    (job.fixed else 0)
        <= offset_after(job, slots[index], shift)
        <= cases.latest_without_sliding[index]
      and (offset_after(job, slots[index], shift) - slots[index].offset - shift) % job.period == 0
  } by {
    later_shifts_move_nothing(jobs, cases.latest_without_sliding, cycles, slots, index, jobs.size)
    if job.fixed is none {
      prove (slots[index].offset + shift).floor_mod(job.period)
        == (slots[index].offset + shift_for(jobs, cycles, slots, index + 1)).floor_mod(job.period)
    } else {
      fixed_jobs_need_no_shift(jobs, cases.latest_without_sliding, cycles, slots, index)
    }
  }
}

spec fn stays_kept(rule: Rule, sliding: Sliding, plan: Plan) -> Bool {
  opaque
  match rule {
    :apart(first, second) => first < plan.jobs.size
      and second < plan.jobs.size
      and stays_in_step(
        first,
        second,
        plan.jobs[first].period.gcd(plan.jobs[second].period),
        sliding,
      )
    :in_time(chain) => chain < plan.chains.size and any lead in plan.chains[chain].steps {
      every step in plan.chains[chain].steps {
        step < plan.jobs.size and stays_in_step(step, lead, plan.jobs[step].period, sliding)
      }
    }
  }
}

spec fn stays_in_step(first: Size, second: Size, unit: Length, sliding: Sliding) -> Bool {
  first < sliding.groups.size
    and second < sliding.groups.size
    and sliding.keeps_distance(first, second, unit)
}

proof fn slid_in_step(
  first: Size,
  second: Size,
  unit: Length,
  sliding: Sliding,
  slots: [Slot],
  shift: Int,
) {
  require stays_in_step(first, second, unit, sliding)
  claim (slid(first, sliding, slots, shift) - slid(second, sliding, slots, shift)) % unit == 0
}

// A plan of these jobs and chains has this rule.
spec fn is_covered(rule: Rule, plan: Plan, jobs: Set<Size>, chains: [Chain]) -> Bool {
  match rule {
    :apart(first, second) => first != second
      and jobs.has(first)
      and jobs.has(second)
      and first < plan.jobs.size
      and second < plan.jobs.size
      and plan.jobs[first].resource == plan.jobs[second].resource
    :in_time(chain) => chain < plan.chains.size
      and chains.has(plan.chains[chain])
      and every step in plan.chains[chain].steps { jobs.has(step) }
  }
}

// Slots for all of the jobs, from slots for those in `kept`. The others may break any rule.
spec fn widened(jobs: [Job], kept: [Size], slots: [Slot]) -> [Slot] {
  opaque

  claim result.size == jobs.size
  claim every index, job in jobs {
    result[index]
      == if kept.find_where(each => each == index) is some(at) and at < slots.size {
        slots[at]
      } else {
        job.slot(job.fixed else 0)
      }
  }

  range_list(0, jobs.size)
    .map(index => if kept.find_where(each => each == index) is some(at) and at < slots.size {
      slots[at]
    } else {
      jobs[index].slot(jobs[index].fixed else 0)
    })
}

proof fn table_gives_candidate(
  cases: Cases,
  jobs: Set<Size>,
  chains: List<Chain>,
  part: Plan,
  slots: [Slot],
) {
  require every rule in cases.blamed { is_covered(rule, cases.plan, jobs, chains) }
  require every rule in cases.blamed { stays_kept(rule, cases.sliding, cases.plan) }
  require part.has_all_of(Plan { ..cases.plan, chains }, jobs.keys()), is_table(part, slots)
  claim any placement: Placement {
    is_candidate(placement, cases.plan.jobs, cases.latest, cases.routes, cases.blamed)
  }

  spec kept = jobs.keys()
  spec all = widened(cases.plan.jobs, kept, slots)
  prove every at, job in kept {
    kept.find_where(each => each == job) == at and all[job] == slots[at]
  }

  prove are_slots_for(all, cases.plan.jobs)
  prove every rule in cases.blamed { slots_keep(all, rule, cases.plan) } by {
    if rule is :in_time(index) {
      spec chain = cases.plan.chains[index]
      prove every other in part.chains {
        if other.is_renumbered(chain, kept) { meets_deadline(chain, all) }
      } by {
        prove other.steps.map(step => slots[step]) == chain.steps.map(step => all[step])
      }
    }
  }

  prove every cycles: List<Length> {
    if are_latest(cases.latest_without_sliding, cycles, cases.plan.jobs) {
      any placement: Placement {
        is_candidate(placement, cases.plan.jobs, cases.latest, cases.routes, cases.blamed)
      }
    }
  } by {
    shifted_is_candidate(cases, cycles, all)
  }
}

spec fn slots_keep(slots: [Slot], rule: Rule, plan: Plan) -> Bool {
  match rule {
    :apart(first, second) => first < slots.size
      and second < slots.size
      and timing.never_overlap(slots[first], slots[second])
    :in_time(chain) => chain < plan.chains.size and meets_deadline(plan.chains[chain], slots)
  }
}

proof fn shifted_is_candidate(cases: Cases, cycles: [Length], slots: [Slot]) {
  require are_latest(cases.latest_without_sliding, cycles, cases.plan.jobs),
    are_slots_for(slots, cases.plan.jobs)
  require every rule in cases.blamed {
    slots_keep(slots, rule, cases.plan) and stays_kept(rule, cases.sliding, cases.plan)
  }

  claim any placement: Placement {
    is_candidate(placement, cases.plan.jobs, cases.latest, cases.routes, cases.blamed)
  }

  spec jobs = cases.plan.jobs
  spec shift = shift_for(jobs, cycles, slots, jobs.size)
  spec moved = shifted(jobs, cases.sliding, slots, shift)
  shift_brings_into_range(cases, cycles, slots)
  prove every rule in cases.blamed { keeps(moved, rule, jobs, cases.routes) } by {
    shifted_keeps(rule, moved, cases, slots, shift)
  }
}

proof fn shifted_keeps(rule: Rule, moved: Placement, cases: Cases, slots: [Slot], shift: Int) {
  spec jobs = cases.plan.jobs
  spec sliding = cases.sliding

  require slots_keep(slots, rule, cases.plan), stays_kept(rule, sliding, cases.plan)
  require every job in 0..jobs.size {
    moved.shifts(job, jobs, slots, slid(job, sliding, slots, shift))
  }

  claim keeps(moved, rule, jobs, cases.routes)

  match rule {
    :apart(first, second) => {
      slid_in_step(
        first,
        second,
        jobs[first].period.gcd(jobs[second].period),
        sliding,
        slots,
        shift,
      )
      push.shifted_slots_stay_apart(
        moved,
        jobs,
        slots,
        first,
        slid(first, sliding, slots, shift),
        second,
        slid(second, sliding, slots, shift),
      )
    }
    :in_time(index) => {
      spec chain = cases.plan.chains[index]
      prove every lead in chain.steps {
        if every step in chain.steps { stays_in_step(step, lead, jobs[step].period, sliding) } {
          moved.meets(cases.routes[index])
        }
      } by {
        spec own = slid(lead, sliding, slots, shift)
        prove every step in chain.steps { moved.shifts(step, jobs, slots, own) } by {
          slid_in_step(step, lead, jobs[step].period, sliding, slots, shift)
        }

        push.shifted_slots_meet_route(moved, jobs, slots, own, chain, cases.routes[index])
      }
    }
  }
}
