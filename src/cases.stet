// The exhaustive search's argument by cases. The search says where to split, and why a case is a
// dead end. Each of those steps is checked here, so a mistake in it can't pass for a conflict.
part proofs/cases

import ./budget { Budget }
import ./multiples { strides_to }
import ./plan { Chain, Job, Plan }
import ./push { Placement, Push, Route }
import ./sliding { Group, Sliding }
import ./timetable { has_no_table, is_table, meets_deadline }
import ./timing { Length, Slot }

// `job`'s offset is at least `past`'s plus `gap`, because of the choice at this position.
pub data Bound { job: Size, past: Size, gap: Int, choice: Size }

type Rule = apart(first: Size, second: Size) | in_time(chain: Size)

// The ways to keep a rule. The case at hand is that `current` is the first of them to be taken.
type Choice {
  rule: Rule,
  options: List<Push>,
  current: Size = 0,
  blame: Set<Size> = Set(),  // The earlier choices that ruled out the options before `current`.
}

pub type Cases {
  pub readonly plan: Plan,
  pub readonly sliding: Sliding,
  pub readonly latest: List<Int>,  // No later offsets need to be tried.

  // What `latest` would be if no job slid. The proof first shifts a table to within these offsets,
  // and then slides its groups to within `latest`.
  latest_without_sliding: ProofOnly<List<Int>>,

  routes: List<Route>,
  choices: List<Choice> = [],
  blamed: Set<Rule> = Set(),  // The rules of the choices that ran out of options.
}
  claim are_late_enough(@latest_without_sliding, @plan.jobs)
  claim are_slid(@latest, @latest_without_sliding, @sliding, @plan.jobs)
  claim @routes.size == @plan.chains.size
    and every index, route in @routes { route.stands_for(@plan.jobs, @plan.chains[index]) }

  // Offsets that keep a choice's rule take one of its options.
  claim every choice in @choices { is_complete(choice, @plan.jobs, @routes) }

  // No option was given up that a table could take.
  claim every placement: Placement {
    if is_candidate(placement, @plan.jobs, @latest, @routes, @blamed) {
      blame_is_fair(@choices, placement)
    }
  }

// With a `window`, the cases may only be split on rules that sliding by it keeps.
pub fn Cases.new(plan: Plan, window: Length? = none) -> Cases {
  sliding = Sliding(plan, window)
  without_sliding = latest_offsets(plan.jobs)
  Cases {
    plan,
    sliding,
    latest: List.filled_by(
      without_sliding.size,
      job => latest_of(job, plan.jobs[job], sliding.groups[job], without_sliding[job]),
    ),
    latest_without_sliding: proof_only(without_sliding),
    routes: plan.chains.map(chain => Route(plan, chain)),
  }
}

fn latest_of(index: Size, job: Job, group: Group?, without_sliding: Int) -> Int {
  if group is some(sliding) { sliding.latest(index, job.period) } else { without_sliding }
}

// Shifting a whole table by the cycle of the earlier jobs leaves those where they are, and can
// bring the next job below the divisor that its period shares with that cycle. So later offsets
// needn't be tried. Fixed jobs have to come first, so that no shift moves them.
fn latest_offsets(jobs: [Job]) -> List<Int> {
  require every index in 1..jobs.size {
    jobs[index].fixed is none or jobs[index - 1].fixed is not none
  }

  claim are_late_enough(result, jobs)

  var latest = List<Int>(), cycle: Length = 1
  spec var cycles = List<Length>()
  for index, job in jobs {
    invariant latest.size == index and cycles.size == index
    invariant every earlier in 0..index { cycle % jobs[earlier].period == 0 }
    invariant every earlier in 0..index {
      is_latest(latest[earlier], cycles[earlier], jobs, earlier)
    }

    latest.push(job.fixed else (job.period.gcd(cycle) - 1))
    spec cycles = cycles + [cycle]
    cycle = timing.cycle_with(cycle, job.period)
  }

  latest
}

// How many choices the case at hand is made of.
pub fn Cases.depth(self) -> Size { @choices.size }

// `lead` is the job's offset minus the other's, which it overlaps.
pub fn Cases.split_overlap(edit self, job: Size, other: Size, lead: Int) {
  options = push.past_each_other(@plan.jobs, job, other, lead)
  @choices.push(Choice { rule: :apart(other, job), options })
}

// Returns false if the chain isn't late. Only the first few jobs need to have offsets.
pub fn Cases.split_if_late(edit self, chain: Size, offsets: [Int], edit budget: Budget) -> Bool {
  pushes = @routes[chain].pushes(
    job => if job < offsets.size { offsets[job] } else { none },
    edit budget,
    skips_ahead: true,
  )
  if pushes.is_empty() { return false }

  @choices.push(Choice { rule: :in_time(chain), options: pushes.sorted_by(push => push.by) })
  true
}

// What the choice at this position assumes: that the options which failed don't hold, and last,
// that the current one does.
pub fn Cases.assumed(self, position: Size) -> List<Bound> {
  choice = @choices[position]
  List.filled_by(choice.current + 1, option => choice.bound(option, position))
}

fn Choice.bound(self, option: Size, position: Size) -> Bound {
  push = @options[option]
  if option == @current {
    Bound { job: push.job, past: push.past, gap: push.gap, choice: position }
  } else {
    Bound { job: push.past, past: push.job, gap: 1 - push.gap, choice: position }
  }
}

// Ends the case at hand, and moves on to the next option of the latest choice that's to blame. If
// none is left, returns a part of the plan that has no table.
//
// Each bound's `past` is the next one's `job`. Together they put the first job after its latest
// offset, or they end in a circle that puts a job after itself.
pub fn Cases.rule_out(edit self, dead_end: [Bound], edit budget: Budget) -> Plan? {
  claim if result is some(part) { has_no_table(part) }

  var blame = @blame_for(dead_end)
  while @choices.pop() is some(popped) {
    invariant every choice in @choices { is_complete(choice, @plan.jobs, @routes) }
    invariant every placement: Placement {
      if is_candidate(placement, @plan.jobs, @latest, @routes, @blamed) {
        blame_is_fair(@choices, placement) and escapes(placement, blame, @choices)
      }
    }

    var choice = popped
    if not blame.has(@choices.size) { continue }

    budget.spend(10 * blame.size)
    _ = blame.swap_remove(@choices.size)
    choice.blame.add_all(blame)
    choice.current += 1
    if choice.current < choice.options.size {
      @choices.push(choice)
      return none
    }

    @blamed.add(choice.rule)
    blame = choice.blame
  }

  @culprits()
}

// Checks that it's a dead end, and returns the choices that led to it.
fn Cases.blame_for(self, dead_end: [Bound]) -> Set<Size> {
  claim every placement: Placement {
    if is_in_range(placement, @plan.jobs, @latest) { escapes(placement, result, @choices) }
  }

  end = dead_end[dead_end.size - 1].past
  start = dead_end.find_where(bound => bound.job == end) else 0
  first = dead_end[start].job
  var blame = Set.of(dead_end[..start].map(bound => bound.choice)), job = first, gap = 0
  for bound in dead_end[start..] {
    invariant every placement: Placement {
      escapes(placement, blame, @choices) or placement.of(first) >= placement.of(job) + gap
    }

    if bound.job != job or not @choices[bound.choice].assumes(bound) {
      panic("the search used a bound that it hadn't assumed")
    }

    blame.add(bound.choice)
    job = bound.past
    gap += bound.gap
  }

  is_circular = job == first and gap > 0
  if not is_circular and (@plan.jobs[job].fixed else 0) + gap <= @latest[first] {
    panic("the search gave up a case that may have a table")
  }

  blame
}

fn Choice.assumes(self, bound: Bound) -> Bool {
  claim if result {
    every placement: Placement {
      if picks(placement, self) {
        placement.of(bound.job) >= placement.of(bound.past) + bound.gap
      }
    }
  }

  any option in 0..=@current { @bound(option, bound.choice) == bound }
}

// The jobs and chains whose rules left no option. The same dead ends await them on their own.
fn Cases.culprits(self) -> Plan {
  proved require every placement: Placement {
    not is_candidate(placement, @plan.jobs, @latest, @routes, @blamed)
  }

  claim has_no_table(result)

  var jobs = Set<Size>(), chains = List<Chain>()
  for rule in @blamed {
    if not survives(rule, @sliding, @plan) { panic("the search used a rule that sliding breaks") }

    match rule {
      :apart(first, second) => {
        if first == second or @plan.jobs[first].resource != @plan.jobs[second].resource {
          panic("the search kept jobs apart that may run at once")
        }

        jobs.extend([first, second])
      }
      :in_time(chain) => {
        chains.push(@plan.chains[chain])
        jobs.extend(@plan.chains[chain].steps)
      }
    }
  }

  with_blamed_chains = Plan { ..@plan, chains }
  part = with_blamed_chains.only(jobs.keys())
  prove every slots: List<Slot> { not is_table(part, slots) } by {
    if is_table(part, slots) {
      table_gives_candidate(self, jobs, with_blamed_chains.chains, part, slots)
    }
  }

  part
}

// Whether offsets that keep the rule still do when the groups slide.
fn survives(rule: Rule, sliding: Sliding, plan: Plan) -> Bool {
  claim if result { stays_kept(rule, sliding, plan) }

  match rule {
    :apart(first, second) =>
      sliding.keeps_distance(first, second, plan.jobs[first].period.gcd(plan.jobs[second].period))
    :in_time(chain) => {
      steps = plan.chains[chain].steps
      steps.any(
        lead => steps.all(step => sliding.keeps_distance(step, lead, plan.jobs[step].period))
      )
    }
  }
}
