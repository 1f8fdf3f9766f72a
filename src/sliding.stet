// A slow job meets the fast ones in the same way in each of their cycles.
//
// So a group of slow jobs can slide by whole cycles, and only the rules between it and other slow
// jobs notice. A search that leaves those rules out only has to try the group in one cycle. If it
// finds no offsets there, then there's no table.
import ./plan { Job, Plan }
import ./timing { Length }

// Jobs that slide together, by multiples of `stride`. The leader is the slowest of them.
pub data Group { leader: Size, stride: Length }

// Each job's group, or none if it doesn't slide.
pub data Sliding { groups: List<Group?> }

pub spec fn Sliding.suits(self, jobs: [Job]) -> Bool {
  @groups.size == jobs.size
    and every index, job in jobs { job.fixed is none or @groups[index] is none }
}

pub fn is_slow(job: Job, window: Length) -> Bool { window % job.period != 0 }

// The slow jobs slide unless they're fixed. Those that share a chain are one group, and its stride
// is long enough for the chain's other steps to repeat. With no window, nothing slides.
pub fn Sliding.new(plan: Plan, window: Length?) -> Sliding {
  claim result.suits(plan.jobs)

  var groups = List.filled_by(plan.jobs.size, job => {
    stride = try window
    slides = plan.jobs[job].fixed is none and is_slow(plan.jobs[job], stride)
    if slides { Group { leader: job, stride } } else { none }
  })

  for chain in plan.chains {
    joined = chain.steps.filter_map(step => groups[step])
    slowest = joined.min_by(group => (-plan.jobs[group.leader].period, group.leader)) else continue
    var stride = plan.cycle_of(chain.steps.filter(step => groups[step] is none))
    for group in joined { stride = timing.cycle_with(stride, group.stride) }

    for edit group in groups {
      if group is some(before) and joined.has(before) { group = Group { ..slowest, stride } }
    }
  }

  Sliding { groups }
}

// No later offset has to be tried for the job at this position, which is in the group.
pub fn Group.latest(self, index: Size, period: Length) -> Int {
  (if @leader == index { period.gcd(@stride) } else { period }) - 1
}

// Whether sliding only changes the distance between two jobs by multiples of `unit`. A rule can't
// tell, if that's how often it repeats.
pub fn Sliding.keeps_distance(self, first: Size, second: Size, unit: Length) -> Bool {
  (one, other) = (@groups[first], @groups[second])
  one == other or (slides_by(unit, one) and slides_by(unit, other))
}

fn slides_by(unit: Length, group: Group?) -> Bool {
  if group is some(sliding) { sliding.stride % unit == 0 } else { true }
}
