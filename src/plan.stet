// What the engineer asks for. Jobs and resources are referred to by their positions in the Plan.
import ./timing { Length, Offset, Slot }

// A resource does one thing at a time. The first is the network, and the rest are controllers.
pub const network = 0

pub type Kind = task | message

pub data Job {
  name: Text,
  kind: Kind,
  resource: Size,
  period: Length,
  duration: Length,
  fixed: Offset? = none,  // An offset that the engineer chose.
}

pub data Chain { name: Text, deadline: Length, steps: List<Size> }

pub data Plan {
  resources: List<Text> = ["network"],
  jobs: List<Job> = [],
  chains: List<Chain> = [],
}

pub fn Job.slot(self, offset: Offset) -> Slot {
  Slot { offset, period: @period, duration: @duration }
}

// The time after which these jobs all repeat.
pub fn Plan.cycle_of(self, jobs: [Size]) -> Length {
  var cycle: Length = 1
  for job in jobs {
    cycle = timing.common_cycle(cycle, @jobs[job].period)
      else panic("the parser has checked that the plan's cycle fits")
  }

  cycle
}
