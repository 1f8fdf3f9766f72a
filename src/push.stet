// When offsets break a rule, these functions list the ways out. Every valid table takes at least
// one of them, so a search can jump over all the offsets in between.
import ./budget { Budget }
import ./plan { Chain, Plan }
import ./timing { Length }

// `job` has to start at least `by` later than it does now, relative to `past`.
pub data Push { job: Size, past: Size, by: Int }

// Returns how much later a job has to start to clear another one, or 0 if they're apart. `lead` is
// its offset minus the other's, and `beat` is the greatest common divisor of their periods.
pub fn to_clear(lead: Int, duration: Length, other_duration: Length, beat: Length) -> Int {
  reach = (lead + duration - 1).floor_mod(beat)
  max(duration + other_duration - 1 - reach, 0)
}

type Leg { job: Size, period: Length, duration: Int }

// A chain in a form that has the same worst delay, and often far fewer readings to follow.
pub type Route { legs: List<Leg>, readings: Int, deadline: Length }

// A step's runs only line up with the other steps by the part of its period that it shares with
// them. Some reading always has to wait out the whole of the rest, so that counts as duration.
pub fn Route.new(plan: Plan, chain: Chain) -> Route {
  var legs = List<Leg>(), cycle: Length = 1
  for position, step in chain.steps {
    job = plan.jobs[step]
    others = chain.steps[..position] + chain.steps[position + 1..]
    period = job.period.gcd(plan.cycle_of(others))
    wait = if position == 0 { 0 } else { job.period - period }
    legs.push(Leg { job: step, period, duration: job.duration + wait })
    cycle = timing.common_cycle(cycle, period) else panic("it divides the plan's cycle")
  }

  Route { legs, readings: cycle / legs[0].period, deadline: chain.deadline }
}

// Returns the ways out for the first late reading, or an empty list if none is late. A step that
// has no offset yet is taken to cause no wait, and nothing is late until the sensor has one.
pub fn Route.pushes(self, offset_of: fn(Size) -> Int?, edit budget: Budget) -> List<Push> {
  sensor = @legs[0]
  first_start = offset_of(sensor.job) else return []
  for reading in 0..@readings {
    budget.spend(@legs.size)
    start = first_start + reading * sensor.period
    excess = @follow(start, offset_of, (_, _) => {}) - start - @deadline
    if excess <= 0 { continue }

    // Either some step catches the reading a run sooner, or the sensor reads later.
    var pushes = List<Push>(), past = sensor.job
    _ = @follow(start, offset_of, (leg, wait) => {
      pushes.push(Push { job: leg.job, past, by: leg.period - wait })
      past = leg.job
    })

    pushes.push(Push { job: sensor.job, past, by: excess })
    return pushes
  }

  []
}

// Returns when the reading that's taken at `start` arrives, and reports each wait on the way.
fn Route.follow(self, start: Int, offset_of: fn(Size) -> Int?, on_wait: fn(Leg, Int)) -> Int {
  var time = start + @legs[0].duration
  for leg in @legs[1..] {
    if offset_of(leg.job) is some(offset) {
      wait = (offset - time).floor_mod(leg.period)
      on_wait(leg, wait)
      time += wait
    }

    time += leg.duration
  }

  time
}
