import sim
import tasks
import ./parse { parse }

// Both start at 0. With over 60us, `second` fits nowhere.
fn overlap_at_start(duration: Int) -> Cases {
  var cases = Cases(parse("""
    message first every 100us takes 40us at 0us
    message second every 100us takes {duration}us
    """))
  cases.split_overlap(1, 0, 0)
  cases
}

fn is_refused(cases: Cases, dead_end: [Bound]) -> Bool {
  _ = tasks.isolated(() => {
    var trial = cases, budget = Budget { left: 0 }
    trial.rule_out(dead_end, edit budget) is none
  }) catch _ {
    return true
  }

  false
}

test "a conflict is only reported once every option is a dead end" {
  var cases = overlap_at_start(61), budget = Budget { left: 0 }
  cases.split_overlap(1, 0, 40)

  // `second` can't wait for the next run of `first`, and can't both follow and end before this one.
  expect cases.rule_out(cases.assumed(1), edit budget) is none
  expect cases.rule_out([cases.assumed(1)[1], cases.assumed(0)[0]], edit budget) is none

  // Nor can `first` move.
  expect cases.depth() == 1
  expect cases.rule_out(cases.assumed(0)[1..], edit budget) is some(part) and part.jobs.size == 2
}

test "a case that has a table isn't taken for a dead end" {
  sim.allow_panics(2)
  cases = overlap_at_start(60)
  expect cases.assumed(0) == [Bound { job: 1, past: 0, gap: 40, choice: 0 }]
  expect is_refused(cases, cases.assumed(0))
  expect is_refused(cases, [Bound { job: 1, past: 0, gap: 100, choice: 0 }])
}
