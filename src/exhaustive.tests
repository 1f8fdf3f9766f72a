import random
import ./checks { Tally }
import ./parse { parse }
import ./samples

fn search_in_order(plan: Plan, steps: Int) -> Verdict {
  var budget = Budget { left: steps }
  search(plan, plan.all_jobs(), edit budget)
}

test "agrees with trying every table, in any order" {
  var rng = random.new(each(0..10)), tally = Tally {}
  for _ in 0..500 {
    plan = samples.tiny_plan(edit rng)
    var order = plan.all_jobs()
    var budget = Budget { left: 1_000_000 }
    rng.shuffle(edit order)
    tally.compare_with_model(plan, search(plan, order, edit budget))
  }

  expect tally.tables > 150 and tally.conflicts > 150 and tally.unknown == 0
}

test "uses the end of the cycle when nothing else is free" {
  plan = parse("""
    message first every 100us takes 40us at 30us
    message second every 100us takes 60us
    """)
  expect search_in_order(plan, 1000) == :fits([30, 70])
}

test "says that it doesn't know when its budget runs out" {
  var text = ""
  for index in 0..20 { text += "message m{index} every 100us takes 6us\n" }
  expect search_in_order(parse(text), 100_000) == :unknown([])
}
