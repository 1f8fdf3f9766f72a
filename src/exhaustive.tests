import random
import ./model
import ./parse { parse }
import ./samples

fn search_in_order(plan: Plan, steps: Int) -> Verdict {
  var budget = Budget { left: steps }
  search(plan, plan.all_jobs(), edit budget)
}

test "agrees with trying every table, in any order" {
  var rng = random.new(each(0..10)), tables = 0, conflicts = 0
  for _ in 0..500 {
    plan = samples.tiny_plan(edit rng)
    var order = plan.all_jobs()
    var budget = Budget { left: 1_000_000 }
    rng.shuffle(edit order)
    match search(plan, order, edit budget) {
      :fits(offsets) => {
        expect model.is_table(
          plan,
          List.filled_by(offsets.size, job => plan.jobs[job].slot(offsets[job])),
        )
        tables += 1
      }
      :impossible(part) => {
        expect not model.has_table(plan) and not model.has_table(part)
        conflicts += 1
      }
      :unknown(_) => expect false
    }
  }

  expect tables > 150 and conflicts > 150
}

test "uses the end of the cycle when nothing else is free" {
  plan = parse("""
    message first every 100us takes 40us at 30us
    message second every 100us takes 60us
    """)
  expect search_in_order(plan, 1000) == :fits([30, 70])
}

test "says that it doesn't know when its budget runs out" {
  var text = ""
  for index in 0..20 { text += "message m{index} every 100us takes 6us\n" }
  expect search_in_order(parse(text), 100_000) == :unknown([])
}
