import random
import ./checks { expect_each_job_needed }
import ./model { with_deadline }
import ./parse { parse }
import ./samples

fn explain_all_of(plan: Plan, steps: Int = 100_000_000) -> Conflict {
  var budget = Budget { left: steps }
  explain(plan, plan, edit budget)
}

test "a conflict has no table, but has one without any of its lines" {
  var rng = random.new(each(20..25)), explained = 0
  for _ in 0..300 {
    plan = samples.tiny_plan(edit rng)
    if model.has_table(plan) { continue }

    conflict = explain_all_of(plan)
    part = conflict.part
    expect conflict.is_minimal and not model.has_table(part)
    expect_each_job_needed(part, model.has_table)

    for gone in part.chains {
      expect model.has_table(Plan { ..part, chains: part.chains.filter(chain => chain != gone) })
    }

    if conflict.reason is :deadlines(needed) {
      explained += 1
      for chain, need in needed {
        expect need.is_enough and model.has_table(with_deadline(part, chain, need.deadline))
        expect not model.has_table(with_deadline(part, chain, need.deadline - 1))
      }
    }
  }

  expect explained > 20
}

const tight_gaps = """
  message fast every 10us takes 4us
  message a every 20us takes 5us
  message bystander every 40us takes 1us
  message b every 20us takes 4us
  message c every 20us takes 3us
  """

test "jobs can conflict though there's enough time in all" {
  conflict = explain_all_of(parse(tight_gaps))
  expect conflict.part.jobs.map(job => job.name) == ["fast", "a", "b", "c"]
  expect conflict.is_minimal and conflict.reason is :no_offsets
}

test "a conflict isn't called minimal if the budget ran out" {
  conflict = explain_all_of(parse(tight_gaps), steps: 0)
  expect conflict.part.jobs.size == 5 and not conflict.is_minimal
}
