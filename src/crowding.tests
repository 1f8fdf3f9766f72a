import random
import ./model
import ./samples { messages }

test "a job can't be longer than its period" {
  expect find(messages([(10, 10)])) is none
  expect find(messages([(10, 11)])) == Crowding { jobs: [0], shortage: :period }
}

test "two light jobs can clash because of their periods" {
  expect find(messages([(2000, 500), (5000, 500)])) is none
  expect find(messages([(2000, 500), (5000, 501)]))
    == Crowding { jobs: [0, 1], shortage: :time(1000, 1001) }
}

test "a slow job has to fit between the fast ones" {
  expect find(messages([(1000, 300), (1000, 300), (50_000, 400), (50_000, 9)])) is none
  expect find(messages([(1000, 300), (1000, 300), (50_000, 401), (50_000, 9)]))
    == Crowding { jobs: [0, 1, 2], shortage: :time(1000, 1001) }
}

test "a resource can be full, but no more" {
  expect find(messages([(4, 2), (8, 2), (8, 1), (8, 1)])) is none
  expect find(messages([(4, 2), (8, 2), (8, 2), (8, 1)]))
    == Crowding { jobs: [0, 1, 2, 3], shortage: :time(8, 9) }
}

test "long runs need a gap each" {
  expect find(messages([(10, 1), (30, 5), (30, 5), (30, 5), (30, 4)])) is none
  expect find(messages([(10, 1), (30, 5), (30, 5), (30, 5), (30, 5), (30, 1)]))
    == Crowding { jobs: [0, 1, 2, 3, 4], shortage: :gaps(10, 30, 4, 3) }
}

test "jobs that are short of gaps never have a table" {
  var rng = random.new(4), shortages = 0
  for _ in 0..500 {
    periods = [12, 12, 12, 18, 24]
    slower = List.filled_by(rng.between(3, 4), _ => (periods[rng.below(5)], rng.between(2, 3)))
    plan = messages([(6, 1)] + slower)
    crowding = find(plan) else continue
    expect not model.has_table(plan.only(crowding.jobs))
    if crowding.shortage is :gaps(_, _, _, _) { shortages += 1 }
  }

  expect shortages > 10
}

test "a crowded group never has a table" {
  var rng = random.new(3), groups = 0
  for _ in 0..3000 {
    plan = messages(
      List.filled_by(
        rng.between(3, 5),
        _ => ([4, 6, 8, 12, 18][rng.below(5)], [1, 1, 1, 2, 3][rng.below(5)]),
      )
    )
    crowding = find(plan) else continue
    expect not model.has_table(plan.only(crowding.jobs))
    if crowding.jobs.size > 2 { groups += 1 }
  }

  expect groups > 100
}
