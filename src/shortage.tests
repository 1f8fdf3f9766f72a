import ./samples { messages }

test "a job that just fills its period isn't short of time" {
  expect Shortage.period.is_true_of(messages([(10, 11)]))
  expect not Shortage.period.is_true_of(messages([(10, 10)]))
}

test "a shortage of time has to have the right numbers" {
  plan = messages([(2000, 500), (5000, 501)])
  expect Shortage.time(1000, 1001).is_true_of(plan)
  expect not Shortage.time(1000, 1002).is_true_of(plan)
  expect not Shortage.time(1000, 1000).is_true_of(messages([(2000, 500), (5000, 500)]))
}

test "jobs that can take turns, or are on different resources, needn't share a fold" {
  expect not Shortage.time(1000, 1200).is_true_of(messages([(2000, 600), (2000, 600)]))

  var plan = messages([(1000, 600), (1000, 600)])
  expect Shortage.time(1000, 1200).is_true_of(plan)
  plan.jobs[1].resource = 1
  expect not Shortage.time(1000, 1200).is_true_of(plan)
}

test "a shortage of gaps has to have the right numbers" {
  plan = messages([(10, 1), (30, 5), (30, 5), (30, 5), (30, 5)])
  expect Shortage.gaps(10, 30, 4, 3).is_true_of(plan)
  expect not Shortage.gaps(10, 30, 5, 3).is_true_of(plan)
  expect not Shortage.gaps(10, 30, 4, 2).is_true_of(plan)
}

test "runs aren't short of gaps if one is shorter, or if no job fences the gaps off" {
  expect not Shortage.gaps(10, 30, 4, 3)
    .is_true_of(messages([(10, 1), (30, 5), (30, 5), (30, 5), (30, 4)]))
  expect not Shortage.gaps(10, 30, 4, 3).is_true_of(messages([(30, 6), (30, 6), (30, 6), (30, 6)]))
}
