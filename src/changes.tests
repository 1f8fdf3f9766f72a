import random
import ./model
import ./parse { parse, parse_pinned }
import ./samples

const running = """
  controller Füller
  controller sealer
  task fill on Füller every 1ms takes 100us at 0us
  task heat on sealer every 1ms takes 100us at 200us
  message größe every 1ms takes 50us at 100us
  """

// The plan has to have an `at` for every job.
fn changes_to(text: Str) -> (List<Fate>, List<Size>) {
  plan = parse(text)
  offsets = plan.jobs.filter_map(job => job.fixed)
  found = Changes(parse_pinned(running), plan, timetable.check(plan, offsets))
  (found.fates, found.removed)
}

test "a job is kept at its old offset, whatever its duration, and moved at any other" {
  expect changes_to(running) == ([:kept, :kept, :kept], [])
  expect changes_to(running.replace("takes 100us", "takes 1us")) == ([:kept, :kept, :kept], [])
  expect changes_to(running.replace("at 200us", "at 201us")) == ([:kept, :moved(200), :kept], [])
}

test "another name, place or period makes a job both added and removed" {
  changed = each(
    "task Heat on sealer every 1ms",
    "task heat on Füller every 1ms",
    "message heat every 1ms",
    "task heat on sealer every 2ms",
  )
  expect changes_to(running.replace("task heat on sealer every 1ms", changed))
    == ([:kept, :added, :kept], [1])
}

test "jobs and controllers are matched by how their names look, and not by their order" {
  expect changes_to("""
    controller sealer
    controller Fu\u{308}ller
    message gro\u{308}ße every 1000us takes 50us at 100us
    task fi\u{200b}ll on Füller every 1ms takes 100us at 5us
    """)
    == ([:kept, :moved(0)], [1])
}

test "a job has a home just if the model carries it over" {
  var rng = random.new(each(120..123)), new_senders = 0
  for _ in 0..1000 {
    plan = samples.tiny_machine(edit rng)
    before = samples.running_before(edit rng, plan)
    expect homes(plan, before) == model.homes(plan, before)
    new_senders += plan.jobs.count(job => model.has_new_sender(plan, before, job.name))
  }

  expect new_senders > 10
}

test "senders are matched by how their names look, and not by their order" {
  sent = parse_pinned(running + "\nchain c within 1s: fill -> größe -> heat")
  plan = """
    controller sealer
    controller Fu\u{308}ller
    message größe every 1ms takes 50us
    task fill on Füller every 1ms takes 100us
    task heat on sealer every 1ms takes 100us

    """
  expect homes(parse(plan + "chain c within 1s: fill -> größe -> fill"), sent) == [100, 0, 200]
  expect homes(parse(plan + "chain c within 1s: heat -> größe -> heat"), sent) == [none, 0, 200]
}
