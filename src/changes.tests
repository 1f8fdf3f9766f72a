import ./parse { parse, parse_pinned }

const running = """
  controller Füller
  controller sealer
  task fill on Füller every 1ms takes 100us at 0us
  task heat on sealer every 1ms takes 100us at 200us
  message größe every 1ms takes 50us at 100us
  """

// The plan has to have an `at` for every job.
fn changes_to(text: Str) -> (List<Fate>, List<Size>) {
  plan = parse(text)
  offsets = plan.jobs.filter_map(job => job.fixed)
  found = Changes(parse_pinned(running), plan, timetable.check(plan, offsets))
  (found.fates, found.removed)
}

test "a job is kept at its old offset, whatever its duration, and moved at any other" {
  expect changes_to(running) == ([:kept, :kept, :kept], [])
  expect changes_to(running.replace("takes 100us", "takes 1us")) == ([:kept, :kept, :kept], [])
  expect changes_to(running.replace("at 200us", "at 201us")) == ([:kept, :moved(200), :kept], [])
}

test "another name, place or period makes a job both added and removed" {
  changed = each(
    "task Heat on sealer every 1ms",
    "task heat on Füller every 1ms",
    "message heat every 1ms",
    "task heat on sealer every 2ms",
  )
  expect changes_to(running.replace("task heat on sealer every 1ms", changed))
    == ([:kept, :added, :kept], [1])
}

test "jobs and controllers are matched by how their names look, and not by their order" {
  expect changes_to("""
    controller sealer
    controller Fu\u{308}ller
    message gro\u{308}ße every 1000us takes 50us at 100us
    task fi\u{200b}ll on Füller every 1ms takes 100us at 5us
    """)
    == ([:kept, :moved(0)], [1])
}
