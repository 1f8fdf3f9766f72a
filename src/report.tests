// These tests read the printed text back, and judge it by the model alone.
import random
import ./budget { Budget }
import ./checks { table_for }
import ./model { with_deadline }
import ./parse { parse }
import ./plan { Job }
import ./samples
import ./timing { Slot }

fn number(word: Str) -> Int { word.to_int() else panic("expected a number") }

type Row { name: Text, resource: Size, slot: Slot }

// Checks a resource's title against its rows, and returns those.
fn read_rows(section: Str, plan: Plan, resource: Size, cycle: Int) -> List<Row> {
  title = if resource == network { "Network" } else { "Controller {plan.resources[resource]}" }
  lines = section.lines()
  if lines == ["{title}, unused"] { return [] }

  expect lines[1].words().list() == ["offset", "duration", "period", "name"]
  rows = lines[2..].map(line => {
    [offset, duration, period, name] = line.words().list() else panic("expected four columns")
    slot = Slot { offset: number(offset), duration: number(duration), period: number(period) }
    Row { name, resource, slot }
  })

  expect rows.map(row => row.slot.offset).is_sorted()

  for spare in rows.filter(row => row.name == "(spare)") {
    others = rows.filter(row => row.name != "(spare)" or row.slot.period < spare.slot.period)
    expect model.fills_gap(spare.slot, others.map(row => row.slot), cycle)
  }

  var busy = 0, percent = 0
  for time in 0..cycle {
    busy += rows.count(row => row.name != "(spare)" and model.is_running(row.slot, time))
  }

  while percent * cycle < 100 * busy { percent += 1 }
  expect lines[0] == "{title}, {percent}% busy"
  rows
}

// The plan's jobs in its own order, and then the spare slots.
fn read_table(text: Str, plan: Plan) -> List<Row> {
  sections = text.split_text("\n\n").list()
  expect sections.size == 1 + plan.resources.size + min(plan.chains.size, 1)

  cycle = model.cycle_of(plan.jobs.map(job => job.slot(0)))
  expect sections[0] == "The cycle is {cycle} us long. All times are in microseconds."

  var rows = List<Row>()
  for position in 1..=plan.resources.size {
    rows.append(read_rows(sections[position], plan, position % plan.resources.size, cycle))
  }

  listed = plan.jobs.flat_map(job => rows.filter(row => row.name == job.name))
  spares = rows.filter(row => row.name == "(spare)")
  expect listed.map(row => (row.name, row.resource))
    == plan.jobs.map(job => (job.name, job.resource))
  expect listed.size + spares.size == rows.size
  listed + spares
}

fn as_job(row: Row) -> Job {
  Job {
    name: row.name,
    kind: :spare,
    resource: row.resource,
    period: row.slot.period,
    duration: row.slot.duration,
  }
}

test "a printed table keeps every rule, and shows the true delays and margins" {
  var rng = random.new(each(40..45)), margins = 0
  for _ in 0..100 {
    plan = samples.tiny_machine(edit rng)
    if not model.has_table(plan) { continue }

    text = describe(solve.solve(plan, 1))
    rows = read_table(text, plan)
    with_spares = Plan { ..plan, jobs: plan.jobs + rows[plan.jobs.size..].map(row => as_job(row)) }
    expect model.is_table(with_spares, rows.map(row => row.slot))

    var expected: List<Text> = ["worst delay deadline margin chain"]
    for chain in plan.chains {
      delay = model.slowest_reading(chain.steps.map(step => rows[step].slot))
      expected.push("{delay} {chain.deadline} {chain.deadline - delay} {chain.name}")
      if delay < chain.deadline { margins += 1 }
    }

    if text.cut_text("\nChains\n").1 is some(section) {
      expect section.lines().map(line => line.words().list().join(" ")) == expected
    } else {
      expect plan.chains.is_empty()
    }
  }

  expect margins > 10
}

test "the spare rows of a real machine fill their gaps, with or without a running plan" {
  var rng = random.new(each(180..184))
  plan = samples.planted_plan(edit rng, controllers: 2, chains: 4)
  running = samples.running_before(edit rng, plan)
  for answer in [solve.solve(plan, 1), solve.solve(plan, 1, running)] {
    expect read_table(describe(answer).cut_text("\nChanges: ").0, plan).size > plan.jobs.size
  }
}

// The plan's lines, in a form that doesn't depend on their positions.
fn lines_of(plan: Plan) -> List<Text> {
  jobs = plan.jobs.map(
    job => "{job.name} {plan.resources[job.resource]} {job.period} {job.duration} {job.fixed else -1}"
  )
  chains = plan.chains.map(
    chain => "{chain.name} {chain.deadline} {chain.steps.map(step => plan.jobs[step].name)}"
  )
  jobs + chains
}

test "a printed conflict is lines of the plan that have no table, with the least deadlines" {
  var rng = random.new(each(45..50)), deadlines = 0
  for _ in 0..300 {
    plan = samples.tiny_machine(edit rng)
    if model.has_table(plan) { continue }

    text = describe(solve.solve(plan, 1))
    [heading, listing, reasons] = text.split_text("\n\n").list() else panic("expected three parts")
    part = parse(listing)
    expect heading == "No table exists. These don't fit together:"
    expect not model.has_table(part)
    expect lines_of(part).all(line => lines_of(plan).has(line))

    lines = reasons.lines()
    expect lines[max(part.chains.size, 1)..] == ["The rest of the plan may have other conflicts."]
    for index, chain in part.chains {
      var least = Int(chain.deadline)
      while not model.has_table(with_deadline(part, index, least)) { least += 1 }
      expect lines[index]
        == "With no other change, chain {chain.name} would need a deadline of at least {least} us."
      deadlines += 1
    }
  }

  expect deadlines > 10
}

// What's printed below the lines of a conflict.
fn reason_in(answer: Answer) -> List<Text> {
  describe(answer).split_text("\n\n").list()[2].lines().map(line => "{line}")
}

test "each chain of a conflict is given its own least deadline" {
  // Only one of the two can follow the sensor at once. The other waits for it.
  plan = parse("""
    controller a
    controller b
    task sense on a every 1ms takes 100us
    task cut on a every 1ms takes 200us
    message heat every 1ms takes 10us
    task warm on a every 1ms takes 50us
    task seal on b every 1ms takes 20us
    chain cutting within 300us: sense -> cut
    chain sealing within 180us: sense -> warm -> heat -> seal
    """)
  expect reason_in(solve.solve(plan, 1)) == [
    "With no other change, chain cutting would need a deadline of at least 350 us.",
    "With no other change, chain sealing would need a deadline of at least 380 us.",
    "The rest of the plan may have other conflicts.",
  ]
}

test "a suggested deadline that may still be too short has a warning" {
  // The last of the six can't end until 610 us. With two periods, it takes a long search to show
  // that.
  var text = "controller a\ntask sense on a every 20ms takes 10us\n"
  for axis in 0..6 {
    text += "task drive{axis} on a every 10ms takes 100us\n"
    text += "chain axis{axis} within 600us: sense -> drive{axis}\n"
  }

  lines = reason_in(solve.solve(parse(text), 1))
  expect lines[0]
    == "With no other change, chain axis0 would need a deadline of at least 601 us, and maybe more."
  expect lines[6..] == [
    "A higher --effort may show how much more.",
    "The rest of the plan may have other conflicts.",
  ]

  expect reason_in(solve.solve(parse(text.replace("20ms", "10ms")), 1))[0]
    == "With no other change, chain axis0 would need a deadline of at least 610 us."
}

test "wherever the effort runs out, a deadline that's suggested with no warning is enough" {
  var rng = random.new(each(55..58)), exact = 0, warned = 0
  for _ in 0..500 {
    plan = samples.tiny_machine(edit rng)
    if model.has_table(plan) { continue }

    var budget = Budget { left: [0, 300, 3000, 30_000, 300_000][rng.below(5)] }
    found = conflict.explain(plan, plan, edit budget)
    if found.reason is not :deadlines(_) { continue }

    lines = reason_in(:conflict(found))
    for index in 0..found.part.chains.size {
      (deadline, ending) = (lines[index].cut_text("at least ").1 else "").cut(' ')
      if ending == "us." {
        expect model.has_table(with_deadline(found.part, index, number(deadline)))
        exact += 1
      } else {
        expect ending == "us, and maybe more."
        warned += 1
      }
    }
  }

  expect exact > 5 and warned > 5
}

test "a shortage of gaps is printed with the runs and the room for them" {
  var text = "message fast every 1ms takes 100us\n"
  for index in 0..4 { text += "message slow{index} every 3ms takes 500us\n" }
  expect reason_in(solve.solve(parse(text), 1)) == [
    "The slower ones run 4 times in 3000 us, "
      + "but the gaps between the faster ones only hold 3 of those runs.",
    "The rest of the plan may have other conflicts.",
  ]
}

const clash = """
  message bystander every 1ms takes 1us
  message first every 1ms takes 100us at 0us
  message second every 1ms takes 100us at 99us
  """

test "a conflict has a warning just when it wasn't narrowed down" {
  plan = parse(clash)
  expect reason_in(solve.solve(plan, 1)) == [
    "Every choice of offsets makes two of them overlap.",
    "The rest of the plan may have other conflicts.",
  ]

  var budget = Budget { left: 0 }
  expect reason_in(:conflict(conflict.explain(plan, plan, edit budget))) == [
    "Every choice of offsets makes two of them overlap.",
    "Some of them may play no part. A higher --effort may shorten the list.",
    "The rest of the plan may have other conflicts.",
  ]
}

test "a search that gave up isn't printed as a conflict" {
  expect describe(:undecided(parse(clash).only([1]))) == """
    No table was found, but one may exist. These were the hardest to place:

      message first every 1000us takes 100us at 0us

    A higher --effort searches for longer.

    """
}

test "a search that gave up with no job proving hard names none" {
  expect describe(:undecided(parse(clash).only([])))
    == "No table was found, but one may exist.\nA higher --effort searches for longer.\n"
}

fn offsets_in(table: Timetable) -> List<Int> { table.slots.map(slot => Int(slot.offset)) }

// Turns each "# spare on RESOURCE every PERIOD takes DURATION at OFFSET" into a job that takes all
// of that time, in one period out of every few. It's up to the search to find where.
fn with_spares_filled(pinned: Str, edit rng: random.Rng) -> Text {
  var text = "{pinned}"
  for index, line in pinned.lines() {
    ["#", "spare", "on", resource, "every", period, "takes", duration, "at", _] =
      line.words().list() else continue
    start = if resource == "network" {
      "message new{index}"
    } else {
      "task new{index} on {resource}"
    }

    slower = number(period.trim_suffix("us")) * [1, 1, 2, 3][rng.below(4)]
    text += "{start} every {slower}us takes {duration}\n"
  }

  text
}

test "a pinned plan is the same plan, and all of its spare slots can be filled at once" {
  var rng = random.new(each(50..55)), added = 0
  for _ in 0..60 {
    plan = samples.tiny_machine(edit rng)
    if not model.has_table(plan) { continue }

    table = table_for(plan)
    rows = read_table(describe(:table(table)), plan)
    offsets = rows[..plan.jobs.size].map(row => Int(row.slot.offset))
    pinned = pinned_plan(table)
    fixed = plan.all_jobs().map(job => Job { ..plan.jobs[job], fixed: offsets[job] })
    expect parse(pinned) == Plan { ..plan, jobs: fixed }

    // The comments list the same room as the table.
    expect pinned.lines().filter(line => line.starts_with("#")).map(line => "{line}").sorted()
      == rows[plan.jobs.size..]
        .map(
          row => "# spare on {plan.resources[row.resource]} "
            + "every {row.slot.period}us takes {row.slot.duration}us at {row.slot.offset}us"
        )
        .sorted()

    fuller = parse(with_spares_filled(pinned, edit rng))
    next = table_for(fuller)
    expect fuller.jobs.size == rows.size
    expect model.is_table(fuller, next.slots[..rows.size])
    expect offsets_in(next)[..plan.jobs.size] == offsets
    added += rows.size - plan.jobs.size
  }

  expect added > 30
}

test "names that look like the plan's own words and signs are pinned as they are" {
  name = each("-", ">", "a-", ">b", "at", "on", "task", "spare", "1us", "Maß", "a\u{feff}")
  plan = parse("""
    controller {name}
    task {name} on {name} every 1s takes 1ms at 7us
    chain {name} within 2s: {name} -> {name}
    """)
  expect parse(pinned_plan(table_for(plan))) == plan
}

test "a plan that differs from its table in any way doesn't count as pinned" {
  table = table_for(parse("""
    controller a
    task sense on a every 1ms takes 10us
    task idle on a every 1ms takes 10us
    chain c within 1ms: sense
    """))
  text = pinned_plan(table)
  (from, to) = each(
    (" at 0us", ""),
    (" at 0us", " at 1us"),
    ("takes 10us", "takes 9us"),
    ("within 1000us", "within 999us"),
    ("task idle", "# task idle"),
    ("chain", "# chain"),
    ("# spare on a", "task spare on a"),
  )
  expect pins(parse(text), table) and not pins(parse(text.replace(from, to)), table)
}

// What has to follow a table with these rows.
fn list_of_changes(running: Plan, plan: Plan, rows: [Row]) -> Text {
  var moved = List<Text>(), added = List<Text>(), removed = List<Text>()
  for job, home in model.homes(plan, running) {
    (name, offset) =
      ("{rows[job].name} on {plan.resources[rows[job].resource]}", rows[job].slot.offset)
    if home is none { added.push("  added {name} at {offset}\n") }
    if home is some(from) and from != offset {
      moved.push("  moved {name} from {from} to {offset}\n")
    }
  }

  for earlier in running.jobs {
    if plan.jobs.any(job => model.is_carried_over(plan, job, running, earlier)) { continue }
    removed.push("  removed {earlier.name} on {running.resources[earlier.resource]}\n")
  }

  kept = running.jobs.size - moved.size - removed.size
  "Changes: {moved.size} moved, {added.size} added, {removed.size} removed, {kept} kept\n"
    + (moved + added + removed).join("")
}

test "a printed list of changes is true of the printed table, and no table moves fewer" {
  var rng = random.new(each(100..105)), with_moves = 0
  for _ in 0..100 {
    plan = samples.tiny_machine(edit rng)
    running = samples.running_before(edit rng, plan)
    text = describe(solve.solve(plan, 1, running))
    fewest = model.fewest_moves(plan, model.homes(plan, running)) else {
      expect text == describe(solve.solve(plan, 1))
      continue
    }

    (table, some(list)) = text.cut_text("\nChanges: ") else panic("expected a list of changes")
    rows = read_table(table, plan)
    with_spares = Plan { ..plan, jobs: plan.jobs + rows[plan.jobs.size..].map(row => as_job(row)) }
    expect model.is_table(with_spares, rows.map(row => row.slot))
    expect "Changes: {list}" == list_of_changes(running, plan, rows)
    expect list.starts_with("{fewest} moved")
    if fewest > 0 { with_moves += 1 }
  }

  expect with_moves > 10
}

test "says so if fewer moves may be enough, also with --pin" {
  running = parse("message m every 10us takes 10us at 0us")
  :changed(table, changes, _) = solve.solve(
    parse("message m every 10us takes 10us at 1us"),
    1,
    running,
  ) else panic("there's a table")
  unsure = Answer.changed(table, changes, is_fewest: false)
  expect describe(unsure).ends_with("""

    Changes: 1 moved, 0 added, 0 removed, 0 kept
      moved m on network from 0 to 1
    Fewer moves may be enough. A higher --effort may find them.

    """)
  expect describe_pinned(unsure) == """
    message m every 10us takes 10us at 1us
    # Changes: 1 moved, 0 added, 0 removed, 0 kept
    #   moved m on network from 0 to 1
    # Fewer moves may be enough. A higher --effort may find them.

    """
}

test "the printed runs are those of the printed table, with or without a running plan" {
  var rng = random.new(each(115..120)), tables = 0
  for _ in 0..100 {
    plan = samples.tiny_machine(edit rng)
    running: Plan? = if rng.below(2) == 0 { samples.running_before(edit rng, plan) } else { none }
    answer = solve.solve(plan, 1, running)
    if not model.has_table(plan) {
      expect describe_runs(answer) == describe(answer)
      continue
    }

    rows = read_table(describe(answer).cut_text("\nChanges: ").0, plan)[..plan.jobs.size]
    cycle = model.cycle_of(rows.map(row => row.slot))
    var expected = "cycle\t{cycle}\nplace\tstart\tduration\tname\n"
    for place in ["a", "b", "network"] {
      jobs =
        rows.filter(row => plan.resources[row.resource] == place).map(row => (row.name, row.slot))
      for (start, duration, name) in model.rows_of_runs(jobs, cycle) {
        expected += "{place}\t{start}\t{duration}\t{name}\n"
      }
    }

    expect describe_runs(answer) == expected
    tables += 1
  }

  expect tables > 20
}
