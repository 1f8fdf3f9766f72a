// The text that the engineer reads. Numbers have no separators, which differ between countries.
import unicode
import ./changes { Changes }
import ./conflict { Conflict, Reason }
import ./parse { parse }
import ./plan { Chain, Job, Plan, network, spare_name }
import ./runs
import ./solve { Answer }
import ./timetable { Timetable }

pub const fewer_moves_warning = "Fewer moves may be enough. A higher --effort may find them."

pub fn describe(answer: Answer) -> Text uses nothing {
  match answer {
    :table(table) => describe_table(table)
    :changed(table, changes, is_fewest) =>
      describe_table(table) + "\n" + describe_changes(table, changes, is_fewest)
    :conflict(conflict) => describe_conflict(conflict)
    :undecided(hardest) if hardest.jobs.is_empty() =>
      "No table was found, but one may exist.\nA higher --effort searches for longer.\n"
    :undecided(hardest) =>
      "No table was found, but one may exist. These were the hardest to place:\n\n"
        + indent(as_lines(hardest))
        + "\nA higher --effort searches for longer.\n"
    :too_many_readings(chain, readings) =>
      "No table was tried. Chain {chain} has {readings} readings to check before it repeats.\n"
        + "Choose periods that divide each other, or a higher --effort.\n"
  }
}

// What `--pin` prints. Without a table, that's the usual text.
pub fn describe_pinned(answer: Answer) -> Text uses nothing {
  match answer {
    :table(table) => pinned_plan(table)
    :changed(table, changes, is_fewest) =>
      pinned_plan(table, comment: describe_changes(table, changes, is_fewest))
    :conflict(_) | :undecided(_) | :too_many_readings(_, _) => describe(answer)
  }
}

pub type TooManyRuns {}

// What `--runs` prints. Without a table, that's the usual text.
pub fn describe_runs(answer: Answer) -> Text uses nothing {
  match answer {
    :table(table) | :changed(table, _, _) => list_of_runs(table)
    :conflict(_) | :undecided(_) | :too_many_readings(_, _) => describe(answer)
  }
}

fn list_of_runs(table: Timetable) -> Text {
  if runs.are_too_many(table) { fail TooManyRuns {} }

  var text = "cycle\t{table.plan.cycle()}\nplace\tstart\tduration\tname\n"
  for resource in 1..table.plan.resources.size { add_runs(edit text, table, resource) }
  add_runs(edit text, table, network)
  text
}

fn add_runs(edit text: Text, table: Timetable, resource: Size) {
  for row in runs.rows_on(table, resource) {
    name = if row.job is some(job) { table.plan.jobs[job].name } else { spare_name }
    text += "{table.plan.resources[resource]}\t{row.start}\t{row.duration}\t{name}\n"
  }
}

fn describe_table(table: Timetable) -> Text {
  var text = "The cycle is {table.plan.cycle()} us long. All times are in microseconds.\n"
  for resource in 1..table.plan.resources.size { text += "\n" + describe_resource(table, resource) }
  text += "\n" + describe_resource(table, network)
  if not table.plan.chains.is_empty() { text += "\n" + describe_chains(table) }
  text
}

fn describe_resource(table: Timetable, resource: Size) -> Text {
  title = if resource == network {
    "Network"
  } else {
    "Controller {table.plan.resources[resource]}"
  }

  jobs = table.plan.jobs_on(resource).sorted_by(job => table.slots[job].offset)
  if jobs.is_empty() { return "{title}, unused\n" }

  var rows: List<List<Text>> = [["offset", "duration", "period", "name"]]
  for job in jobs {
    slot = table.slots[job]
    rows.push(["{slot.offset}", "{slot.duration}", "{slot.period}", table.plan.jobs[job].name])
  }

  "{title}, {percent_busy(table.plan, resource)}% busy\n"
    + indent(unicode.format_table(rows, [:right, :right, :right]))
}

// This rounds up, so that it never promises more free time than there is.
fn percent_busy(plan: Plan, resource: Size) -> Int {
  cycle = plan.cycle()
  (100 * plan.busy_time(resource, cycle)).ceil_div(cycle)
}

fn describe_chains(table: Timetable) -> Text {
  var rows: List<List<Text>> = [["worst delay", "deadline", "margin", "chain"]]
  for index, chain in table.plan.chains {
    delay = table.delays[index]
    rows.push(["{delay}", "{chain.deadline}", "{chain.deadline - delay}", chain.name])
  }

  "Chains\n" + indent(unicode.format_table(rows, [:right, :right, :right]))
}

fn describe_changes(table: Timetable, changes: Changes, is_fewest: Bool) -> Text {
  var moved = List<Text>(), added = List<Text>(), kept = 0
  for job, fate in changes.fates {
    offset = table.slots[job].offset
    match fate {
      :kept => kept += 1
      :moved(from) =>
        moved.push("  moved {name_and_place(table.plan, job)} from {from} to {offset}\n")
      :added => added.push("  added {name_and_place(table.plan, job)} at {offset}\n")
    }
  }

  removed = changes.removed.map(job => "  removed {name_and_place(changes.running, job)}\n")
  "Changes: {moved.size} moved, {added.size} added, {removed.size} removed, {kept} kept\n"
    + (moved + added + removed).join("")
    + if is_fewest { "" } else { "{fewer_moves_warning}\n" }
}

fn name_and_place(plan: Plan, job: Size) -> Text {
  "{plan.jobs[job].name} on {plan.resources[plan.jobs[job].resource]}"
}

fn describe_conflict(conflict: Conflict) -> Text {
  var text = "No table exists. These don't fit together:\n\n{indent(as_lines(conflict.part))}\n"
  text += describe_reason(conflict.reason, conflict.part)
  if not conflict.is_minimal {
    text += "Some of them may play no part. A higher --effort may shorten the list.\n"
  }

  text + "The rest of the plan may have other conflicts.\n"
}

fn describe_reason(reason: Reason, part: Plan) -> Text {
  match reason {
    :crowded(crowding) => match crowding.shortage {
      :period => "{part.jobs[crowding.jobs[0]].name} takes longer than its period.\n"
      :time(fold, needed) =>
        "With these periods they have to share {fold} us, but they need {needed} us.\n"
      :gaps(_, cycle, runs, room_for) => "The slower ones run {runs} times in {cycle} us, "
        + "but the gaps between the faster ones only hold {room_for} of those runs.\n"
    }
    :deadlines(needed) => {
      var text = ""
      for index, need in needed {
        warning = if need.is_enough { "" } else { ", and maybe more" }
        text += "With no other change, chain {part.chains[index].name} "
          + "would need a deadline of at least {need.deadline} us{warning}.\n"
      }

      if needed.any(need => not need.is_enough) {
        text += "A higher --effort may show how much more.\n"
      }

      text
    }
    :no_offsets => "Every choice of offsets makes two of them overlap.\n"
  }
}

// Writes the plan with every offset fixed, so that what's added to it later moves nothing.
pub fn pinned_plan(table: Timetable, comment: Str = "") -> Text uses nothing {
  claim parse(result) returns pinned and pins(pinned, table)

  var fixed = table.plan
  for index, slot in table.slots { fixed.jobs[index].fixed = slot.offset }
  text = as_lines(fixed, with_unused: true) + comment.lines().map(line => "# {line}\n").join("")

  read_back = parse(text) catch _ { panic("the pinned plan can't be read") }
  if not pins(read_back, table) { panic("the pinned plan reads back as another one") }
  text
}

// Whether `pinned` is the table's plan, without its spare slots and with the table's offsets.
fn pins(pinned: Plan, table: Timetable) -> Bool {
  jobs = table.plan.jobs
  pinned.resources == table.plan.resources
    and pinned.chains == table.plan.chains
    and pinned.jobs.size <= jobs.size
    and jobs[pinned.jobs.size..].all(job => job.kind == :spare)
    and every index, job in pinned.jobs {
      job == Job { ..jobs[index], fixed: table.slots[index].offset }
    }
}

// Writes a plan, or a part of one, in the format that `parse` reads.
fn as_lines(part: Plan, with_unused: Bool = false) -> Text {
  var text = ""
  for resource, name in part.resources {
    if resource != network and (with_unused or not part.jobs_on(resource).is_empty()) {
      text += "controller {name}\n"
    }
  }

  for job in part.jobs {
    resource = part.resources[job.resource]
    text += match job.kind {
      :task => "task {job.name} on {resource}"
      :message => "message {job.name}"
      :spare => "# spare on {resource}"
    }

    fixed = if job.fixed is some(offset) { " at {offset}us" } else { "" }
    text += " every {job.period}us takes {job.duration}us{fixed}\n"
  }

  for chain in part.chains {
    path = chain.steps.map(step => part.jobs[step].name).join(" -> ")
    text += "chain {chain.name} within {chain.deadline}us: {path}\n"
  }

  text
}

fn indent(text: Str) -> Text { text.lines().map(line => "  {line}\n").join("") }
