// Reads a plan from its text. README.md describes the format.
import unicode
import ./plan { Chain, Job, Kind, Plan, network, spare_name }
import ./timing { Length, Offset, max_time }

pub data Invalid { line: Int, message: Text }

type Mistake { message: Text }

type Parser {
  plan: Plan = Plan {},
  resources: Names = Names { positions: Map.of_pairs([("network", network)]) },
  jobs: Names = Names {},
  chains: Names = Names {},
  senders: Map<Size, Size> = Map(),  // The controller of each message that's in a chain.
  cycle: Length = 1,
  needs_offsets: Bool,
}
  claim every chain in @plan.chains { is_sent_as_in(@senders, @plan.jobs, chain.steps) }

spec fn is_sent_as_in(senders: Map<Size, Size>, jobs: [Job], steps: [Size]) -> Bool {
  (every step in steps { step < jobs.size }) and every position in 1..steps.size {
    if jobs[steps[position]].kind == :message {
      senders.get(steps[position]) == jobs[steps[position - 1]].resource
    }
  }
}

// Where each name is in one of the plan's lists. Names that look the same are the same.
type Names { positions: Map<Text, Size> = Map() }

fn Names.find(self, name: Str) -> Size? { @positions.get(as_seen(name)) }

// Gives the name the next position.
fn Names.add(edit self, name: Str) {
  // A chain's punctuation is split off as words of its own, so a longer name never holds any.
  seen = as_seen(name)
  if seen == ":" or seen == "->" { fail Mistake { message: "{name} can't be a name" } }
  if seen.is_empty() { fail Mistake { message: "a name can't be invisible" } }
  if @positions.has(seen) { fail Mistake { message: "the name {name} is already taken" } }

  @positions[seen] = @positions.size
}

// Leaves out invisible characters, and joins each accent to its letter.
pub fn as_seen(name: Str) -> Text {
  var visible = ""
  for c in name.chars {
    if not unicode.is_default_ignorable(c) { visible.push_char(c) }
  }

  unicode.nfc(visible)
}

pub fn parse(text: Str) -> Plan uses nothing {
  claim if succeeds { result.has_one_sender_each() }

  read_lines(text, needs_offsets: false)
}

// Reads a plan in which every task and message has an `at`.
pub fn parse_pinned(text: Str) -> Plan uses nothing { read_lines(text, needs_offsets: true) }

fn read_lines(text: Str, needs_offsets: Bool) -> Plan {
  claim if succeeds { result.has_one_sender_each() }

  var parser = Parser { needs_offsets }
  for index, line in text.lines() {
    parser.add_line(line) catch mistake {
      fail Invalid { line: index + 1, message: mistake.message }
    }
  }

  parser.plan
}

fn Parser.add_line(edit self, line: Str) {
  if unicode.trim(line).char_list().any(c => is_line_break(c)) {
    fail Mistake {
      message: "the line has a line break in it: save the plan with LF or CR LF line endings",
    }
  }

  spaced = line.cut('#').0.replace("->", " -> ").replace(":", " : ")
  words = unicode.words(spaced)
  if words.any(word => word.char_list().any(c => c.is_unsafe_to_print())) {
    fail Mistake { message: "the line has a control character" }
  }

  match words {
    [] => {}
    ["controller", name] => @add_controller(name)
    ["task", name, "on", controller, "every", period, "takes", duration, ..] =>
      @add_job(:task, name, @controller_named(controller), period, duration, words[8..])
    ["message", name, "every", period, "takes", duration, ..] =>
      @add_job(:message, name, network, period, duration, words[6..])
    ["chain", name, "within", deadline, ":", ..] => @add_chain(name, deadline, words[5..])
    else => fail Mistake { message: expected_form(words[0]) }
  }
}

// Editors disagree on which of these end a line, so there's no telling where a comment would stop.
fn is_line_break(c: Char) -> Bool {
  c is '\r' | '\u{b}' | '\u{c}' | '\u{85}' | '\u{2028}' | '\u{2029}'
}

table expected_form(keyword: Str) -> Str {
  "controller" => "expected: controller NAME"
  "task"       => "expected: task NAME on CONTROLLER every TIME takes TIME [at TIME]"
  "message"    => "expected: message NAME every TIME takes TIME [at TIME]"
  "chain"      => "expected: chain NAME within TIME: SENSOR -> ... -> MOTOR"
  else         => "a line has to begin with controller, task, message or chain"
}

fn Parser.add_controller(edit self, name: Str) {
  @resources.add(name)
  @plan.resources.push(name)
}

fn Parser.controller_named(self, name: Str) -> Size {
  if @resources.find(name) is some(found) and found != network { return found }

  fail Mistake { message: "no controller named {name} is listed above this line" }
}

fn Parser.add_job(
  edit self,
  kind: Kind,
  name: Str,
  resource: Size,
  period: Str,
  duration: Str,
  rest: [Str],
) {
  if as_seen(name) == spare_name {
    fail Mistake { message: "the name {name} is kept for free room" }
  }

  @jobs.add(name)

  var job = Job {
    name,
    kind,
    resource,
    period: parse_length("period", period),
    duration: parse_length("duration", duration),
  }

  match rest {
    [] if @needs_offsets => fail Mistake {
      message: "{name} needs an at, as in the plan that --pin prints",
    }
    [] => {}
    ["at", offset] => job.fixed = parse_offset(offset, job.period)
    else => fail Mistake { message: expected_form(kind.name) }
  }

  @cycle = timing.common_cycle(@cycle, job.period)
    else fail Mistake { message: "with this period, the cycle would take over 31 years to repeat" }
  @plan.jobs.push(job)
}

fn Parser.add_chain(edit self, name: Str, deadline: Str, path: [Str]) {
  @chains.add(name)
  if path.size % 2 == 0 { fail Mistake { message: expected_form("chain") } }

  var steps = List<Size>()
  for position, word in path {
    if (word == "->") != (position % 2 == 1) { fail Mistake { message: expected_form("chain") } }
    if word == "->" { continue }

    step = @jobs.find(word)
      else fail Mistake { message: "no task or message named {word} is listed above this line" }
    steps.push(step)
  }

  check_route(steps.map(step => @plan.jobs[step]))
  chain = Chain { name, deadline: parse_length("deadline", deadline), steps }
  add_senders(edit @senders, @plan, steps)
  @plan.chains.push(chain)
}

fn add_senders(edit senders: Map<Size, Size>, plan: Plan, steps: [Size]) {
  require steps.all(step => step < plan.jobs.size)
  claim every message, sender in old senders { senders.get(message) == sender }
  claim if succeeds { is_sent_as_in(senders, plan.jobs, steps) }

  for position in 1..steps.size {
    (task, message) = (plan.jobs[steps[position - 1]], plan.jobs[steps[position]])
    if message.kind != :message { continue }

    sender = senders.get_or_insert(steps[position], task.resource)
    if sender != task.resource {
      (first, second) = (plan.resources[sender], plan.resources[task.resource])
      fail Mistake {
        message: "{first} and {second} both send {message.name}: each needs a message of its own",
      }
    }
  }
}

// A chain that left out a message would pass with a delay that the machine can't reach.
fn check_route(steps: [Job]) {
  if steps[0].kind == :message or steps[steps.size - 1].kind == :message {
    fail Mistake { message: "a chain has to begin and end with a task" }
  }

  for position in 1..steps.size {
    (from, to) = (steps[position - 1], steps[position])
    if from.kind == :message and to.kind == :message {
      fail Mistake { message: "a task has to come between the messages {from.name} and {to.name}" }
    }

    if from.kind == :task and to.kind == :task and from.resource != to.resource {
      fail Mistake {
        message: "{from.name} and {to.name} are on different controllers, so a message has to come between them",
      }
    }
  }

  var longest_delay = 0
  for step in steps {
    longest_delay += step.period + step.duration
    if longest_delay > 4 * max_time {
      fail Mistake { message: "the chain's delay is too long to count" }
    }
  }
}

fn parse_offset(word: Str, period: Length) -> Offset {
  offset = parse_time(word)
  if offset >= period {
    fail Mistake { message: "the offset has to be less than the period" }
  }

  offset
}

fn parse_length(what: Str, word: Str) -> Length {
  Length.of(parse_time(word)) else fail Mistake { message: "the {what} can't be zero" }
}

// Keyboards give the micro sign, and some editors the Greek letter that looks the same.
const units: List<(Text, Int)> = [
  ("us", 1),
  ("\u{b5}s", 1),
  ("\u{3bc}s", 1),
  ("ms", 1000),
  ("s", 1_000_000),
]

// Points and commas are refused, since "1.500" is fifteen hundred to a German reader.
fn parse_time(word: Str) -> Int {
  for (unit, micros) in units {
    digits = word.strip_suffix(unit) else continue
    if digits.is_empty() or not digits.bytes.all(byte => byte.is_digit()) { break }

    if digits.parse_digits(10) is some(count) and count <= max_time / micros {
      return count * micros
    }

    fail Mistake { message: "{word} is over 31 years" }
  }

  fail Mistake {
    message: "{word} isn't a time: write a whole number and a unit, as in 250us or 2ms",
  }
}
