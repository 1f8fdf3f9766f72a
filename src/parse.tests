import random

const machine = """
  controller a
  controller b
  task sense on a every 1ms takes 100us
  message value every 2ms takes 50us at 300us
  task drive on b every 1s takes 20µs

  """

// The message for a mistake in a line that follows `machine`.
fn mistake_in(line: Str) -> Text {
  _ = parse(machine + line) catch invalid {
    expect invalid.line == 6
    return invalid.message
  }

  "accepted"
}

test "reads each kind of line" {
  expect parse(machine + "chain cut within 5ms: sense -> value->drive  # A comment") == Plan {
    resources: ["network", "a", "b"],
    jobs: [
      Job { name: "sense", kind: :task, resource: 1, period: 1000, duration: 100 },
      Job { name: "value", kind: :message, resource: 0, period: 2000, duration: 50, fixed: 300 },
      Job { name: "drive", kind: :task, resource: 2, period: 1_000_000, duration: 20 },
    ],
    chains: [Chain { name: "cut", deadline: 5000, steps: [0, 1, 2] }],
  }
}

test "reads a file from Windows, with umlauts and a no-break space" {
  plan =
    parse("\u{feff}controller Füller\r\n\r\ntask Maß\u{a0}on Füller every 5\u{3bc}s takes 1us\r\n")
  expect plan.resources[1] == "Füller" and plan.jobs[0].name == "Maß" and plan.jobs[0].period == 5
}

test "a comment that ends with a lone carriage return doesn't hide the next line" {
  expect mistake_in("# The cut\rchain cut within 1us: sense")
    == "the line has a line break in it: save the plan with LF or CR LF line endings"
}

// Everything that Unicode counts as the end of a line, and some mixtures.
const line_endings: List<Text> = [
  "\n",
  "\r\n",
  "\r\r\n",
  "\n\r",
  "\r",
  "\u{b}",
  "\u{c}",
  "\u{85}",
  "\u{2028}",
  "\u{2029}",
]

test "however its lines end, a plan is read whole or refused" {
  lines = (machine + "chain cut within 5ms: sense -> value -> drive").lines()
  odd_line = each(0..6)
  comment = each("", "#", " # A comment ", "\n# A comment")
  ending = each(line_endings)

  var text = ""
  for index, line in lines {
    text += if index == odd_line { "{line}{comment}{ending}" } else { "{line}\n" }
  }

  plan = parse(text) catch _ {
    expect not ending.has('\n')
    return
  }

  expect plan == parse(lines.join("\n"))
}

test "a time is a whole number with a unit" {
  time = each("1.5ms", "1,5ms", "1.000us", "100", "ms", "-1us", "+1us", "1e3us", "5min")
  expect mistake_in("message m every {time} takes 1us")
    == "{time} isn't a time: write a whole number and a unit, as in 250us or 2ms"
}

test "times have to be in range" {
  expect mistake_in("message m every 0ms takes 1us") == "the period can't be zero"
  expect mistake_in("message m every 1ms takes 0us") == "the duration can't be zero"
  expect mistake_in("chain c within 0us: sense") == "the deadline can't be zero"
  expect mistake_in("message m every 1ms takes 1us at 1ms")
    == "the offset has to be less than the period"
  expect mistake_in("message m every 1ms takes 1us at 0us") == "accepted"
  expect mistake_in("message m every 1000000000s takes 1us") == "accepted"
  expect mistake_in("message m every 1000000001s takes 1us") == "1000000001s is over 31 years"
  expect mistake_in("message m every 99999999999999999999us takes 1us").ends_with("over 31 years")
  expect mistake_in("message m every 1000000007us takes 1us")
    == "with this period, the cycle would take over 31 years to repeat"
}

test "a chain whose delay could overflow is refused" {
  expect parse("""
    controller a
    task t on a every 1000000000s takes 1us
    chain c within 1s: t -> t -> t -> t
    """) fails Invalid { line: 3, message: "the chain's delay is too long to count" }
}

test "names are listed once, before they're used" {
  expect mistake_in("controller a") == "the name a is already taken"
  expect mistake_in("controller network") == "the name network is already taken"
  expect mistake_in("message sense every 1ms takes 1us") == "the name sense is already taken"
  expect mistake_in("task t on A every 1ms takes 1us")
    == "no controller named A is listed above this line"
  expect mistake_in("task t on network every 1ms takes 1us").starts_with("no controller named")
  expect mistake_in("chain c within 1ms: sense -> x")
    == "no task or message named x is listed above this line"
  expect parse(machine + "chain c within 1ms: sense\n".repeat(2)) fails Invalid { line: 7, .. }
}

test "a controller can't be listed twice by typing its umlaut in two ways" {
  expect parse("controller F\u{fc}ller\ncontroller Fu\u{308}ller") fails Invalid {
    line: 2,
    message: "the name Fu\u{308}ller is already taken",
  }
}

// The same word: with its umlaut as one character and as two, and with a soft hyphen, a zero-width
// space or a byte order mark, as text that's been pasted may have.
const spellings: List<Text> = [
  "F\u{fc}ller",
  "Fu\u{308}ller",
  "F\u{fc}l\u{ad}ler",
  "Fu\u{200b}\u{308}ller",
  "\u{feff}F\u{fc}ller",
]

fn line_that_lists(kind: Str, name: Str) -> Text {
  match kind {
    "controller" => "controller {name}\n"
    "task" => "task {name} on a every 1ms takes 1us\n"
    "message" => "message {name} every 1ms takes 1us\n"
    else => "chain {name} within 1ms: sense\n"
  }
}

test "names that look the same can't both be listed" {
  kind = each("controller", "task", "message", "chain")
  (first, second) = (each(spellings), each(spellings))
  expect parse(
    machine + line_that_lists(kind, first) + line_that_lists(kind, second)
  ) fails Invalid { line: 7, message: "the name {second} is already taken" }
}

test "a name can be used in any spelling, and keeps the one that it was listed in" {
  (listed, used) = (each(spellings), each(spellings))
  plan = parse("""
    controller {listed}
    task {listed} on {used} every 1ms takes 1us
    chain c within 1ms: {used}
    """)
  expect plan.resources[1] == listed and plan.jobs[0].name == listed
  expect plan.jobs[0].resource == 1 and plan.chains[0].steps == [0]
}

test "names that look different are different" {
  kind = each("controller", "task", "message", "chain")
  names = ["Füller", "füller", "Fuller", "Fueller", "Maß", "Mass", "m2", "m²"]
  _ = parse(machine + names.map(name => line_that_lists(kind, name)).join(""))
}

test "an invisible character doesn't get round the names that are refused" {
  (kind, name) = each(("controller", "network"), ("message", "(spare)"), ("task", ""))
  expect mistake_in(line_that_lists(kind, "{name}\u{200b}")) != "accepted"
}

test "a job can't pass for free room in the table" {
  start = each("task (spare) on a", "message (spare)")
  expect mistake_in("{start} every 1ms takes 1us") == "the name (spare) is kept for free room"
}

test "a chain's punctuation isn't a name" {
  name = each(":", "->")
  line = each(
    "controller {name}",
    "task {name} on a every 1ms takes 1us",
    "message {name} every 1ms takes 1us",
    "chain {name} within 1ms: sense",
  )
  expect mistake_in(line) == "{name} can't be a name"
}

test "a chain has to follow the machine's wiring" {
  expect mistake_in("chain c within 1ms: sense -> drive")
    == "sense and drive are on different controllers, so a message has to come between them"
  expect mistake_in("chain c within 1ms: sense -> value")
    == "a chain has to begin and end with a task"
  expect mistake_in("chain c within 1ms: value -> drive")
    == "a chain has to begin and end with a task"
  expect mistake_in("chain c within 1ms: sense -> value -> value -> drive")
    .starts_with("a task has to come")
  expect mistake_in("chain c within 1ms: sense -> value -> drive -> value -> sense")
    == "a and b both send value: each needs a message of its own"
  expect mistake_in("chain c within 1ms: sense -> value -> sense -> value -> drive") == "accepted"
}

test "a plan is refused at the first chain that gives a message a second sender" {
  controllers = ["a", "b", "c"]
  var rng = random.new(each(0..3)), refused = 0, shared = 0
  for _ in 0..300 {
    var text = "message m0 every 1ms takes 1us\nmessage m1 every 1ms takes 1us\n"
    for name in controllers {
      text += "controller {name}\n"
      for task in 0..2 { text += "task {name}{task} on {name} every 1ms takes 1us\n" }
    }

    var sent = List<(Int, Text)>(), first_mistake: Invalid? = none
    for chain in 0..rng.between(1, 3) {
      line = text.lines().size + 1
      var controller = rng.below(3)
      text += "chain chain{chain} within 1s: {controllers[controller]}{rng.below(2)}"
      for _ in 0..rng.below(4) {
        if rng.below(3) > 0 {
          (message, sender) = (rng.below(2), controllers[controller])
          if first_mistake is none
              and sent.first_where(each => each.0 == message and each.1 != sender) is some(other) {
            first_mistake = Invalid {
              line,
              message: "{other.1} and {sender} both send m{message}: each needs a message of its own",
            }
          }

          sent.push((message, sender))
          text += " -> m{message}"
          controller = rng.below(3)
        }

        text += " -> {controllers[controller]}{rng.below(2)}"
      }

      text += "\n"
    }

    _ = parse(text) catch invalid {
      expect first_mistake == invalid
      refused += 1
      continue
    }

    expect first_mistake is none
    if sent.size > 2 { shared += 1 }
  }

  expect refused > 50 and shared > 5
}

test "a malformed line is answered with its form" {
  line = each(
    "controller",
    "task t every 1ms takes 1us",
    "task t on a every 1 ms takes 1us",
    "message m every 1ms takes 1us at",
    "chain c within 1ms:",
    "chain c within 1ms: sense ->",
    "chain c within 1ms: sense value drive",
  )
  expect mistake_in(line).starts_with("expected: {line.cut(' ').0} NAME")
  expect mistake_in("tsak").starts_with("a line has to begin with")
  expect mistake_in("controller \u{1b}[2J") == "the line has a control character"
}

test "a pinned plan needs an offset for every job, but they needn't make a table" {
  text = """
    controller a
    task long on a every 1ms takes 2ms at 0us
    task short on a every 1ms takes 1us at 0us
    chain late within 1us: long -> short

    """
  expect parse_pinned(text) == parse(text)
  expect parse_pinned(text + "message m every 1ms takes 1us\nnonsense") fails Invalid {
    line: 5,
    message: "m needs an at, as in the plan that --pin prints",
  }
}
