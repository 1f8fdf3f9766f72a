#!/usr/bin/env python3
"""Runs the built program on a large machine, and checks what it prints a microsecond at a time."""
import os
import random
import re
import subprocess
import tempfile

CYCLE = 100_000
PERIODS = [1000, 2000, 5000, 10_000, 20_000, 50_000, 100_000]
CONTROLLERS = [f"plc{n}" for n in range(20)]
UNSURE = "Fewer moves may be enough. A higher --effort may find them.\n"


def make_machine():
    rng = random.Random(1)
    jobs, chains = {}, {}

    def add(resource, period):
        name = f"job{len(jobs)}"
        duration = rng.randint(5, 15) if resource == "Network" else rng.randint(20, 100)
        jobs[name] = (resource, period, duration)
        return name

    for n in range(150):
        sensor, calculator, motor = rng.sample(CONTROLLERS, 3)
        fast, slow = sorted(rng.choices(PERIODS, k=2))
        steps = [add(sensor, fast), add("Network", slow), add(calculator, slow),
                 add("Network", slow), add(motor, fast)]
        chains[f"chain{n}"] = (slow + 500, steps)
    for _ in range(1250):
        add(rng.choice(CONTROLLERS + ["Network"]), rng.choice(PERIODS[2:]))
    return jobs, chains


def job_line(name, resource, period, duration):
    start = f"message {name}" if resource == "Network" else f"task {name} on {resource}"
    return f"{start} every {period}us takes {duration}us"


def plan_of(jobs, chains):
    others = {resource for resource, _, _ in jobs.values()} - {"Network", *CONTROLLERS}
    lines = [f"controller {name}" for name in CONTROLLERS + sorted(others)]
    for name, (resource, period, duration) in jobs.items():
        lines.append(job_line(name, resource, period, duration))
    for name, (deadline, steps) in chains.items():
        lines.append(f"chain {name} within {deadline}us: {' -> '.join(steps)}")
    return "\n".join(lines)


def run(plan, *options, exit_code=0):
    done = subprocess.run([os.environ["PROGRAM"], "-", *options], input=plan, text=True,
                          stdout=subprocess.PIPE)
    assert done.returncode == exit_code, done.stdout
    return done.stdout


def check_resource(section, jobs, offsets):
    title, _, *rows = section.splitlines()
    resource = title.split(",")[0].split()[-1]
    busy = set()
    for row in rows:
        offset, duration, period = map(int, row.split()[:3])
        name = row.split()[3]
        if name != "(spare)":
            assert jobs[name] == (resource, period, duration) and name not in offsets, row
            offsets[name] = offset
        for start in range(offset, offset + CYCLE, period):
            times = {time % CYCLE for time in range(start, start + duration)}
            assert busy.isdisjoint(times), f"overlap on {resource}: {row}"
            busy |= times
    check_spares(rows)


def check_spares(rows):
    """A microsecond more, at either end, meets a task, a message or a faster spare row."""
    slots = [(*map(int, row.split()[:3]), row.split()[3] == "(spare)") for row in rows]
    for offset, duration, period, _ in filter(lambda slot: slot[3], slots):
        others = [slot for slot in slots if not slot[3] or slot[2] < period]
        for edge in [offset - 1, offset + duration]:
            assert any((time - start) % every < takes for time in range(edge, edge + CYCLE, period)
                       for start, takes, every, _ in others), f"the spare at {offset} is short"


def slowest_reading(steps, jobs, offsets):
    slowest = 0
    for read_at in range(offsets[steps[0]], CYCLE, jobs[steps[0]][1]):
        time = read_at
        for step in steps:
            _, period, duration = jobs[step]
            start = offsets[step]
            while start < time:
                start += period
            time = start + duration
        slowest = max(slowest, time - read_at)
    return slowest


def check_table(output, jobs, chains):
    """Returns each job's offset."""
    heading, *resources, delays = output.split("\n\n")
    assert heading.startswith(f"The cycle is {CYCLE} us long")
    offsets = {}
    for section in resources:
        check_resource(section, jobs, offsets)
    assert offsets.keys() == jobs.keys()

    rows = [row.split() for row in delays.splitlines()[2:]]
    assert [row[3] for row in rows] == list(chains)
    for *numbers, name in rows:
        deadline, steps = chains[name]
        delay = slowest_reading(steps, jobs, offsets)
        assert delay <= deadline, name
        assert list(map(int, numbers)) == [delay, deadline, deadline - delay], name
    return offsets


def jobs_for_spares(pinned):
    """A job for each spare slot, which takes all of it."""
    spares = re.findall(r"^# spare on (\S+) every (\d+)us takes (\d+)us", pinned, re.MULTILINE)
    return {f"new{n}": (resource.replace("network", "Network"), int(period), int(duration))
            for n, (resource, period, duration) in enumerate(spares)}


def run_change(plan, running):
    with tempfile.NamedTemporaryFile("w", dir=".") as file:
        file.write(running)
        file.flush()
        return run(plan, "--keep", file.name)


def check_change(output, jobs, chains, before):
    """Nothing is removed. Returns the number of moves, and whether that's said to be the fewest."""
    table, changes = output.rsplit("\n\n", 1)
    offsets = check_table(table, jobs, chains)
    places = {name: f"{name} on {job[0].replace('Network', 'network')}"
              for name, job in jobs.items()}
    moved = [f"  moved {places[name]} from {before[name]} to {offsets[name]}"
             for name in jobs if name in before and before[name] != offsets[name]]
    added = [f"  added {places[name]} at {offsets[name]}" for name in jobs if name not in before]
    counts = f"{len(moved)} moved, {len(added)} added, 0 removed, {len(before) - len(moved)} kept"
    listed = "\n".join([f"Changes: {counts}", *moved, *added, ""])
    assert changes in (listed, listed + UNSURE), changes
    return len(moved), changes == listed


def make_axes(short_by):
    """32 drives whose messages just fit in the order of their numbers, unless they're short."""
    rng = random.Random(2)
    jobs, chains, sent = {"encoder": ("motion", 10_000, 100)}, {}, 100
    for n in range(32):
        message, task = rng.randint(5, 15), rng.randint(20, 2000)
        jobs[f"set{n}"] = ("Network", 10_000, message)
        jobs[f"axis{n}"] = (f"drive{n}", 10_000, task)
        sent += message
        deadline = sent + task - (short_by if n == 31 else 0)
        chains[f"follow{n}"] = (deadline, ["encoder", f"set{n}", f"axis{n}"])
    return jobs, chains


jobs, chains = make_machine()
plan = plan_of(jobs, chains)
output = run(plan)
assert run(plan) == output, "two runs gave different tables"
offsets = check_table(output, jobs, chains)
assert all("(spare)" in section for section in output.split("\n\n")[1:-1]), "no room"

pinned = run(plan, "--pin")
added = jobs_for_spares(pinned)
assert len(added) == output.count("(spare)")
fuller = pinned + "\n".join(job_line(name, *job) for name, job in added.items())
later = check_table(run(fuller), jobs | added, chains)
assert all(later[name] == offsets[name] for name in jobs), "filling the spare slots moved a job"

assert check_change(run_change(plan, pinned), jobs, chains, offsets) == (0, True)


def with_offsets(pinned, changed):
    return re.sub(r"^((?:task|message) (\S+) .* at )\d+",
                  lambda line: f"{line[1]}{changed[line[2]]}", pinned, flags=re.MULTILINE)


# Putting the disturbed jobs back is one way to a table, so no more moves than that are needed.
for count in [3, 200]:
    disturbed = offsets | {name: 0 for name in random.Random(3).sample(list(jobs), count)}
    output = run_change(plan, with_offsets(pinned, disturbed))
    moves, is_fewest = check_change(output, jobs, chains, disturbed)
    assert moves <= count and (is_fewest or count > 3), (count, moves)

axes, follows = make_axes(short_by=0)
check_table(run(plan_of(jobs | axes, chains | follows)), jobs | axes, chains | follows)

axes, follows = make_axes(short_by=1)
conflict = run(plan_of(jobs | axes, chains | follows), exit_code=1)
assert re.findall(r"^  (?:task|message|chain) (\S+)", conflict, re.MULTILINE) == [*axes, *follows]
assert "maybe more" not in conflict and "no part" not in conflict, conflict
