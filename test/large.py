#!/usr/bin/env python3
"""Runs the built program on a large machine, and checks what it prints a microsecond at a time."""
import os
import random
import subprocess

CYCLE = 100_000
PERIODS = [1000, 2000, 5000, 10_000, 20_000, 50_000, 100_000]
CONTROLLERS = [f"plc{n}" for n in range(20)]


def make_machine():
    rng = random.Random(1)
    jobs, chains = {}, {}

    def add(resource, period):
        name = f"job{len(jobs)}"
        duration = rng.randint(5, 15) if resource == "Network" else rng.randint(20, 100)
        jobs[name] = (resource, period, duration)
        return name

    for n in range(150):
        sensor, calculator, motor = rng.sample(CONTROLLERS, 3)
        fast, slow = sorted(rng.choices(PERIODS, k=2))
        steps = [add(sensor, fast), add("Network", slow), add(calculator, slow),
                 add("Network", slow), add(motor, fast)]
        chains[f"chain{n}"] = (slow + 500, steps)
    for _ in range(1250):
        add(rng.choice(CONTROLLERS + ["Network"]), rng.choice(PERIODS[2:]))
    return jobs, chains


def run(jobs, chains):
    lines = [f"controller {name}" for name in CONTROLLERS]
    for name, (resource, period, duration) in jobs.items():
        start = f"message {name}" if resource == "Network" else f"task {name} on {resource}"
        lines.append(f"{start} every {period}us takes {duration}us")
    for name, (deadline, steps) in chains.items():
        lines.append(f"chain {name} within {deadline}us: {' -> '.join(steps)}")
    return subprocess.run([os.environ["PROGRAM"], "-"], input="\n".join(lines), text=True,
                          stdout=subprocess.PIPE, check=True).stdout


def check_resource(section, jobs, offsets):
    title, _, *rows = section.splitlines()
    resource = title.split(",")[0].split()[-1]
    busy = set()
    assert any(row.endswith("(spare)") for row in rows), f"no room on {resource}"
    for row in rows:
        offset, duration, period = map(int, row.split()[:3])
        name = row.split()[3]
        if name != "(spare)":
            assert jobs[name] == (resource, period, duration) and name not in offsets, row
            offsets[name] = offset
        for start in range(offset, offset + CYCLE, period):
            times = {time % CYCLE for time in range(start, start + duration)}
            assert busy.isdisjoint(times), f"overlap on {resource}: {row}"
            busy |= times


def slowest_reading(steps, jobs, offsets):
    slowest = 0
    for read_at in range(offsets[steps[0]], CYCLE, jobs[steps[0]][1]):
        time = read_at
        for step in steps:
            _, period, duration = jobs[step]
            start = offsets[step]
            while start < time:
                start += period
            time = start + duration
        slowest = max(slowest, time - read_at)
    return slowest


jobs, chains = make_machine()
output = run(jobs, chains)
assert run(jobs, chains) == output, "two runs gave different tables"

heading, *resources, delays = output.split("\n\n")
assert heading.startswith(f"The cycle is {CYCLE} us long")
offsets = {}
for section in resources:
    check_resource(section, jobs, offsets)
assert offsets.keys() == jobs.keys()

rows = [row.split() for row in delays.splitlines()[2:]]
assert [row[3] for row in rows] == list(chains)
for *numbers, name in rows:
    deadline, steps = chains[name]
    delay = slowest_reading(steps, jobs, offsets)
    assert delay <= deadline, name
    assert list(map(int, numbers)) == [delay, deadline, deadline - delay], name
