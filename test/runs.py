#!/usr/bin/env python3
"""Checks long lists of runs against the pinned table, a microsecond at a time."""
import math
import os
import pathlib
import re
import subprocess

JOB = r"^(?:task (\S+) on (\S+)|message (\S+)) every (\d+)us takes (\d+)us at (\d+)us"


def run(plan, *options, exit_code=0):
    done = subprocess.run([os.environ["PROGRAM"], "-", "--effort", "1", *options], input=plan,
                          text=True, capture_output=True)
    assert done.returncode == exit_code and bool(done.stderr) == (exit_code == 2), done.stderr
    return done.stdout


def jobs_in(pinned):
    """Each job's name, place, period, duration and offset."""
    return [(task or message, controller or "network", *map(int, times))
            for task, controller, message, *times in re.findall(JOB, pinned, re.MULTILINE)]


def rows_of(jobs, cycle):
    rows, busy = [], bytearray(2 * cycle)
    for name, _, period, duration, offset in jobs:
        for start in range(offset, cycle, period):
            rows.append((start, duration, name))
            busy[start:start + duration] = b"x" * duration
    idle = re.finditer(b"\0+", bytes(map(max, busy[:cycle], busy[cycle:])))
    return sorted(rows + [(gap.start(), len(gap[0]), "(spare)") for gap in idle])


def check_runs(plan, *options):
    """Returns the number of runs."""
    pinned = run(plan, "--pin", *options)
    jobs = jobs_in(pinned)
    cycle = math.lcm(*(job[2] for job in jobs))
    expected = [f"cycle\t{cycle}", "place\tstart\tduration\tname"]
    for place in [*re.findall(r"^controller (\S+)", pinned, re.MULTILINE), "network"]:
        rows = rows_of([job for job in jobs if job[1] == place], cycle)
        expected += [f"{place}\t{start}\t{duration}\t{name}" for start, duration, name in rows]
    listed = run(plan, "--runs", *options)
    assert listed.split("\n") == [*expected, ""], "the runs aren't those of the table"
    return len(expected) - 2 - listed.count("(spare)")


packaging = (pathlib.Path(__file__).parent / "../examples/packaging.plan").read_text()
assert check_runs(packaging) == 82
pinned = run(packaging, "--pin")
pathlib.Path("running.plan").write_text(pinned)
assert check_runs(packaging.replace("takes 80us", "takes 120us"), "--keep", "running.plan") == 82

# Every spare row can take a job that runs once a cycle, and all of them at once.
fuller = pinned
for n, row in enumerate(run(packaging, "--runs").splitlines()[2:]):
    place, start, duration, name = row.split("\t")
    if name == "(spare)":
        job = f"message new{n}" if place == "network" else f"task new{n} on {place}"
        fuller += f"{job} every 10ms takes {duration}us at {start}us\n"
assert "(spare)" not in run(fuller, "--runs")

many = "".join(f"controller plc{n}\n" for n in range(20)) + "".join(
    f"task job{n} on plc{n % 20} every {[5, 20, 100][n % 3]}ms takes {20 + n % 31}us\n"
    for n in range(2000))
assert check_runs(many) == 17_341

# The most runs that are listed, and then one more. Both places cross the end of the cycle.
most = """controller drive
task fast on drive every 4us takes 2us at 3us
message slow every 3999996us takes 7us at 3999990us
"""
assert check_runs(most) == 1_000_000
assert run(most + "message more every 3999996us takes 1us", "--runs", exit_code=2) == ""
