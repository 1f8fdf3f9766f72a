# Notes

## Rules that must always hold
1. Nothing overlaps on a controller or on the network, not even across the end of the cycle.
2. Every task and message that I listed is in the table, and recurs at exactly its period.
3. A chain passes only if its slowest reading meets the deadline, and that's the delay I'm shown.
4. If I'm told that some tasks don't fit together, then no table for them exists, and none with
   a deadline shorter than the one that I'm told is needed.
5. Room that I'm shown is really free, and fills its gap. A task that I add there moves nothing
   else.
6. The same plan always gives the same table, with the same effort and version of the program.
7. No table that I'm given has two controllers sending one message.
8. The list of changes is true and complete: whatever it doesn't name runs exactly where it did, and
   from the same sender if both plans give one.
9. Unless I'm told that fewer moves may be enough, no table for my plan moves fewer.
10. The list of runs is of the very table that I get without `--runs`: every run is there, at its
    own start.

## Other rules
These are the rules that neither SPEC.md nor README.md gives.

### Timing
- An event just after a reading also waits for the next one, so a deadline that counts from the
  event has to be written one sensor period shorter.
- A reading that a slower step never uses, because a newer one replaced it, still counts. It arrives
  when the newer one does.
- The controllers' clocks are taken to be in step. The table adds no gap for drift or for switching
  tasks, so those belong in the worst-case durations.
- One job may start in the very microsecond that another ends, and may use its output.

### Which table is printed
- Deadlines come first, then the fewest moves if there's `--keep`, and then room. Room may use up a
  chain's margin, so to keep a margin, write a shorter deadline.
- Each controller and the network get the longest spare slot that can be found at their shortest
  period, since a slot that comes often also suits slower work. A slower one that gives way to it
  goes to the longest gap that's found, or is left out if there's none.
- `% busy` leaves out the spare slots, and is rounded up.
- `--pin` doesn't keep the plan's comments.

### Effort
- Effort is a count of steps and not a time, so a slower computer gives the same table. A different
  `--effort` may give a different one.
- If the chains together have more readings in their cycles than the effort can check, the program
  gives up at once, and names the chain that it got to.
- A job has proved hard if it had to displace another, or if one of its chains came out late.
- The search for fewer moves gets half as much effort again as the search for a table. If that runs
  out while three moves may be enough, it also gets what the search for a table left over. It runs
  even if that search gave up, so `--keep` may find a table where there's exit code 3 without it.

### Names
- Names are case-sensitive, and can't hold a space, `#`, `:` or `->`. Tasks and messages share one
  set of names. None of them may be called `(spare)`, and no controller may be called `network`.
- Names that differ only in invisible characters, or in whether an accented letter is typed as one
  character or two, are the same name, within a plan and between PLAN and OLD. What's removed is
  printed as OLD lists it, and the rest as PLAN does.

### Mistakes
- Lines end with LF or CR LF. Any other line break between two pieces of text is refused, even in a
  comment.
- A time with a point or a comma is refused, since `1.500` means different things in German and
  English. Periods, durations and deadlines can't be zero, and `at` has to be less than the period.
- Times are counted in 64 bits, so a time or a cycle over 10^15 us (31 years) is refused. So is a
  chain whose periods and durations add up to over four times that.
- A chain may visit a task twice, but can't have two messages in a row.
- A plan with no jobs is a mistake. A job that's longer than its period is a conflict instead.
- What's a mistake in any plan is one in OLD too, even in a chain, though its chains only say who
  sends each message. An error calls `-` standard input.
- Only the first mistake, or one conflict, is reported. `--runs` with `--pin` is refused before the
  plan is read, and a message with two senders at the first chain that brings the second one.
