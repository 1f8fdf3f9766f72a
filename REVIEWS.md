# Reviews

## 2027-01-09, of f7d6440
One bug: a missing answer. I saw no wrong table, conflict, list of changes or list of runs, and no
panic.

### Bug: adding one task too many to a pinned plan can get no answer, at 60% busy

    stet build
    tmp/main examples/packaging.plan --pin > tmp/more.plan
    for i in 1 2 3 4 5 6 7 8 9; do
      echo "task log$i on motion every 20ms takes 400us"
    done >> tmp/more.plan
    tmp/main tmp/more.plan

**The right answer** is a conflict, exit 1. `--runs` on the pinned plan shows that `motion` has four
gaps of 780 us in 10 ms, and no other of over 275 us. So eight of these tasks fit in 20 ms, and the
ninth can't. SPEC.md asks for a table or "the tasks that wouldn't fit together". README.md lists the
kinds of plan on which the search may give up, as an earlier ticket asked, and this is none of them:
`motion` would be 60% busy, and the same happens with the chains taken out. Adding to a pinned plan
is what README.md recommends.

**What it did:** after 6 s, "No table was found, but one may exist", exit 3. With eight tasks it
prints a table in 0.1 s. With nine and `--effort 200` it finds the conflict, in about 30 s.

A plan of 13 tasks, also 60% busy and with no chain, fares worse:

    controller a
    task f on a every 2ms takes 50us at 0us
    task g on a every 2ms takes 50us at 1ms
    task t0 on a every 10ms takes 500us     # and t1 to t10, all the same

Ten gaps of 950 us hold one task each, so eleven don't fit. It's exit 3 at the default effort, and
still exit 3 at `--effort 300`, after 3 min 43 s. With one task every 1 ms in place of `f` and `g`,
which leaves the very same gaps, it reports the conflict at once.

### For the owner to decide
README.md or NOTES.md names each of these, so I don't count them as bugs.
- **A run that crosses the end of the cycle is the usual case on a busy machine.** It's the open
  question in NOTES.md. Of 600 tables that `--keep` gave for machines of about 100 jobs at 57% busy,
  571 had such a run, though no plan had an `at`. The packaging example has none, so trying that on
  a controller won't show it. If your controllers can't load such a row, most of those lists are of
  no use, and no option avoids it.
- **`--keep` may move far more than is needed.** One of those machines, with one new chain, had 77
  moves at the default effort and 7 at `--effort 70`. It does say that fewer may be enough. But with
  `--runs` that's only on standard error, the exit code is 0, and the number of moves isn't shown.
  Read the changes without `--runs` before you load such a list.
- **A message that gets a new sender counts as kept,** since OLD's chains aren't used. Turning
  `x -> m -> y` into `y -> m -> x`, across two controllers and with a loose deadline, gives
  `0 moved, 0 added, 0 removed, 3 kept`. Both controllers have to change what they do in that slot.

### What I tried
Answers were judged by a separate checker, written for this review.
- 168,000 small plans, plain and with `--pin`, `--runs` and `--keep`. Conflicts, their lines, their
  least deadlines and the fewest moves were compared with trying every offset. All agreed.
- 7,000 plans of 10 to 100 jobs made from a known table, some with a deadline cut or a task made
  longer, and 3,000 plans of up to 32 axes. All got an answer, with no warning.
- The 600 changes above. About a sixth said that fewer moves may be enough. At `--effort 70` I saw
  none of those come down to three moves.
- Filling every spare slot, or every spare row of `--runs`, in 900 pinned plans. All got a table.
- Up to 30,000 jobs, 10,000 controllers, 20,000 chains, a chain of 1,000 steps, and periods from
  1 us to 31 years. None took over 11 s at the default effort. Both sides of the limit on runs.
- A byte order mark, odd line endings and spaces, names like the output's own words, piping the
  program into itself, a full disk, and a folder or used-up standard input as OLD.
