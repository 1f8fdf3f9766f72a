# Reviews

## 2027-01-09, second review, of 392cbe6
One new bug: an answer that's missing or left unsure. I saw no wrong table and no panic. The code is
the same as in the review below, so its bug is still open.

### Bug: one slow task on the machine, and a new slow chain gets no sure answer
Take the packaging example with one logging task, pin it, and add one five-step chain that's as slow
as that task. That's 22 jobs, and nothing is over 42% busy.

**1. Added to the pinned plan, it can get no answer.**

    stet build
    { cat examples/packaging.plan; echo 'task log on sealer every 60s takes 100us'; } > tmp/a.plan
    tmp/main tmp/a.plan --pin > tmp/old.plan
    cat tmp/old.plan - > tmp/new.plan <<END
    task s on motion every 60s takes 100us
    message m every 60s takes 200us
    task c on sealer every 60s takes 400us
    message n every 60s takes 200us
    task d on infeed every 60s takes 200us
    chain new within 1200us: s -> m -> c -> n -> d
    END
    tmp/main tmp/new.plan

**The right answer** is a conflict, exit 1, which says that `new` needs 1230 us. With the `log` line
taken out of tmp/new.plan, the program says so in under 0.1 s. `log` isn't one of the lines that
conflict. The plan is of none of the kinds on which README.md says that the search may give up: the
new chain has one period, and shares no step.

**What it did:** after 6 to 9 s, "No table was found, but one may exist", exit 3. `--effort 100`
finds the conflict. This was 1 of 400 such chains, with periods of 1 s, 10 s or 60 s.

**2. With `--keep`, it often can't settle three moves or fewer.**

    { cat examples/packaging.plan; echo 'task log on sealer every 1s takes 100us'; } > tmp/a.plan
    tmp/main tmp/a.plan --pin > tmp/old.plan
    cat tmp/a.plan - > tmp/new.plan <<END
    task s on sealer every 1s takes 200us
    message m every 1s takes 120us
    task c on infeed every 1s takes 400us
    message n every 1s takes 200us
    task d on motion every 1s takes 300us
    chain new within 1320us: s -> m -> c -> n -> d
    END
    tmp/main tmp/new.plan --keep tmp/old.plan

**The right answer** is three moves and no warning, which `--effort 30` gives. The ticket for
`--keep` (532a671) asks for "the fewest moves without that line at the default effort, at least
whenever three are enough", on machines that are larger and busier than this one. README.md's
version of that makes no exception for slow jobs. With `log` taken out of tmp/new.plan, it's settled
in 0.1 s.

**What it did:** three moves, and then `Fewer moves may be enough`. So did 69 of the same 400
chains, and in 62 of those three moves or fewer were enough, sometimes just one. Those 62 did have
the fewest, but the engineer can't know that. Another moved six where five are enough. With 20 ms in
place of the slow period, each of the 69 is settled within 0.3 s.

It happens at the ticket's size too: on 8 of 1,600 machines of 100 jobs, where three moves were
enough. Each of those had a new chain with a step of 1 s or 10 s. Five still had the warning at
`--effort 100`.

### For the owner to decide
README.md says that longer spare slots may exist, so I don't count this as a bug.
- **A spare row may be shorter than the gap that it sits in.** This plan shows 404 us every 1000 us,
  at 552. Pin it, and the very same offsets show 450 us there:

      controller a
      task t0 on a every 2ms takes 150us
      task t1 on a every 5ms takes 100us
      task t2 on a every 10ms takes 150us
      task t3 on a every 1ms takes 50us
      task t4 on a every 2ms takes 200us
      task t5 on a every 1ms takes 200us

  In 21 of 336 larger plans, some place's fastest spare row was over a tenth too short in that way,
  and once it was 51 us for a gap of 112. An engineer could conclude that an addition won't fit when
  it does. The pinned plan's table showed the whole gap each time.

### What I tried
Tables from the first two items were judged by a separate checker, written for this review. I didn't
check conflicts against a model, as the review below did.
- 1,200 plans of up to 32 axes: with a period that's full or nearly so, among up to 1,900 other
  jobs, and beside slower work or other chains. All got an answer, with no warning.
- `--keep` on the 1,600 machines above and on 40 of up to 2,000 jobs, with chains of mixed periods,
  and periods that don't divide each other. None moved more than I knew to be enough.
- 25,000 plans of a few dozen jobs at most, with some offsets fixed, camera rates such as 16667 us,
  and periods of up to an hour. Five gave up, all with periods over 100,000 times apart.
- 600 three-step chains added to the packaging example with slow tasks, pinned and with `--keep`.
  All got a sure answer.
- 2,000 jobs with hundreds of different periods, an overloaded controller of 2,000, and an OLD with
  every offset at 0. None took over 5 s.
- Odd and repeated options, UTF-16, a file name that isn't UTF-8, a plan given twice, and OLD
  through a link or cut short. An OLD that's cut at the end of a line can't be told from a whole
  one, so the jobs that it lost are listed as added.

## 2027-01-09, of f7d6440
One bug: a missing answer. I saw no wrong table, conflict, list of changes or list of runs, and no
panic.

### Bug: adding one task too many to a pinned plan can get no answer, at 60% busy

    stet build
    tmp/main examples/packaging.plan --pin > tmp/more.plan
    for i in 1 2 3 4 5 6 7 8 9; do
      echo "task log$i on motion every 20ms takes 400us"
    done >> tmp/more.plan
    tmp/main tmp/more.plan

**The right answer** is a conflict, exit 1. `--runs` on the pinned plan shows that `motion` has four
gaps of 780 us in 10 ms, and no other of over 275 us. So eight of these tasks fit in 20 ms, and the
ninth can't. SPEC.md asks for a table or "the tasks that wouldn't fit together". README.md lists the
kinds of plan on which the search may give up, as an earlier ticket asked, and this is none of them:
`motion` would be 60% busy, and the same happens with the chains taken out. Adding to a pinned plan
is what README.md recommends.

**What it did:** after 6 s, "No table was found, but one may exist", exit 3. With eight tasks it
prints a table in 0.1 s. With nine and `--effort 200` it finds the conflict, in about 30 s.

A plan of 13 tasks, also 60% busy and with no chain, fares worse:

    controller a
    task f on a every 2ms takes 50us at 0us
    task g on a every 2ms takes 50us at 1ms
    task t0 on a every 10ms takes 500us     # and t1 to t10, all the same

Ten gaps of 950 us hold one task each, so eleven don't fit. It's exit 3 at the default effort, and
still exit 3 at `--effort 300`, after 3 min 43 s. With one task every 1 ms in place of `f` and `g`,
which leaves the very same gaps, it reports the conflict at once.

### For the owner to decide
README.md or NOTES.md names each of these, so I don't count them as bugs.
- **A run that crosses the end of the cycle is the usual case on a busy machine.** It's the open
  question in NOTES.md. Of 600 tables that `--keep` gave for machines of about 100 jobs at 57% busy,
  571 had such a run, though no plan had an `at`. The packaging example has none, so trying that on
  a controller won't show it. If your controllers can't load such a row, most of those lists are of
  no use, and no option avoids it.
- **`--keep` may move far more than is needed.** One of those machines, with one new chain, had 77
  moves at the default effort and 7 at `--effort 70`. It does say that fewer may be enough. But with
  `--runs` that's only on standard error, the exit code is 0, and the number of moves isn't shown.
  Read the changes without `--runs` before you load such a list.
- **A message that gets a new sender counts as kept,** since OLD's chains aren't used. Turning
  `x -> m -> y` into `y -> m -> x`, across two controllers and with a loose deadline, gives
  `0 moved, 0 added, 0 removed, 3 kept`. Both controllers have to change what they do in that slot.

### What I tried
Answers were judged by a separate checker, written for this review.
- 168,000 small plans, plain and with `--pin`, `--runs` and `--keep`. Conflicts, their lines, their
  least deadlines and the fewest moves were compared with trying every offset. All agreed.
- 7,000 plans of 10 to 100 jobs made from a known table, some with a deadline cut or a task made
  longer, and 3,000 plans of up to 32 axes. All got an answer, with no warning.
- The 600 changes above. About a sixth said that fewer moves may be enough. At `--effort 70` I saw
  none of those come down to three moves.
- Filling every spare slot, or every spare row of `--runs`, in 900 pinned plans. All got a table.
- Up to 30,000 jobs, 10,000 controllers, 20,000 chains, a chain of 1,000 steps, and periods from
  1 us to 31 years. None took over 11 s at the default effort. Both sides of the limit on runs.
- A byte order mark, odd line endings and spaces, names like the output's own words, piping the
  program into itself, a full disk, and a folder or used-up standard input as OLD.
