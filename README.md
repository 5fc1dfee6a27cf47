# Ride Reopening Gate

Ride Reopening Gate is a command for the supervisor of an amusement ride. Before the ride reopens
after maintenance, it reads the ride's inspection, defect and repair records, and says whether the
ride is CLEARED or BLOCKED. A test that passed stops counting once a later repair touches anything
that it covered, and any doubt keeps the ride closed. A blocked report says what's still to be done.

The gate only knows what's in the two files that you give it. So before you rely on a clearance,
read [What it can't notice](#what-it-cant-notice). The gate's main rules are
[proved](#whats-proved), and the rest are [only tested](#whats-only-tested).

## Checking a ride

A ride has two files. The *ride file* lists its components and the tests that you require. This one
is example/thunder-run.ride:

```text
ride Thunder Run
zone America/New_York

component train
component car-1 in train
component wheel-1 in car-1
component lap-bar-1 in car-1
component brakes
component controls
component speed-sensor in brakes, controls

test loaded-run covers train
test restraint-check covers lap-bar-1
test brake-stop covers brakes
test emergency-stop covers controls
end
```

The *history* lists its defects, repairs and test results. This one is example/thunder-run.history:

```text
ride Thunder Run
2026-12-01 defect D-1 on wheel-1 "flat spot"
2026-12-02T09:00 repair R-1 touches wheel-1 fixes D-1 "new wheel"
2026-12-02T14:00 pass loaded-run
2026-12-02T14:30 pass restraint-check
2026-12-02T15:00 pass brake-stop
2026-12-02T15:30 fail emergency-stop
2026-12-02T15:35 defect D-2 on speed-sensor "reads low"
2026-12-03T08:00 repair R-2 touches speed-sensor fixes D-2 "recalibrated"
2026-12-03 pass emergency-stop
end
```

From the top of this project, build the command, and run it on the two files:

    stet build
    tmp/main example/thunder-run.ride example/thunder-run.history

```text
BLOCKED: Thunder Run may not reopen.

Open defects:
  D-2 on speed-sensor, found 2026-12-02T15:35: "reads low"
    - it needs a pass that counts, from brake-stop or emergency-stop

Tests still needed:
  brake-stop, whose pass (2026-12-02T15:00) doesn't count
    - repair R-2 to speed-sensor (2026-12-03T08:00) came after that pass: "recalibrated"
  emergency-stop, whose pass (2026-12-03) doesn't count
    - repair R-2 to speed-sensor (2026-12-03T08:00) can't be put in order with that pass: "recalibrated"

Tests that count:
  loaded-run, passed 2026-12-02T14:00
  restraint-check, passed 2026-12-02T14:30

Defects closed: 1 of 2
```

The speed sensor is in both the brakes and the controls, so repair R-2 undermined the tests of both.
`brake-stop` passed the day before that repair. `emergency-stop` passed on the same day, but its
record doesn't say when, so it may have been earlier too. D-2 stays open until one of them passes
again. D-1 has closed, since `loaded-run` passed after its wheel was replaced.

To clear the ride, add these lines above `end` in a copy of the history, and run the command on it:

    2026-12-03T10:00 pass brake-stop
    2026-12-03T10:30 pass emergency-stop

The command exits with 0 if the ride is cleared, 1 if it's blocked, 2 for a wrong command line, and
3 if the report couldn't be written. `--help` or `-h` alone also exits with 0. Beside any other
argument, it's a wrong command line.

## What it can't notice

**Each of these can wrongly clear a ride, with no warning.**

- **A repair or a failure that was never written down.** Check the history against the workshop's
  own records before reopening.
- **A failure or a repair that's typed with last year's date** comes before the pass, which still
  counts. Check the year on each new record, above all in January. Run the gate before the retest
  too, and see that it asks for that test.
- **Records that are written ahead count once their time has come,** whether or not the work was
  done. Only write down what has happened, and keep plans elsewhere or in `#` comments. A repair is
  likewise finished once the day or minute that ends its range begins, so move that end if the work
  is still going on.
- **Old passes vouch for parts that are added to a test later,** by its `covers` or by a new `in`.
  Run the test again before reopening. To have the gate insist on that, give the wider test a line
  of its own with a new name, and keep the old test's line for its results.
- **Taking a repaired part out of its assembly, or forgetting its `in`, restores the pass that the
  repair undermined.** Keep the part's `in` until the assembly's tests have passed again. After a
  repair, check that the report asks for each test that you expect.
- **Joining an export onto a comment with no line break hides its first record,** which becomes part
  of the comment. Put a line break between exports, as `awk 1 first second` does and `cat` doesn't,
  and check that each one's first record begins a line.
- **The zones' rules are built in, and can go stale.** If the ride's country changes its clocks'
  rules, the gate may count a pass that's still in the future, or one that has just run out. Build
  it again with a release of Stet that has the new rules. Until then, check the latest records and
  the last good days against the ride's own clocks.

## Writing the files

Both files are UTF-8 text. Each begins with `ride NAME` and finishes with `end`, so that another
ride's history, or a file that was cut short, is noticed. The records between may be in any order,
one on each line. A line that begins with `#` is a comment. A record may finish with a `"note"`, but
the `ride` and `end` lines take none.

A name has no spaces, commas or quotes, and its case matters. Below, `…` is a list with commas, and
what's in brackets may be left out.

| In the ride file | |
|-|-|
| `zone America/New_York` | The time zone of the ride's clocks. Name a place, since `EST` has no summer time. |
| `component NAME [in ASSEMBLY…]` | An assembly is a component too. A part may be in several. |
| `test NAME covers COMPONENT… [every NUMBER UNIT]` | A required test. It covers all that's inside those components. |

| In the history file | |
|-|-|
| `TIME defect NAME on COMPONENT [depends-on DEFECT…]` | A defect was found. |
| `TIME repair NAME touches COMPONENT… [fixes DEFECT…]` | Any work, whether or not it was for a defect. |
| `TIME pass TEST`, `TIME fail TEST` | A test's result. |

A repair that `fixes` a defect must itself name that defect's component, or something inside or
around it. Naming an assembly that only shares a part with it isn't enough.

A TIME is a day (`2026-12-03`), a minute (`2026-12-03T08:00`), a second (`2026-12-03T08:00:15`) or a
range (`2026-12-03T08:00..2026-12-04`). Use a range for work that took a while, or whose time isn't
known. **Two records are only in order if their times can't overlap,** so a pass dated `2026-12-03`
doesn't count after a repair on that day. A repair whose range ends in the future isn't finished,
and blocks the ride whatever it touches.

## How it decides

A ride is cleared only if its records have no [problem](#problems-in-the-records), every repair is
finished, every required test has a pass that counts, and every defect has closed.

**A pass counts** if it's after every failure of its own test, and after every repair that shares a
part with what the test covers. If the test has an interval, the pass also has to be recent enough.
A repair to an assembly touches all the parts inside it, so to keep the other parts' tests, name
only the parts that were worked on. A finished repair that no test covers doesn't block the ride.

**A defect closes** when all of these are true:

- It was repaired after it was found.
- A test that covers it has passed since all of its repairs, and since every failure of any test
  that covers it, and no later repair has undermined that pass. So a defect that no test covers can
  never close.
- The defects that it depends on have closed. It needs no retest after they do.

A closed defect opens again when a repair or a failure discounts its pass, so one repair can reopen
years of them. Those that just need the tests still needed have no entry in the report. They're
named after those tests, under `Open defects that only wait for those tests:`.

**An open defect only waits for tests** when all of these are true:

- It was repaired after it was found.
- Some test covers it, and every such test has passed after all of the defect's repairs, whether or
  not that pass still counts.
- Each defect that it depends on has a record, and is closed or only waits for tests too. Defects in
  a circle never qualify.

## Tests that fall due

A test may have an interval, as in `test walk covers track every 7 days`. The number is 1 to 999,
with no leading zero, and the unit is `day`, `week`, `month` or `year`, with or without an `s`. A
test with no interval never expires.

A pass's last good day is counted in calendar days on the ride's clocks, from the day written on it,
or the first day of its range. After that day, its test is needed again. Age never opens a defect.

- N days end N − 1 days later, so a daily pass is only good on its own day. A week is 7 days.
- N months end the day before the same date N months later, or on that month's last day if it has no
  such date. A year is 12 months.

If any test has an interval, a clearance says how long it holds. This is example/comet.ride:

```text
ride Comet
zone Europe/London

component track
test weld-survey covers track every 20 years
end
```

Its history, in example/comet.history, has one pass:

```text
ride Comet
2026-11-16T09:00 pass weld-survey
end
```

Until that pass runs out, the ride is cleared:

    tmp/main example/comet.ride example/comet.history

```text
CLEARED: Comet may reopen.
This holds through 2046-11-15, unless the records change.

Tests that count:
  weld-survey, passed 2026-11-16T09:00, good through 2046-11-15

Defects closed: 0 of 0
```

To plan ahead, `--on DAY` asks what's needed to open on that day:

    tmp/main example/comet.ride example/comet.history --on 2046-11-16

```text
BLOCKED: Comet may not reopen on 2046-11-16.

Tests still needed:
  weld-survey, whose pass (2026-11-16T09:00) doesn't count
    - it's due every 20 years, and that pass is only good through 2046-11-15

Defects closed: 0 of 0
```

Only the passes' age looks ahead. What's in the future, and which repairs are unfinished, still go
by the machine's clock. A day before today on the ride's clocks is a wrong command line, and so is a
second `--on`.

## Problems in the records

A *problem* is a mistake in the records, and any problem blocks the ride. Each of these is reported
with its line:

- A line can't be read.
- A name has no record, or has two that aren't [repeats](#records-that-are-pasted-in-twice).
- Defects depend on each other in a circle, or assemblies are inside each other in one.
- A time is in the future or before 1900, or a pass's range ends in the future.
- A fix doesn't touch its defect, or is dated before that was found.

The ride is also blocked if it has no time zone or no required tests, or if either file is missing
or isn't UTF-8. NOTES.md has the finer rules.

A test with no record is reported once, on the line of its first result. If it has several, their
number follows, as in ``there's no record of test `walk` (3 results)``. That includes copies, but
not lines that were refused for another reason.

Pasted text may have characters that can't be seen, but that are read as part of a word. A problem's
message shows these by their codes, as in `stop<U+00A0>`: U+00A0, U+00AD, U+2000 to U+200D, U+202F,
U+2060, U+3000 and U+FEFF. Delete the character, or type a plain space in its place. Files' names
and the report's other sections keep them as they are. A line that's refused for control characters
has its first one named in the same way.

## Records that are pasted in twice

A `defect` or `repair` line is a repeat if a record of the same kind, higher up in the history, has
the same name, the same components in the same order, the same written time, and the same defects
after `fixes` or `depends-on`, in any order. Spacing and notes don't matter.

A repeat is skipped. The first line is kept, with its note or lack of one, and any problem with the
record is reported once, on that line. If any lines were skipped, the report ends with their number:

```text
Defects closed: 1 of 1
Repeated lines skipped: 2
```

Repeated `pass` and `fail` lines do no harm, and aren't in that number. These still block the ride:

- A name that's used again with other components, other defects or another written time, even
  `09:00:00` for `09:00`. That line may be new work, or a correction, so rename it or delete the one
  that's wrong.
- A copy that's above `ride` or below `end`, which is where `>>` puts it, or a copy of either of
  those lines. An exact copy is only harmless between them.
- A line that can't be read, or whose time is in the future or before 1900, each time it appears.
- A second record of a name in the ride file, even if it says just what the first does.

## What's proved

The compiler proves the statements in this section for every run that finishes. They're about what
the program decides, and only those under "The report" are about what it prints. They start from the
instants that each written time was read as, and in them "after" and "later" mean that two times
can't overlap. [What's only tested](#whats-only-tested) lists what they leave out.

### Reading the files

These hold for any two files in which the program finds no problem:

- No record is lost. Each line between `ride NAME` and `end` is blank, a comment or a record with no
  word left over. The program keeps that record's time, its interval and every name in it.
- Nothing is made up. The zone, and each component, test, defect, repair, fix and result, comes from
  a line. No two components, tests, defects or repairs share a name, and both files name the same
  ride.
- Each record's time has begun, and its first written day is in 1900 or later. No pass's range ends
  in the future. No fix is dated wholly before its defect was found.
- Skipping a repeat loses nothing but its note: the record that's kept has the same time, components
  and defects. Each `defect` or `repair` line is counted once, as a record or as a repeat.

Whatever other problems there are, looking up the results that were read adds just one for each test
with no record, on the line of its first result.

The claims use the definitions in src/formats.stet and src/matching.stet.

### The rules

These hold for any ride that was read:

- The ride is cleared exactly when no problem was found, it has a required test, each repair is
  finished, each test has a pass that counts, and each defect has closed.
- Given both files, exit code 0 means that the ride in those files is cleared, both for today and
  for any day that `--on` gives.
- A pass is *intact* exactly when it's after every failure of its test, and after every repair that
  shares a part with what it covers, at any depth of assembly. It *counts* exactly when it's intact,
  and its test's interval, if any, hasn't run out by the day asked about, or else today.
- A clearance has a last day exactly when some test has an interval.
- The program finds every unfinished repair, every test that's still needed and every open defect,
  and no others. For each needed test, it finds exactly the repairs that undermine its latest pass.

With no problem in the records, these hold too:

- A defect is closed exactly when [How it decides](#how-it-decides) says that it is.
- An open defect only waits for tests exactly when that section says that it does.

### The report

- The report begins with CLEARED exactly when the ride is cleared.
- A clearance that has a last day has the line that begins `This holds through`.
- Each unfinished repair, needed test and open defect has an entry that begins with its name, apart
  from a defect that only waits for tests, whose name is somewhere in the report.
- A needed test's entry shows its latest pass, and names each repair that undermines it.
- If any failures are after that pass, the entry says so, and names one that may be their latest.

### The harms

These are stated apart from the rules, so that they don't share a mistake with them. The first five
are in src/harms.stet:

- On a cleared ride, no covered part has been worked on since its test passed, and no test has
  failed since. No defect lacks a repair or a later covering pass, and no defects depend on each
  other in a circle.
- If you only add passes, until none of the needed tests is still needed, then each defect that only
  waited for tests has closed.
- With the same records, a clearance holds on every day through its last day, and on none after.
- Asking about a later day never clears a ride that's blocked today.
- No day or interval changes which defects are open, or which only wait for tests.

The rest are in src/written_harms.stet, and are about the lines in a cleared ride's files:

- Each `fail` line has a later `pass` line for its test. So does each `repair` line, for every test
  that shares a part with it.
- Each `defect` line has a later `repair` line that names it, and some test passes after that.
- No `repair` line is dated wholly before a defect that it fixes, or has a range that ends in the
  future.
- No record in the history begins with a day before 1900.
- Each `test` line with an interval has a `pass` line whose written date is recent enough.

## What's only tested

Nothing in this section is proved.

- **Times.** The tests check which instants a written time stands for, in the ride's zone.
- **Sound files.** They check that sound files have no problems, so that a ride can be cleared at
  all, and that a circle is only reported where there is one. They also check that a cleared ride's
  files give the same records when they're read again later.
- **Problems.** They check that a file which can't be read is reported, that a fix has to name its
  defect's component or something inside or around it, and that a name's second record in the ride
  file is refused even if it says just what the first does. They check which records are kept once
  there's a problem.
- **Repeats.** They check that between `ride NAME` and `end`, a repeat is never a problem, and that
  pasting in a copy of a history's record never changes the verdict. They check that a line with its
  components in another order is no repeat, that a defect or a repair keeps its first line's note,
  and the number of repeats once there's a problem.
- **The command line.** They check that `--on` takes one real day, that a wrong one exits with 2,
  and that today is never refused. They check that `--help` beside another argument exits with 2,
  and prints nothing but an error.
- **The report's words.** Every date, number, reason and note that isn't under
  [The report](#the-report) is only tested. That includes these:
  - The report's sections are in order, no defect is listed twice, and nothing extra is named.
  - A clearance's line shows the right last day.
  - A defect that only waits for tests is in the list of such defects.
  - The right failure is named on a tie, or if none is certainly after the pass.
  - Each problem is listed with its line, and shows invisible characters, or a line's first control
    character, by their codes.
  - A test with no record is printed once, with the right words and number of results.
  - There's a line for repeats just if there are any.

Random rides are compared with a slow model, from the files' text to the report's entries. Their
times are days, minutes, seconds and ranges, in seven zones and around changes of the clocks. Those
with intervals are often judged on a last good day, or the day after. Other tests drop, add or
mistype each word of every form of record, and cut the files short at every byte. Written times are
also checked against every zone's clocks, around each change from 2005 to 2030.

Two things are checked on every run, and not proved. One is that sorting the assemblies and the
defects loses none, and puts each after those that it needs unless it reports a circle. The other is
that each link between records leads to one. If a check failed, the program would stop with exit
code 101 and no verdict. The proofs don't rule out such a stop.

## Speed

A ride with 20,000 components, 500 tests and 240,000 records takes about half a second and 95 MB.
The work grows as the tests times the components and records, and as the fixes times their depth of
assembly. With a test and a defect for each component, 5,000 take under a second and 50 MB, but
20,000 take about 10 seconds and 660 MB.
