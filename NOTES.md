# Notes

## Open questions about the spec

None. The owner has settled those in REVIEWS.md, as README.md and the rules below describe.

## Rules that must always hold

1. The ride is cleared only if every required test has a pass that counts, and every defect is
   closed.
2. A pass never counts once a later repair has touched anything that it covered, however deep inside
   an assembly, and the report names that repair.
3. A newer failure always outweighs an older pass.
4. A defect closes only after it has been repaired, a covering test has passed since, and every
   defect that it depends on has closed.
5. Doubt keeps the ride closed: missing records, circular dependencies and times too vague to put in
   order never give a clearance.
6. A blocked report lists every open defect exactly once, in full or by name, and every test that's
   still needed.
7. Every record of either file is kept whole, or else it blocks the ride. None is made up.
8. No ride is cleared with a repair unfinished, or a fix that's dated before its defect was found.
9. Given files, only a clearance exits with 0.
10. With sound records, a defect that's said only to wait for tests closes once every test still
    needed has a pass that counts.
11. No ride is cleared on a pass whose last good day is before today, or before the day asked about.
12. With the same records, a clearance holds on every day through the one that it states, and not on
    the day after.
13. `--on` never clears a ride that's blocked without it.
14. Age never opens a defect, and plays no part in whether one only waits for tests.
15. Between `ride` and `end`, pasting in an exact copy of a record that's already in the history
    never changes the verdict or the exit code.
16. Skipping repeats changes nothing in the report of a history that has none.
17. No ride is cleared with a record dated before 1900.
18. If a needed test has certainly failed since the pass that its entry shows, the entry says that a
    failure came after that pass.
19. Each test that has results but no record is reported exactly once, and blocks the ride.

## Other rules that a user would notice

- A closed defect opens again when a repair or a failure discounts its pass.
- A repair to an assembly touches the parts inside it. To keep the other parts' tests, name only the
  parts that were worked on.
- The failure of any test that covers a defect holds it open, even against another test's pass. A
  required test is judged by its own results.
- A defect needs no retest after the defects that it depends on have closed.
- A finished repair that no test covers doesn't block the ride. A defect that no test covers can
  never close.
- A pass's age goes by the day that's written first, even in an hour that the clocks repeat or skip.
  If a test with an interval has several passes that count, the report gives the one that's good for
  longest. A test that's still needed shows its latest pass.
- Against its pass, a needed test's entry names one failure: one that's certainly after it, or if
  there's none, one that may be. Of several, it's the one that may be latest, or on a tie the first
  in the history. A defect's entry names the failure that may be its test's latest, certain or not.
- A word that's left over after an interval gets the interval's problem too. `every` is still a
  component's name straight after `covers` or a comma.
- The day of `--on` is compared with today once both files have been read, so a file that can't be
  read is reported even if that day is past. A ride with no usable zone, which is blocked anyway,
  has its today in UTC.
- A test that counts today isn't listed as still needed, even if a defect will need it after its
  repair. It's named under that defect.
- An open defect only waits for tests if all of these are true:
  - It was certainly repaired after it was found.
  - Some test covers it, and every test that covers it has a pass, counting or not, that's certainly
    after all of its fixes.
  - Each defect that it depends on is on record, and is closed or itself only waits for tests.
    Defects in a circle never qualify.
- Such a defect has no entry, and isn't counted as closed. It's named straight after the tests still
  needed, with ten names to a line.
- A fix that's certainly before its defect was found is a problem on the repair's line, unless it's
  already one for not touching that defect. One that's too close to tell is no problem. Neither
  repairs the defect.
- A repair that fixes a defect has to name its component, or something inside or around that, after
  its own `touches`. Otherwise it's a problem in the records, since one of the names is probably
  mistyped. Naming an assembly that only shares a part isn't enough, though it undermines tests.
- A defect on an assembly needs a test that covers the assembly. Tests of its parts don't add up to
  one.
- A ride with no required tests is blocked, and so is one whose file is missing or isn't UTF-8.
- A time in the hour that the clocks repeat or skip may be either of its two readings. A range
  may only run backward, as from 01:50 to 01:10, where the clocks did.
- A time is in the future if all of it is, by the machine's clock, so today's date isn't. Such a
  record is reported as a problem and otherwise left out. So is a pass whose range ends with such a
  time, and a line that can't be read or that uses a name again.
- A time is before 1900 if the day that's written first is, in any zone and whenever its range ends.
  Its line is treated like one that's in the future.
- A repair that has begun is unfinished if its range ends with such a time. That isn't a problem in
  the records, and it still undermines tests. Unfinished repairs are listed after any problems, in
  the history's order, each with every name that it touches, even one that has no record.
- A line with another written time, or other defects after `fixes` or `depends-on`, is no repeat.
  Those defects may be in any order. A name that's twice in one list counts where it first appears.
- A record that's refused for using a name again can have repeats too. Its problem is reported once,
  and its repeats are skipped and counted.
- A record that's above `ride` or below `end` blocks the ride, even if it's a repeat. It's still
  read, so a result there is in the number that's given for a test with no record.
- The `ride` and `end` lines take no note. One after `ride NAME` becomes part of the name, and with
  one, `end` is a line that can't be read.
- After `--`, `--help` and `-h` are files' names.
- A line with a control character other than a tab is refused, even in a comment.
- Open defects are listed oldest first, and tests in the ride file's order. The notes of defects and
  repairs are shown, and other notes aren't.
