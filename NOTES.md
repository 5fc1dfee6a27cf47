# Notes

## Rules that must always hold

1. A ride is cleared only if its records have no problem, every repair is finished, every required
   test has a pass that counts, and every defect is closed. Doubt keeps it closed: missing records,
   circular dependencies, times too vague to put in order, a record dated before 1900 and a fix
   dated before its defect was found never give a clearance.
2. A pass never counts after a newer failure of its test, or once a later repair has touched
   anything that it covered, however deep inside an assembly. Nor does it count if its last good day
   is before today, or before the day asked about, so `--on` never clears a ride that's blocked
   without it.
3. A defect closes only after it has been repaired, a covering test has passed since, and every
   defect that it depends on has closed.
4. With sound records, a defect that's said only to wait for tests closes once every test still
   needed has a pass that counts.
5. Age never opens a defect, and plays no part in whether one only waits for tests.
6. With the same records, a clearance holds on every day through the one that it states, and not on
   the day after.
7. A blocked report lists every open defect exactly once, in full or by name, and every test that's
   still needed. That test's entry names each repair that undermined the pass that it shows, and if
   the test has certainly failed since, it says that a failure came after that pass.
8. Every record of either file is kept whole, or else it blocks the ride. None is made up. A test
   that has results but no record blocks the ride, and is reported exactly once.
9. Between `ride` and `end`, pasting in an exact copy of a record that's already in the history
   never changes the verdict or the exit code.
10. Given files, only a clearance exits with 0.

## Other rules that a user would notice

### The command line

- After `--`, `--help` and `-h` are files' names.
- The day of `--on` is compared with today once both files have been read, so a file that can't be
  read is reported even if that day is past. A ride with no usable zone, which is blocked anyway,
  has its today in UTC.

### Lines

- A line with a control character other than a tab is refused, even in a comment.
- A note after `ride NAME` becomes part of the name, and `end` with a note can't be read.
- A name that's twice in one list counts where it first appears.
- A word that's left over after an interval gets the interval's problem too. `every` is still a
  component's name straight after `covers` or a comma.
- A line that can't be read, whose time is refused or that uses a name again is left out, apart from
  its problem. A record that's above `ride` or below `end` is still read, so a result there is in
  the number that's given for a test with no record.
- A defect or a repair that's refused for using a name again can have repeats too. Its problem is
  reported once, and its repeats are skipped and counted.

### Times

- A time in the hour that the clocks repeat or skip may be either of its two readings, but a pass's
  age still goes by the day that's written first. A range may only run backward, as from 01:50 to
  01:10, where the clocks did.
- A time, or the end of a range, is in the future if all of it is, so today's date isn't.
- A time is before 1900 if the day that's written first is, in any zone and whenever its range ends.

### Defects and repairs

- A defect on an assembly needs a test that covers the assembly. Tests of its parts don't add up to
  one.
- A fix that's certainly before its defect was found has its problem on the repair's line, unless it
  already has one for not touching that defect. One that's too close to tell is no problem. Neither
  repairs the defect.
- An unfinished repair isn't a problem in the records, and it still undermines tests.

### The report

- Unfinished repairs are listed after any problems, in the history's order, each with every name
  that it touches, even one that has no record.
- Open defects are listed oldest first, and tests in the ride file's order. The notes of defects and
  repairs are shown, and other notes aren't.
- Defects that only wait for tests are named ten to a line, and aren't counted as closed.
- A test that counts today isn't listed as still needed, even if a defect will need it after its
  repair. It's named under that defect.
- If a test with an interval has several passes that count, the report gives the one that's good for
  longest.
- Against its pass, a needed test's entry names one failure: one that's certainly after it, or if
  there's none, one that may be. Of several, it's the one that may be latest, or on a tie the first
  in the history. A defect's entry names the failure that may be its test's latest, certain or not.
