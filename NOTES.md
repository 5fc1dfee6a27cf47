# Notes

## Open questions about the spec

- **Does a closed defect stay closed?** We say no. The pass that closed it "stops counting" after a
  later repair, so the defect is listed as open again until a covering test passes. That never changes
  the verdict, but one repair can put years of old defects in the report.
- **Does a repair to a whole assembly touch the parts inside it?** We say yes, since the record
  leaves that in doubt. To keep the other parts' tests, name only the parts that were worked on.
- **Does a failure outweigh the pass of a different test?** For closing a defect, yes, if both tests
  cover the defect's component. A required test is judged by its own results.
- **Must a defect be retested after the defects that it depends on have closed?** We say no. They
  only have to be closed too.
- **Does a finished repair to a component that no test covers block the ride?** We say no, because
  all inspection requirements come from the user. A defect on such a component can never close.
- **Does a pass expire with age?** We say no, for the same reason.
- **Is a test "still needed" if it counts today, but a defect will need it after its repair?** We
  say no. It's named under that defect, and listed under "Tests that count". Which tests the repair
  will undermine isn't known until it's on record.

## Rules that must always hold

1. The ride is cleared only if every required test has a pass that counts, and every defect is
   closed.
2. A pass never counts once a later repair has touched anything that it covered, however deep inside
   an assembly, and the report names that repair.
3. A newer failure always outweighs an older pass.
4. A defect closes only after it has been repaired, a covering test has passed since, and every
   defect that it depends on has closed.
5. Doubt keeps the ride closed: missing records, circular dependencies and times too vague to put in
   order never give a clearance.
6. A blocked verdict lists every open defect and every test that's still needed.
7. Every record of either file is kept whole, or else it blocks the ride. None is made up.
8. No ride is cleared with a repair unfinished, or a fix that's dated before its defect was found.
9. Given files, only a clearance exits with 0.

## Other rules that a user would notice

- A fix that's certainly before its defect was found is a problem on the repair's line, unless it's
  already one for not touching that defect. One that's too close to tell is no problem. Neither
  repairs the defect.
- A repair that fixes a defect has to touch its component, or something inside or around that.
  Otherwise it's a problem in the records, since one of the names is probably mistyped.
- A defect on an assembly needs a test that covers the assembly. Tests of its parts don't add up to
  one.
- A ride with no required tests is blocked, and so is one whose file is missing or isn't UTF-8.
- A time in the hour that the clocks repeat or skip may be either of its two readings. A range
  may only run backward, as from 01:50 to 01:10, where the clocks did.
- A time is in the future if all of it is, by the machine's clock, so today's date isn't. Such a
  record is reported as a problem and otherwise left out. So is a pass whose range ends with such a
  time, and a line that can't be read or that uses a name again.
- A repair that has begun is unfinished if its range ends with such a time. That isn't a problem in
  the records, and it still undermines tests. Unfinished repairs are listed after any problems, in
  the history's order, each with every name that it touches, even one that has no record.
- A line with a control character other than a tab is refused, even in a comment.
- Open defects are listed oldest first, and tests in the ride file's order. The notes of defects and
  repairs are shown, and other notes aren't.
