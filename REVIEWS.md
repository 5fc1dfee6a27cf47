# Reviews

## 2027-01-06, at 20e67ec

**No bug found.** These were tried on the built program:

- The 23 given cases, and 12,000 random rides against a new model, written in Python. They had
  shared parts, ties, ranges, clock changes, circles, repeats, intervals and `--on`, and 1,698 were
  cleared. The verdicts, open defects, needed tests, undermining repairs, clearances' last days and
  numbers of repeats all agreed.
- Malformed times, the years 0000 and 9999, odd zones, keywords as names and in notes, notes in
  other scripts, CR LF, a byte-order mark, a whole file pasted twice, and one history inside
  another.
- Links, pipes, a folder, swapped files, the report piped back in, a full or closed output, and odd
  uses of `--help` and `--on`.
- README.md's large rides, which took no more time or memory than it says. Twenty years of daily
  records pasted twice (1.6 million lines) took 1 s and 450 MB, and a circle of 200,000 defects 0.4
  s.

### For the owner to decide

Each of these was seen, and follows the rules in README.md and NOTES.md, but could hurt a user.
Below, the only test is `stop`, which covers `brakes`. It passed at `2026-12-01T10:00`, except in 2.

These give CLEARED:

1. **Last year's date hides a failure or a repair.** `2026-01-05 fail stop`, typed for 2027-01-05,
   comes before the pass. So does such a repair with no `fixes`. There's no warning, even if it's
   the history's last record. Should a line that's far out of order get one?
2. **Plans turn into facts when their time comes.** A repair and a pass that were written down ahead
   of time blocked the ride. Once that time had gone by, the same files cleared it. And a repair to
   an uncovered part whose range ends with today's date is finished from the start of today.
3. **Old passes vouch for parts that are added to a test later.** A repaired defect on `gate` is
   open, since no test covers it. Changing the test to `covers brakes, gate` closes it with no new
   pass. Should README.md say to rename a test when its coverage grows?
4. **Work on a part that no test covers isn't mentioned.** With `2026-12-05 repair R1 touches
   wheel`, the clearance says nothing of R1. A forgotten `in` in the ride file would hide a repair
   this way.
5. **A repeat's new note is dropped,** as the ticket asks, even if it's `"NOT DONE, part on order"`.

These give BLOCKED:

6. **A repeat is narrower than the ticket says.** The same name and components with `09:00:00` for
   `09:00`, with another day, or with `fixes D1` added, get ``there's already a repair called `R1`
   ``. This is NOTES.md's open question. It's the safer choice, but an export that changes how it
   writes times would bring back all of the ticket's trouble.
7. **An exact copy pasted below `end` turns CLEARED into BLOCKED.** That's where `>>` puts it. The
   ticket and NOTES.md's rule 15 say "never", and NOTES.md makes the exception further down.
8. **A fix through a shared part is refused.** With `component sensor in brakes, controls`, a repair
   that `touches controls` undermines `stop`. But if it fixes a defect on `brakes`, the same report
   says that it ``doesn't touch its component `brakes` ``.
9. **An invisible direction mark in a note gets "the line has a control character".** Text that's
   pasted from Hebrew or Arabic may have one, such as U+200F, and the message doesn't say where.
