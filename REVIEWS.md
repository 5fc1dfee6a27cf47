# Reviews

The owner has settled questions 1 to 17 below. README.md and NOTES.md say what holds today.

## 2027-01-06, at 20e67ec

**No bug found.** These were tried on the built program:

- The 23 given cases, and 12,000 random rides against a new model, written in Python. They had
  shared parts, ties, ranges, clock changes, circles, repeats, intervals and `--on`, and 1,698 were
  cleared. The verdicts, open defects, needed tests, undermining repairs, clearances' last days and
  numbers of repeats all agreed.
- Malformed times, the years 0000 and 9999, odd zones, keywords as names and in notes, notes in
  other scripts, CR LF, a byte-order mark, a whole file pasted twice, and one history inside
  another.
- Links, pipes, a folder, swapped files, the report piped back in, a full or closed output, and odd
  uses of `--help` and `--on`.
- README.md's large rides, which took no more time or memory than it says. Twenty years of daily
  records pasted twice (1.6 million lines) took 1 s and 450 MB, and a circle of 200,000 defects 0.4
  s.

### For the owner to decide

Each of these was seen, and follows the rules in README.md and NOTES.md, but could hurt a user.
Below, the only test is `stop`, which covers `brakes`. It passed at `2026-12-01T10:00`, except in 2.

These give CLEARED:

1. **Last year's date hides a failure or a repair.** `2026-01-05 fail stop`, typed for 2027-01-05,
   comes before the pass. So does such a repair with no `fixes`. There's no warning, even if it's
   the history's last record. Should a line that's far out of order get one?
2. **Plans turn into facts when their time comes.** A repair and a pass that were written down ahead
   of time blocked the ride. Once that time had gone by, the same files cleared it. And a repair to
   an uncovered part whose range ends with today's date is finished from the start of today.
3. **Old passes vouch for parts that are added to a test later.** A repaired defect on `gate` is
   open, since no test covers it. Changing the test to `covers brakes, gate` closes it with no new
   pass. Should README.md say to rename a test when its coverage grows?
4. **Work on a part that no test covers isn't mentioned.** With `2026-12-05 repair R1 touches
   wheel`, the clearance says nothing of R1. A forgotten `in` in the ride file would hide a repair
   this way.
5. **A repeat's new note is dropped,** as the ticket asks, even if it's `"NOT DONE, part on order"`.

These give BLOCKED:

6. **A repeat is narrower than the ticket says.** The same name and components with `09:00:00` for
   `09:00`, with another day, or with `fixes D1` added, get ``there's already a repair called `R1`
   ``. This is NOTES.md's open question. It's the safer choice, but an export that changes how it
   writes times would bring back all of the ticket's trouble.
7. **An exact copy pasted below `end` turns CLEARED into BLOCKED.** That's where `>>` puts it. The
   ticket and NOTES.md's rule 15 say "never", and NOTES.md makes the exception further down.
8. **A fix through a shared part is refused.** With `component sensor in brakes, controls`, a repair
   that `touches controls` undermines `stop`. But if it fixes a defect on `brakes`, the same report
   says that it ``doesn't touch its component `brakes` ``.
9. **An invisible direction mark in a note gets "the line has a control character".** Text that's
   pasted from Hebrew or Arabic may have one, such as U+200F, and the message doesn't say where.

## 2027-01-06, at a2c54b9

**No bug found.** This review looked where the one above didn't, on the built program:

- The report's exact words. On 6,000 random rides in UTC, of which 1,131 were cleared, every byte
  agreed with a Python model: the reasons, notes, dates, counts, sections and their order.
- The tickets' promises that other reports stay as they were. 3,117 histories with no repeats, most
  with mistyped words, got the same report from the build before repeats (3128497). So did the 1,081
  of them with no interval or `--on`, from the build before intervals (62e5e3c).
- The real clock in 598 zones, with the machine set to another: a pass now, 20 seconds ahead and
  yesterday, a repair that's about to end, and `--on` for three days. All agreed with Python but the
  13 in question 13.
- Control, space and formatting characters in a comment, with a failure after them. No kind of line
  break hides a record. Also times with offsets, odd file names and unknown options.
- A history that's saved over and over during 6,000 runs, in place and by renaming, which never gave
  a false clearance. A long report to a slow, non-blocking pipe arrived whole.
- 300,000 uses of one name, fixes of one defect, dependencies of one defect and levels of assembly,
  and a million problems. Each took at most about 1 s and 250 MB.

### For the owner to decide

The nine questions above still stand. The ride is the same here, with `component pad in brakes`.

These can give CLEARED:

10. **Moving a part rewrites its past.** `2026-12-05 repair R1 touches pad` undermines `stop`. If
    the pad is then taken out of `brakes` in the ride file, as when it becomes a spare, the ride is
    cleared with no new pass. Should README.md say to keep the old `in` until after the retest?
11. **Joining exports can hide a record in a comment.** If one ends with a comment and no line
    break, `cat` makes `# end of export2026-12-02 fail stop`, and the failure is lost with no
    warning.
12. **No date is too old.** `0027-01-05 fail stop` is taken to be before the pass. That's like
    question 1, but here the mistake is certain.
13. **The zones' rules are built in, and README.md doesn't say to rebuild when they change.** The
    program's copy (2026f) and Python's older one (2025b) already disagree about the time now in 13
    zones, such as Vancouver, Winnipeg, Havana and Casablanca. The newer is presumably right, but
    that couldn't be checked offline. A stale copy could accept a pass that's still in the future,
    or refuse one that was just made.

These give BLOCKED:

14. **Retiring or renaming a test blocks the ride once for each of its old results,** with
    ``there's no record of test `old` ``, until the history is edited. That makes question 3's
    advice costly. One mistyped interval does the same, until it's mended.
15. **Ordinary pasted text gets puzzling problems.** A no-break or zero-width space after a name
    gives what looks like ``there's no record of test `stop` ``. A second export's byte-order mark
    gives what looks like `` `2026-12-01T10:00` isn't a time ``. A note can't have an inch mark, as
    in `"new 3/4" bolt"`. A note on the `ride` line becomes part of the ride's name, and `end "ok"`
    gets `` `end` isn't a time ``.
16. **A vague failure hides a certain one from the report.** With `2026-11-30..2026-12-05 fail stop`
    and `2026-12-03T09:00 fail stop`, the only reason is that the first `can't be put in order with
    that pass`. That reads like a matter of paperwork, though the test certainly failed since.
17. **The report grows as the needed tests times the repairs that undermine them.** With every test
    covering the whole ride and last passed before every repair, 30 tests and 2,000 repairs print
    60,000 lines. 500 and 20,000 print 644 MB, in 4.5 s and 2 GB of memory, where README.md's ride
    with as many takes 95 MB.
