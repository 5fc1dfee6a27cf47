# Ride Reopening Gate

Decides from an amusement ride's inspection, defect and repair records whether it may reopen. The
verdict is CLEARED or BLOCKED. A blocked one lists each open defect and each test still needed, and
names the repairs that undermined a pass. It only reads the two files that it's given.

    stet build
    tmp/main example/thunder-run.ride example/thunder-run.history

```text
BLOCKED: Thunder Run may not reopen.

Open defects:
  D-2 on speed-sensor, found 2026-12-02T15:35: "reads low"
    - it needs a pass that counts, from brake-stop or emergency-stop

Tests still needed:
  brake-stop, whose pass (2026-12-02T15:00) doesn't count
    - repair R-2 to speed-sensor (2026-12-03T08:00) came after that pass: "recalibrated"
  emergency-stop, whose pass (2026-12-03) doesn't count
    - repair R-2 to speed-sensor (2026-12-03T08:00) can't be put in order with that pass: "recalibrated"

Tests that count:
  loaded-run, passed 2026-12-02T14:00
  restraint-check, passed 2026-12-02T14:30

Defects closed: 1 of 2
```

To clear it, add these above the history's `end`:

    2026-12-03T10:00 pass brake-stop
    2026-12-03T10:30 pass emergency-stop

It exits with 0 if the ride is cleared (and after `--help`), 1 if it's blocked, 2 for a wrong command
line, and 3 if the report couldn't be written.

## The files

Both are UTF-8 text. Each begins with `ride NAME` and finishes with `end`, so that another ride's
history, or a file that was cut short, is noticed. The records between may be in any order, one on
each line. A line that begins with `#` is a comment, and a record may finish with a `"note"`.

A name has no spaces, commas or quotes, and its case matters. Below, `…` is a list with commas, and
what's in brackets may be left out.

| In the ride file | |
|-|-|
| `zone America/New_York` | The time zone of the ride's clocks. |
| `component NAME [in ASSEMBLY…]` | An assembly is a component too. A part may be in several. |
| `test NAME covers COMPONENT…` | A required test. It covers all that's inside those components. |

| In the history file | |
|-|-|
| `TIME defect NAME on COMPONENT [depends-on DEFECT…]` | A defect was found. |
| `TIME repair NAME touches COMPONENT… [fixes DEFECT…]` | Any work, whether or not it was for a defect. |
| `TIME pass TEST`, `TIME fail TEST` | A test's result. |

A TIME is a day (`2026-12-03`), a minute (`2026-12-03T08:00`), a second (`2026-12-03T08:00:15`) or a
range (`2026-12-03T08:00..2026-12-04`). Use a range for work that took a while, or whose time isn't
known. **Two records are only in order if their times can't overlap,** so a pass dated `2026-12-03`
doesn't count after a repair on that day.

A line that can't be read, a name with no record or with two, a circle of defects or of assemblies,
and a time in the future each block the ride, and are reported with their line. Nothing can notice a
repair or a failure that was never written down. NOTES.md has the finer rules.

## What's proved, and what's only tested

These are proved for any records, once they've been read and their names looked up:

- The ride is cleared exactly when no problem was found in the records, it has a required test, each
  test has a pass that counts, and each defect has closed. The report begins with CLEARED just then,
  and the verdict's exit code is 0 only then.
- A pass counts exactly when it's certainly after every failure of its test, and after every repair
  that shares a part with what it covers, at any depth of assembly.
- A defect is closed exactly when it was certainly repaired after it was found, a covering test has a
  pass that counts and that's certainly after all its repairs and all failures of covering tests,
  and the defects that it depends on are on record and have closed before it in the program's order.
- The verdict holds every test that's still needed and every open defect, and no others. For each
  test it holds exactly the repairs that undermine its latest pass.
- Stated apart from those rules, in src/harms.stet: on a cleared ride, no covered part can have been
  worked on since its test passed, no test can have failed since, no defect lacks a repair or a
  later covering pass, and no defects depend on each other in a circle.

These are only tested: reading the files, times and time zones; looking up names; finding the
problems in the records; putting defects in dependency order (a slip there could keep a defect open);
and the rest of the report's text. The tests include random rides that are compared with a slow
model, from the files' text onward, and files that are cut short at every byte. That assemblies are
in order, and that a defect's and a repair's references are in range, is checked on every run.

A ride with 20,000 components, 500 tests and 240,000 records takes about half a second and 80 MB.
