import ./tests/helpers/records { file_of, moment, read_texts }
import ./verdicts { judge }

const plan_text = """
  ride Comet
  zone UTC
  component brakes
  component pad in brakes
  component sign
  test stop covers brakes
  test wear covers pad
  end
  """

fn report_on(records: [Text]) -> Text {
  ride = read_texts(plan_text, file_of("Comet", records), moment("2027-02-01T00:00:00Z"))
  report(ride, judge(ride), FileNames { ride: "comet.ride", history: "comet.history" })
}

test "a clearance lists the passes that it rests on" {
  expect report_on(["2027-01-01 pass stop", "2027-01-02T09:30 pass wear"]) == """
    CLEARED: Comet may reopen.

    Tests that count:
      stop, passed 2027-01-01
      wear, passed 2027-01-02T09:30

    Defects closed: 0 of 0

    """
}

test "every repair and failure that discounts a pass is named" {
  expect report_on([
    "2027-01-01 repair R-0 touches pad",
    "2027-01-02 pass stop",
    `2027-01-04 repair R-2 touches sign, pad "new pad"`,
    "2027-01-02T08:00 repair R-1 touches brakes",
    "2027-01-03 fail stop",
    "2027-01-03 fail wear",
  ]) == """
    BLOCKED: Comet may not reopen.

    Tests still needed:
      stop, whose pass (2027-01-02) doesn't count
        - a failure (2027-01-03) came after that pass
        - repair R-1 to brakes (2027-01-02T08:00) can't be put in order with that pass
        - repair R-2 to pad (2027-01-04) came after that pass: "new pad"
      wear
        - it failed (2027-01-03), and has never passed

    Defects closed: 0 of 0

    """
}

test "each open defect says what it's waiting for" {
  expect report_on([
    `2027-01-01 defect D-1 on pad "worn"`,
    "2027-01-01 defect D-2 on brakes depends-on D-3, D-9",
    "2027-01-03 defect D-3 on sign",
    "2027-01-02 defect D-4 on pda",
    "2027-01-02 repair R-1 touches brakes, sign fixes D-1, D-2, D-3",
    "2027-01-03T10:00 repair R-2 touches sign fixes D-3",
    "2027-01-04 pass wear",
    "2027-01-05 fail stop",
  ]) == """
    BLOCKED: Comet may not reopen.

    Problems in the records (until they're mended, the lists below may be wrong):
      comet.history:3: there's no record of defect `D-9`
      comet.history:5: there's no record of component `pda`
      comet.history:6: R-1 fixes D-3, but is dated before it was found

    Open defects:
      D-1 on pad, found 2027-01-01: "worn"
        - it needs a pass after the failure of stop (2027-01-05)
      D-2 on brakes, found 2027-01-01
        - it needs a pass that counts, from stop
        - it depends on D-3, which is open
        - it depends on a defect that has no record
      D-4 on an unknown component, found 2027-01-02
        - it hasn't been repaired
        - no test covers its component
      D-3 on sign, found 2027-01-03
        - repair R-1 (2027-01-02) is before the time that it was found
        - repair R-2 (2027-01-03T10:00) can't be put in order with the time that it was found
        - no test covers its component

    Tests still needed:
      stop
        - it failed (2027-01-05), and has never passed

    Tests that count:
      wear, passed 2027-01-04

    Defects closed: 0 of 4

    """
}

test "a defect that awaits its repair names the tests that will be needed" {
  text = report_on(["2027-01-01 defect D-1 on pad", "2027-01-02 pass wear"])
  expect text.contains("- it needs a pass after a repair, from stop or wear\n")
  expect text.contains("  stop\n    - it has no recorded result\n")
}

test "an unfinished repair comes after the problems, with even the names that have no record" {
  expect report_on([
    "2027-01-01 pass stop",
    "2027-01-01 pass wear",
    "2027-01-31..2027-02-02 repair R-1 touches sing, sign",
    "2027-01-31..2027-02-01 repair R-2 touches sign",
    "2027-02-02..2027-02-03 repair R-3 touches sign",
  ]) == """
    BLOCKED: Comet may not reopen.

    Problems in the records (until they're mended, the lists below may be wrong):
      comet.history:4: there's no record of component `sing`
      comet.history:6: 2027-02-02..2027-02-03 is in the future

    Repairs not finished:
      R-1 to sing, sign (2027-01-31..2027-02-02)

    Tests that count:
      stop, passed 2027-01-01
      wear, passed 2027-01-01

    Defects closed: 0 of 0

    """
}

test "a full row of names has no comma at its end, and no empty row after it" {
  names = List.filled_by(20, n => "{n}")
  expect rows_of([]).is_empty()
  expect rows_of(names)
    == ["  0, 1, 2, 3, 4, 5, 6, 7, 8, 9\n", "  10, 11, 12, 13, 14, 15, 16, 17, 18, 19\n"]
}

test "a file's name can't add a line to the report" {
  problem = Problem { source: :ride_file, line_number: 2, message: "a slip" }
  expect problem_entry(problem, FileNames { ride: "a\nCLEARED", history: "b" })
    == "  a\u{fffd}CLEARED:2: a slip\n"
}

test "of all that a line may hold, a problem shows just the invisible characters by their codes" {
  var changed = List<Text>()
  for code in u32(0)..0x20000 {
    c = Char.of(code) else continue
    if c != '\t' and c.is_unsafe_to_print() { continue }
    problem = Problem { source: :ride_file, line_number: none, message: "{c}" }
    text = problem_entry(problem, FileNames { ride: "a", history: "b" })
    if text != "  a: {c}\n" { changed.push(text) }
  }

  codes = "00A0 00AD 2000 2001 2002 2003 2004 2005 2006 2007 2008 2009 200A 200B 200C 200D "
    + "202F 2060 3000 FEFF"
  expect changed == codes.words().map(code => "  a: <U+{code}>\n")
}

test "a file's name keeps its invisible characters" {
  problem = Problem { source: :ride_file, line_number: 2, message: "a\u{a0}slip" }
  expect problem_entry(problem, FileNames { ride: "my\u{a0}ride", history: "b" })
    == "  my\u{a0}ride:2: a<U+00A0>slip\n"
}
