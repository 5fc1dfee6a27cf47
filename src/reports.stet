// Puts a verdict into words.
part proofs/reports

import printf
import time { Date }
import ./characters { show_invisible }
import ./defects { Finding }
import ./rides { Defect, Problem, Repair, Ride, Test }
import ./standings { is_best_pass, undermines }
import ./statuses { Discounted, Status }
import ./times { When }
import ./verdicts { Verdict, judge }

const names_per_row = 10

pub data FileNames { ride: Str, history: Str }

pub fn report(ride: Ride, verdict: Verdict, files: FileNames) -> Text {
  claim result.starts_with("CLEARED") == verdict.is_cleared
  claim if verdict.is_cleared and verdict.holds_through is some(last) {
    result.contains(holds_through_line(last))
  }

  claim every at in verdict.unfinished_repairs { result.contains(repair_entry(ride.repairs[at])) }
  claim every at in verdict.open_defects {
    if verdict.findings[at].only_waits_for_tests {
      result.contains(ride.defects[at].name)
    } else {
      result.contains(defect_entry(ride, ride.defects[at], verdict.findings[at]))
    }
  }

  claim every at in verdict.needed_tests {
    result.contains(test_entry(ride, ride.tests[at], verdict.statuses[at]))
  }

  name = ride.name else "the ride"
  on = verdict.on.map(day => " on {day}") else ""
  details = details_of(ride, verdict, files)
  if verdict.is_cleared {
    holds_through = verdict.holds_through.map(last => holds_through_line(last)) else ""
    "CLEARED: {name} may reopen{on}.\n{holds_through}{details}"
  } else {
    "BLOCKED: {name} may not reopen{on}.\n{details}"
  }
}

fn holds_through_line(last: Date) -> Text {
  "This holds through {last}, unless the records change.\n"
}

pub fn unreadable(reason: Str) -> Text {
  "BLOCKED: the records can't be read.\n\n  {printf.replace_control_chars(reason)}\n"
}

fn details_of(ride: Ride, verdict: Verdict, files: FileNames) -> Text {
  claim every at in verdict.unfinished_repairs { result.contains(repair_entry(ride.repairs[at])) }
  claim every at in verdict.open_defects {
    if verdict.findings[at].only_waits_for_tests {
      result.contains(ride.defects[at].name)
    } else {
      result.contains(defect_entry(ride, ride.defects[at], verdict.findings[at]))
    }
  }

  claim every at in verdict.needed_tests {
    result.contains(test_entry(ride, ride.tests[at], verdict.statuses[at]))
  }

  problems = ride.problems.map(problem => problem_entry(problem, files))
  section("Problems in the records (until they're mended, the lists below may be wrong)", problems)
    + section("Repairs not finished", repair_entries(ride, verdict))
    + section("Open defects", defect_entries(ride, verdict))
    + section("Tests still needed", test_entries(ride, verdict, verdict.needed_tests))
    + section("Open defects that only wait for those tests", rows_of(waiting_names(ride, verdict)))
    + section("Tests that count", test_entries(ride, verdict, verdict.counting_tests))
    + totals(ride, verdict)
}

fn repair_entries(ride: Ride, verdict: Verdict) -> List<Text> {
  verdict.unfinished_repairs.map(at => repair_entry(ride.repairs[at]))
}

fn defect_entries(ride: Ride, verdict: Verdict) -> List<Text> {
  in_full = verdict.open_defects.filter(at => not verdict.findings[at].only_waits_for_tests)
  oldest_first(ride, in_full).map(at => defect_entry(ride, ride.defects[at], verdict.findings[at]))
}

fn waiting_names(ride: Ride, verdict: Verdict) -> List<Text> {
  waiting = verdict.open_defects.filter(at => verdict.findings[at].only_waits_for_tests)
  oldest_first(ride, waiting).map(at => ride.defects[at].name)
}

fn oldest_first(ride: Ride, defects: [Size]) -> List<Size> {
  defects.sorted_by(at => (ride.defects[at].when.earliest, ride.defects[at].name[..]))
}

fn test_entries(ride: Ride, verdict: Verdict, tests: [Size]) -> List<Text> {
  tests.map(at => test_entry(ride, ride.tests[at], verdict.statuses[at]))
}

fn totals(ride: Ride, verdict: Verdict) -> Text {
  closed = ride.defects.size - verdict.open_defects.size
  skipped = ride.repeats_skipped
  repeats = if skipped == 0 { "" } else { "Repeated lines skipped: {skipped}\n" }
  "\nDefects closed: {closed} of {ride.defects.size}\n{repeats}"
}

fn section(title: Str, entries: [Text]) -> Text {
  claim every each in entries { result.contains(each) }

  if entries.is_empty() { "" } else { "\n{title}:\n{entries.join("")}" }
}

fn entry(heading: Str, reasons: [Text]) -> Text {
  claim result.starts_with("  {heading}\n")
  claim every reason in reasons { result.contains("    - {reason}\n") }

  lines = reasons.map(reason => "    - {reason}\n")

  "  {heading}\n{lines.join("")}"
}

fn rows_of(names: [Text]) -> List<Text> {
  claim every name in names {
    any row in result { row.contains(name) }
  }

  groups = names.chunks(names_per_row).list()
  prove groups.flat_map(group => group) == names
  groups.map(group => row_of(group))
}

fn row_of(names: [Text]) -> Text {
  claim every name in names { result.contains(name) }

  "  {names.join(", ")}\n"
}

fn problem_entry(problem: Problem, files: FileNames) -> Text {
  file = printf.replace_control_chars(match problem.source {
    :ride_file => files.ride
    :history_file => files.history
  })

  place = if problem.line_number is some(line_number) { "{file}:{line_number}" } else { file }
  entry("{place}: {show_invisible(problem.message)}", [])
}

fn repair_entry(repair: Repair) -> Text {
  claim result.starts_with("  {repair.name} to ")

  entry(
    "{repair.name} to {repair.touches_as_written} ({repair.when.written}){quoted(repair.note)}",
    [],
  )
}

fn defect_entry(ride: Ride, defect: Defect, finding: Finding) -> Text {
  claim result.starts_with("  {defect.name} on ")

  var reasons = if finding.is_repaired { [] } else { unrepaired_reasons(ride, defect) }
  if retest_reason(ride, finding) is some(reason) { reasons.push(reason) }
  for at in finding.waiting_for {
    reasons.push("it depends on {ride.defects[at].name}, which is open")
  }

  if defect.has_missing_dependency { reasons.push("it depends on a defect that has no record") }

  part = defect.component.map(at => ride.components.list[at].name) else "an unknown component"
  entry("{defect.name} on {part}, found {defect.when.written}{quoted(defect.note)}", reasons)
}

fn unrepaired_reasons(ride: Ride, defect: Defect) -> List<Text> {
  if defect.fixes.is_empty() { return ["it hasn't been repaired"] }
  defect.fixes.map(at => {
    fix = ride.repairs[at]
    order = if fix.when.is_before(defect.when) { "is before" } else { too_vague }
    "repair {fix.name} ({fix.when.written}) {order} the time that it was found"
  })
}

fn retest_reason(ride: Ride, finding: Finding) -> Text? {
  if finding.covering.is_empty() { return "no test covers its component" }
  if not finding.is_repaired {
    return "it needs a pass after a repair, from {any_of(ride, finding.covering)}"
  }

  match finding.retest {
    :passed => none
    :needed => "it needs a pass that counts, from {any_of(ride, finding.covering)}"
    :outweighed(at, failure) =>
      "it needs a pass after the failure of {ride.tests[at].name} ({failure.written})"
  }
}

fn any_of(ride: Ride, tests: [Size]) -> Text { tests.map(at => ride.tests[at].name).join(" or ") }

fn test_entry(ride: Ride, test: Test, status: Status) -> Text {
  claim result.starts_with("  {test.name}")
  claim if status is :discounted(why) { result == discounted_entry(ride, test, why) }

  match status {
    :counts(pass, last_good_day) => {
      good_through = last_good_day.map(last => ", good through {last}") else ""
      entry("{test.name}, passed {pass.written}{good_through}", [])
    }
    :no_result => entry(test.name, ["it has no recorded result"])
    :never_passed(failure) =>
      entry(test.name, ["it failed ({failure.written}), and has never passed"])
    :discounted(why) => discounted_entry(ride, test, why)
  }
}

fn discounted_entry(ride: Ride, test: Test, why: Discounted) -> Text {
  claim result.starts_with("  {test.name}, whose pass ({why.pass.written})")
  claim every at in why.repairs { result.contains("    - repair {ride.repairs[at].name} to ") }

  claim if why.failure is some(failure) and why.pass.latest < failure.earliest {
    result.contains("    - a failure ({failure.written}) came after that pass\n")
  }

  var reasons = List<Text>()
  if why.failure is some(failure) {
    reasons.push("a failure ({failure.written}) {order_against(failure, why.pass)}")
  }

  is_exposed = ride.components.overlapping(test.covers)
  reasons += why.repairs.map(at => repair_reason(ride, ride.repairs[at], is_exposed, why.pass))
  if why.expiry is some(expiry) {
    reasons.push(
      "it's due every {expiry.interval.written}, "
        + "and that pass is only good through {expiry.last_good_day}"
    )
  }

  text = entry("{test.name}, whose pass ({why.pass.written}) doesn't count", reasons)

  prove every at in why.repairs {
    every reason in reasons {
      if reason.starts_with("repair {ride.repairs[at].name} to ") {
        text.contains("    - repair {ride.repairs[at].name} to ")
      }
    }
  } by {
    start_is_found_too(text, "    - {reason}\n", "    - repair {ride.repairs[at].name} to ")
  }

  text
}

// Names just the components that `is_exposed` flags, which are those whose repair disturbs the
// test.
fn repair_reason(ride: Ride, repair: Repair, is_exposed: [Bool], pass: When) -> Text {
  claim result.starts_with("repair {repair.name} to ")

  parts =
    repair.touches.filter(part => is_exposed[part]).map(part => ride.components.list[part].name)
  "repair {repair.name} to {parts.join(", ")} ({repair.when.written}) "
    + "{order_against(repair.when, pass)}{quoted(repair.note)}"
}

const too_vague = "can't be put in order with"

// For an event that isn't certainly before the pass.
fn order_against(event: When, pass: When) -> Text {
  if pass.is_before(event) { "came after that pass" } else { "{too_vague} that pass" }
}

fn quoted(note: Str) -> Text {
  if note.is_empty() { "" } else { ": \"{note}\"" }
}

// Whether the entry shows the test's latest pass, and names each repair that undermines that. If
// the test has certainly failed since, it has to say so.
spec fn says_why(text: Str, ride: Ride, test: Test) -> Bool {
  any shown in test.passes {
    is_best_pass(shown, test)
      and text.starts_with("  {test.name}, whose pass ({shown.written})")
      and (every repair in ride.repairs {
        if undermines(ride, repair, test, shown) { text.contains("    - repair {repair.name} to ") }
      })
      and every failure in test.failures {
        if shown.latest < failure.earliest {
          any named in test.failures {
            shown.latest < named.earliest
              and failure.latest <= named.latest
              and text.contains("    - a failure ({named.written}) came after that pass\n")
          }
        }
      }
  }
}

pub proof fn needed_test_says_why(ride: Ride, on: Date?, at: Size) {
  require at < ride.tests.size, ride.tests[at].passes.size > 0
  claim if judge(ride, on) returns verdict {
    if test_entry(ride, ride.tests[at], verdict.statuses[at]) returns text {
      if verdict.needed_tests.has(at) { says_why(text, ride, ride.tests[at]) }
    }
  }
}
