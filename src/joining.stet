// Makes a ride, by joining the names in the history's records to the plan and to each other.
part proofs/joining

import graph
import zone { Zone }
import ./components { Components }
import ./events { DefectLine, RepairLine, ResultLine, says_defect_line, says_repair_line }
import ./formats { is_whole_file, records_in }
import ./history { History, history_of, is_defect_or_repair }
import ./lines
import ./matching {
  are_defects_named, are_fixes_in_time, are_named, are_same_tests, matches_history, says_defect,
  says_repair,
}
import ./names { Referrer, no_record }
import ./ordering
import ./plans { Plan }
import ./rides { Defect, Problem, Repair, Ride, Source, Test }
import ./times { When }

const source = Source.history_file

spec fn are_in_dependency_order(defects: [Defect]) -> Bool {
  every at, defect in defects {
    every other in defect.depends_on { other < at }
  }
}

// Keeps all that can be understood, so that a ride with problems in its records still gets a
// report.
pub fn read_ride(plan: Plan, text: Str, now: Moment) -> Ride {
  proved require plan.is_ready()
  claim result.name == plan.name and result.components == plan.components and result.read_at == now
  claim result.today == plan.clocks.to_local(now).date
  claim are_same_tests(result.tests, plan.tests.values())
  claim if result.problems.size == 0 {
    plan.problems.size == 0
      and (if plan.name is some(name) { is_whole_file(text, name) })
      and matches_history(records_in(text), result, plan.clocks, now)
      and are_fixes_in_time(result.defects, result.repairs)
  }

  // Each defect or repair line is counted once, either as a record or as a repeat.
  claim if result.problems.size == 0 {
    result.defects.size + result.repairs.size + result.repeats_skipped
      == records_in(text).count(record => is_defect_or_repair(record))
  }

  // So only a circle, which is a problem, can keep a defect open by its place in the list.
  claim if result.problems.size == 0 { are_in_dependency_order(result.defects) }

  var problems = plan.problems
  file = lines.read_file(text, source, edit problems)
  history = history_of(file.records, plan.clocks, now, edit problems)
  if plan.name is some(planned) and file.ride_name is some(recorded) and planned != recorded {
    problems.push(source.problem(none, "it's the history of `{recorded}`, and not of `{planned}`"))
  }

  tests = tests_with_results(plan, history, edit problems)
  repairs = repairs_of(plan, history, edit problems)
  var as_written = defects_of(plan, history, edit problems)
  spec unfixed = as_written
  add_fixes(edit as_written, plan, history, repairs, edit problems)

  // With their fixes, the defects still say what their lines do.
  proof if problems.size == 0 {
    fixes_keep_defects(history, unfixed, as_written, plan.components)
  }

  defects = in_dependency_order(as_written, history, edit problems)
  problems.sort_by(each => (Int(each.source), each.line_number else 0))
  ride = Ride {
    name: plan.name,
    read_at: now,
    today: plan.clocks.to_local(now).date,
    components: plan.components,
    tests,
    repairs,
    defects,
    problems,
    repeats_skipped: history.repeats_skipped,
  }

  proof if ride.problems.size == 0 {
    lookups_keep_records(records_in(text), history, ride, plan.clocks, now)
  }

  ride
}

fn tests_with_results(plan: Plan, history: History, edit problems: List<Problem>) -> List<Test> {
  proved require plan.is_ready()
  claim problems.size >= old problems.size
  claim are_same_tests(result, plan.tests.values()) and have_only_results(result, history.results)
  claim if problems.size == 0 { keep_results(result, history.results) }

  // Each test with no record adds one problem, on the line of its first result.
  claim problems.map(each => each.line_number)
    == (old problems).map(each => each.line_number)
      + first_lines_of_unknown_tests(plan, history.results)

  var tests = plan.tests.values(), unknown = Map<Text, UnknownTest>()
  for done, outcome in history.results {
    invariant unknown.values().map(each => some(each.line_number))
      == first_lines_of_unknown_tests(plan, history.results[..done])
    invariant every name: Text {
      unknown.has(name)
        == (not plan.tests.has(name)
          and any above in history.results[..done] { above.test == name })
    }

    invariant if unknown.size == 0 { keep_results(tests, history.results[..done]) }

    at = plan.tests.position(outcome.test) else {
      first = UnknownTest { line_number: outcome.line_number }
      unknown.get_or_insert(outcome.test, first).results += 1
      continue
    }

    if outcome.has_passed {
      tests[at].passes.push(outcome.when)
    } else {
      tests[at].failures.push(outcome.when)
    }
  }

  problems += unknown.map((name, test) => unknown_test_problem(name, test))
  tests
}

// A test that has results, but no record. The line is that of its first result.
data UnknownTest { line_number: Int, results: Int = 0 }

fn unknown_test_problem(name: Str, test: UnknownTest) -> Problem {
  count = if test.results > 1 { " ({test.results} results)" } else { "" }
  source.problem(test.line_number, no_record("test", name) + count)
}

fn repairs_of(plan: Plan, history: History, edit problems: List<Problem>) -> List<Repair> {
  proved require plan.is_ready()
  claim problems.size >= old problems.size
  claim if problems.size == 0 { has_repairs(history, result, plan.components) }

  history.repairs.map((name, written) => repair_of(name, written, plan, edit problems))
}

fn repair_of(name: Str, written: RepairLine, plan: Plan, edit problems: List<Problem>) -> Repair {
  proved require plan.is_ready()
  claim problems.size >= old problems.size
  claim result.name == name and result.when == written.when
  claim if problems.size == 0 { are_named(plan.components, result.touches, written.touches) }

  referrer = Referrer { source, line_number: written.line_number }
  touches =
    referrer.find_all("component", written.touches, part => plan.position_of(part), edit problems)
  Repair {
    name,
    when: written.when,
    touches,
    touches_as_written: written.touches.join(", "),
    note: written.note,
  }
}

// The defects are in the history's order, and have no fixes yet.
fn defects_of(plan: Plan, history: History, edit problems: List<Problem>) -> List<Defect> {
  proved require plan.is_ready()
  claim problems.size >= old problems.size
  claim result.size == history.defects.size
  claim every at, defect in result {
    defect.name == history.defects.key_at(at) and defect.fixes.size == 0
  }

  claim if problems.size == 0 { has_defects(history, result, plan.components) }

  var defects = List<Defect>()
  for at in 0..history.defects.size {
    invariant problems.size >= old problems.size and defects.size == at

    invariant if problems.size == 0 {
      every done, defect in defects {
        is_found(history, defect, history.defects.value_at(done), plan.components)
      }
    }

    written = history.defects.value_at(at)
    referrer = Referrer { source, line_number: written.line_number }
    depends_on = referrer.find_all(
      "defect",
      written.depends_on,
      name => history.defects.position(name),
      edit problems,
    )
    component =
      referrer.find("component", written.component, part => plan.position_of(part), edit problems)
    defects.push(Defect {
      name: history.defects.key_at(at),
      when: written.when,
      component,
      fixes: [],
      has_missing_dependency: depends_on.size < written.depends_on.size,
      depends_on,
      note: written.note,
    })
  }

  defects
}

fn add_fixes(
  edit defects: [Defect],
  plan: Plan,
  history: History,
  repairs: [Repair],
  edit problems: List<Problem>,
) {
  proved require defects.size == history.defects.size
  proved require every at, defect in defects {
    defect.name == history.defects.key_at(at) and defect.fixes.size == 0
  }

  claim problems.size >= old problems.size
  claim differ_only_in_fixes(defects, old defects)
  claim if problems.size == 0 and repairs.size == history.repairs.size {
    has_fixes(history, defects)
  }

  claim if problems.size == 0 { are_fixes_in_time(defects, repairs) }

  for repair_at, repair in repairs {
    invariant every defect in defects {
      every fix in defect.fixes { fix < repair_at }
    }

    written = history.repairs.value_at(repair_at)
    if written.fixes.is_empty() { continue }

    referrer = Referrer { source, line_number: written.line_number }
    work = Work { touched: Set.of(repair.touches), around: around(plan, repair.touches) }
    for named, name in written.fixes {
      invariant if problems.size == 0 {
        every done in 0..repair_at {
          are_fixed_by(history, defects, done, history.repairs.value_at(done).fixes)
        }
      }

      invariant if problems.size == 0 {
        are_fixed_by(history, defects, repair_at, written.fixes[..named])
      }

      at = referrer.find("defect", name, each => history.defects.position(each), edit problems)
        else continue
      if defects[at].component is some(part) and not work.is_on(plan, part) {
        part_name = plan.components.list[part].name
        message = "{repair.name} fixes {name}, but doesn't touch its component `{part_name}`"
        problems.push(source.problem(written.line_number, message))
        continue
      }

      // One of the dates is mistyped, so the work may really be later than any pass.
      if repair.when.is_before(defects[at].when) {
        message = "{repair.name} fixes {name}, but is dated before it was found"
        problems.push(source.problem(written.line_number, message))
      }

      defects[at].fixes.push(repair_at)
    }
  }
}

// What a repair touched, without and with the assemblies around that.
data Work { touched: Set<Size>, around: Set<Size> }

// Whether the repair touched the component, a part inside it or an assembly around it. If a fix
// didn't, one of its names is probably mistyped, and the tests of what it really touched would
// stand.
fn Work.is_on(self, plan: Plan, component: Size) -> Bool {
  @around.has(component) or around(plan, [component]).has_any(@touched)
}

// Returns `parts` and every assembly that holds one of them, at any depth.
fn around(plan: Plan, parts: [Size]) -> Set<Size> {
  graph.reachable(parts, at => plan.components.list[at].assemblies)
}

fn in_dependency_order(
  defects: [Defect],
  history: History,
  edit problems: List<Problem>,
) -> List<Defect> {
  claim problems.size >= old problems.size
  claim result.size == defects.size
  claim every components: Components {
    if has_defects(history, defects, components) { has_defects(history, result, components) }
  }

  claim if has_fixes(history, defects) { has_fixes(history, result) }
  claim if problems.size == 0 { are_in_dependency_order(result) }

  sorted = ordering.of(defects.map(defect => defect.depends_on))
  for circle in sorted.circles {
    names = circle.map(at => defects[at].name).join(", ")
    line_number = history.defects.value_at(circle[0]).line_number
    problems.push(source.problem(line_number, "defects depend on each other in a circle: {names}"))
  }

  sorted.order.map(at => Defect {
    ..defects[at],
    depends_on: defects[at].depends_on.map(other => sorted.positions[other]),
  })
}
