// All that the records say about a ride. Records refer to each other by position in these lists.
import time { Date }
import ./components { Components }
import ./intervals { Interval }
import ./times { When }

pub data Test {
  name: Text,
  covers: List<Size>,
  interval: Interval? = none,  // none if its passes never run out
  passes: List<When>,
  failures: List<When>,
}

pub fn Test.last_good_day(self, pass: When) -> Date? { (try @interval).last_good_day(pass.day) }

pub data Repair {
  name: Text,
  when: When,
  touches: List<Size>,
  touches_as_written: Text = "",  // for the report, with any names that have no record
  note: Text = "",
}

pub data Defect {
  name: Text,
  when: When,
  component: Size?,   // none if it names one that has no record
  fixes: List<Size>,  // the repairs that name it
  depends_on: List<Size>,
  has_missing_dependency: Bool = false,  // it also depends on a defect that has no record
  note: Text = "",
}

pub type Source = ride_file | history_file

// Something wrong with the records themselves. It has no line if it's about the whole file.
pub data Problem { source: Source, line_number: Int?, message: Text }

pub fn Source.problem(self, line_number: Int?, take message: Text) -> Problem {
  Problem { source: self, line_number, message }
}

pub data Ride {
  name: Text?,
  read_at: Moment,
  today: Date,  // the day of `read_at`, on the ride's clocks
  components: Components,
  tests: List<Test>,
  repairs: List<Repair>,
  // A defect comes after those that it depends on. Where a circle makes that impossible, it can't
  // close.
  defects: List<Defect>,
  problems: List<Problem> = [],
  repeats_skipped: Int = 0,  // lines that only repeated an earlier defect or repair
}
  where every repair in repairs {
    every part in repair.touches { part < components.list.size }
  },
    every defect in defects {
      if defect.component is some(part) { part < components.list.size }
    },
    every defect in defects {
      every fix in defect.fixes { fix < repairs.size }
    },
    every defect in defects {
      every other in defect.depends_on { other < defects.size }
    }
