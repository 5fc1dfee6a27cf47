// All that the records say about a ride. Records refer to each other by position in these lists.
import ./components { Components }
import ./times { When }

pub data Test { name: Text, covers: List<Size>, passes: List<When>, failures: List<When> }

pub data Repair { name: Text, when: When, touches: List<Size>, note: Text = "" }

pub data Ride { components: Components, tests: List<Test>, repairs: List<Repair> }
  where every repair in repairs {
    every part in repair.touches { part < components.list.size }
  }
