# Notes

## Open questions about the spec

- **Does a closed defect stay closed?** We say no. The pass that closed it "stops counting" after a
  later repair, so the defect is listed as open again until a covering test passes.
- **Does a repair to a whole assembly touch the parts inside it?** We say yes, since the record
  leaves that in doubt. To keep the other parts' tests, name only the parts that were worked on.
- **Does a failure outweigh the pass of a different test?** For closing a defect, yes, if both tests
  cover the defect's component. A required test is judged by its own results.
- **Must a defect be retested after the defects that it depends on have closed?** We say no. They
  only have to be closed too.
- **Does a repair to a component that no test covers block the ride?** We say no, because all
  inspection requirements come from the user. A defect on such a component can never close.
- **Does a pass expire with age?** We say no, for the same reason.

## Rules that must always hold

1. The ride is cleared only if every required test has a pass that counts, and every defect is
   closed.
2. A pass never counts once a later repair has touched anything that it covered, however deep inside
   an assembly, and the report names that repair.
3. A newer failure always outweighs an older pass.
4. A defect closes only after it has been repaired, a covering test has passed since, and every
   defect that it depends on has closed.
5. Doubt keeps the ride closed: missing records, circular dependencies and times too vague to put in
   order never give a clearance.
6. A blocked verdict lists every open defect and every test that's still needed.
