#!/bin/sh
# Runs the built program on far more records than a real ride has: 20,000 components, half of them
# nested in one chain, 500 tests, a chain of 20,000 defects with their repairs, and 200,000 results.
set -eu

awk 'BEGIN {
  print "ride Large\nzone Europe/London\ncomponent c0\ncomponent deep0 in c0"
  for (i = 1; i < 10000; i++) {
    printf "component c%d in c%d\n", i, int(i / 5)
    printf "component deep%d in deep%d\n", i, i - 1
  }
  for (i = 0; i < 500; i++) printf "test t%d covers c%d\n", i, i
  print "end"
}' > ride

awk 'BEGIN {
  print "ride Large"
  for (i = 0; i < 20000; i++) {
    needs = i < 19999 ? " depends-on D" (i + 1) : ""
    printf "2020-01-01 defect D%d on c%d%s\n", i, i % 10000, needs
    printf "2020-01-02T09:00 repair R%d touches c%d fixes D%d\n", i, i % 10000, i
  }
  for (i = 0; i < 200000; i++) {
    day = int(i / 500)
    printf "2021-%02d-%02dT08:00 %s t%d\n", day % 12 + 1, day % 28 + 1, day ? "pass" : "fail", i % 500
  }
}' > records

{ cat records; echo end; } > history
"$PROGRAM" ride history > out
grep -qx 'Defects closed: 20000 of 20000' out

# A repair at the bottom of the chain undermines the one test that covers the top.
{ cat records; echo '2022-01-01 repair late touches deep9999'; echo end; } > history
code=0
"$PROGRAM" ride history > out || code=$?
[ "$code" = 1 ]
[ "$(grep -c "doesn't count" out)" = 1 ]
grep -qF 'repair late to deep9999 (2022-01-01) came after that pass' out

# A repair to the whole ride opens every defect again, and they only wait for the 500 tests.
{ cat records; echo '2022-01-01 repair late touches c0'; echo end; } > history
code=0
"$PROGRAM" ride history > out || code=$?
[ "$code" = 1 ]
[ "$(grep -c "doesn't count" out)" = 500 ]
[ "$(grep -c ' on c' out)" = 0 ]
[ "$(grep -cE '^  (D[0-9]+, ){9}D[0-9]+$' out)" = 2000 ]
[ "$(grep -oE 'D[0-9]+' out | sort -u | wc -l)" -eq 20000 ]

# With an interval on every test, the clearance holds until their latest passes run out.
sed 's/^test .*/& every 999 years/' ride > due
{ cat records; echo end; } > history
"$PROGRAM" due history --on 3020-12-27 > out
grep -qx 'This holds through 3020-12-27, unless the records change.' out

# On the day after, every test is needed again, and no defect opens.
code=0
"$PROGRAM" due history --on 3020-12-28 > out || code=$?
[ "$code" = 1 ]
[ "$(grep -c 'only good through 3020-12-27$' out)" = 500 ]
grep -qx 'Defects closed: 20000 of 20000' out

# With all of its history pasted in again, the ride is still cleared.
{ cat records; sed 1d records; echo end; } > history
"$PROGRAM" ride history > out
grep -qx 'Defects closed: 20000 of 20000' out
[ "$(tail -n 1 out)" = 'Repeated lines skipped: 40000' ]

# With every interval mistyped, each test gets one problem for its line, and one for its results.
sed 's/^test .*/& every 7 dys/' ride > mistyped
{ cat records; echo end; } > history
code=0
"$PROGRAM" mistyped history > out || code=$?
[ "$code" = 1 ]
[ "$(grep -c 'expected an interval' out)" = 500 ]
[ "$(grep -c 'no record of test' out)" = 500 ]
[ "$(grep -c ' (400 results)$' out)" = 500 ]
