#!/bin/sh
# One repair touches 40,000 parts, and fixes a defect on each and as many on their assembly. That
# takes well under a second, unless the work grows as the parts times the defects.
set -eu

awk 'BEGIN {
  print "ride Large\nzone UTC\ncomponent track\ntest walk covers track"
  for (i = 0; i < 40000; i++) printf "component c%d in track\n", i
  print "end"
}' > ride

awk 'BEGIN {
  print "ride Large"
  for (i = 0; i < 80000; i++) {
    printf "2020-01-01 defect D%d on %s\n", i, i < 40000 ? "c" i : "track"
  }
  printf "2020-01-02 repair overhaul touches c0"
  for (i = 1; i < 40000; i++) printf ", c%d", i
  printf " fixes D0"
  for (i = 1; i < 80000; i++) printf ", D%d", i
  print "\n2020-01-03 pass walk\nend"
}' > history

timeout 20 "$PROGRAM" ride history > out
grep -qx 'Defects closed: 80000 of 80000' out

# Nor does it grow that way if the repair is repeated, and many short lines use its name again.
{
  sed '$d' history
  grep overhaul history
  awk 'BEGIN { for (i = 0; i < 40000; i++) printf "2020-01-02 repair overhaul touches c%d\n", i }'
  echo end
} > reused
code=0
timeout 20 "$PROGRAM" ride reused > out || code=$?
[ "$code" = 1 ]
[ "$(grep -c "there's already a repair" out)" = 40000 ]
grep -qx 'Repeated lines skipped: 1' out
