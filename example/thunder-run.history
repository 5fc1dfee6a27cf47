ride Thunder Run
2026-12-01 defect D-1 on wheel-1 "flat spot"
2026-12-02T09:00 repair R-1 touches wheel-1 fixes D-1 "new wheel"
2026-12-02T14:00 pass loaded-run
2026-12-02T14:30 pass restraint-check
2026-12-02T15:00 pass brake-stop
2026-12-02T15:30 fail emergency-stop
2026-12-02T15:35 defect D-2 on speed-sensor "reads low"
2026-12-03T08:00 repair R-2 touches speed-sensor fixes D-2 "recalibrated"
2026-12-03 pass emergency-stop
end
