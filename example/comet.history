ride Comet
2026-11-16T09:00 pass weld-survey
end
