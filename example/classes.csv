apprentice,date,hours
Ana,2026-01-08,3
Ana,2026-01-22,3
Ana,2026-02-19,3
Ben,2026-01-08,3
Ben,2026-01-22,3
