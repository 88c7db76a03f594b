apprentice,date,category,hours
Ana,2026-01-05,wiring,8
Ana,2026-01-12,wiring,8
Ana,2026-01-19,wiring,8
Ana,2026-01-26,wiring,8
Ana,2026-01-27,blueprint reading,8
Ana,2026-02-09,wiring,8
Ana,2026-02-10,wiring,8
Ana,2026-02-16,wiring,8
Ana,2026-02-23,wiring,8
Ana,2026-03-02,wiring,8
Ana,2026-03-09,blueprint reading,8
Ana,2026-04-01,wiring,4
Ben,2026-01-06,wiring,8
Ben,2026-01-13,wiring,8
Ben,2026-01-20,wiring,8
Ben,2026-01-27,wiring,8
Ben,2026-02-03,wiring,4
Ben,2026-02-06,blueprint reading,2
Ben,2026-02-10,wiring,8
Ben,2026-02-17,wiring,8
Cy,2026-02-02,wiring,8
Cy,2026-02-03,wiring,8
