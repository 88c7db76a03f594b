apprentice,from,to,amount
Ana,2026-01-01,2026-01-31,800.00
Ana,2026-02-01,2026-02-28,640.00
Ana,2026-03-01,2026-03-31,352.00
Ben,2026-01-01,2026-01-31,640.00
Ben,2026-02-01,2026-02-28,440.00
Cy,2026-02-01,2026-02-28,352.00
