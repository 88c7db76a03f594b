apprentice,start
Ana,2026-01-05
Ben,2026-01-05
Cy,2026-02-02
