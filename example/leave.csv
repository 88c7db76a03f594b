apprentice,from,to
Ana,2026-01-28,2026-02-01
Cy,2026-02-16,
