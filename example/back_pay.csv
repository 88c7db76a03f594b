apprentice,date,amount
Ben,2026-03-13,32.00
