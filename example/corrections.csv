apprentice,date,category,hours,corrected_on
