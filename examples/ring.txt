robots ada bo cy
duration 6m
link ada -> bo
link bo <-> cy
link cy -> ada
at 2m crash ada
