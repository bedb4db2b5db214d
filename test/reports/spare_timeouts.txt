robots ada bo cy
duration 6m
timeout-step 1m
link * -> *
at 10s restart bo
at 14s restart bo
at 18s restart bo
at 22s restart cy
at 26s restart cy
at 30s restart cy
at 1m cut ada -> *
at 1m10s link ada -> *
at 2m replace cy
at 3m crash ada
