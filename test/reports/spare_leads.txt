robots ada bo cy
duration 4m
link * -> *
at 20s crash bo
at 50s restart bo
at 1m10s crash cy
at 1m40s restart cy
at 3m replace ada
