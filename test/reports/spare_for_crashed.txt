robots ada bo cy
duration 4m
link * -> *
at 1m crash cy
at 2m replace cy
