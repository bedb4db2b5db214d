robots ada bo cy
duration 2m
link * -> *
at 1m replace ada
