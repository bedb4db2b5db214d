robots a b c
duration 3m
link * -> *
at 1m cut * -> c
