robots a b c
duration 2h
link * -> *
at 1m crash b
at 31m restart b
at 32m crash c
at 62m restart c
at 90m cut * -> *
