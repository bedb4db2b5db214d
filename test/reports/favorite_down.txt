robots a b c
duration 1m
link * -> *
at 59s crash a
