robots a b c
duration 1m
link * -> *
at 55s cut a -> *
at 56s restart a
