robots a b c
link * -> *
at 1m cut * <-> a
at 5m crash b
at 5m replace c
at 5m link a <-> c
