robots a b c d e
duration 3m
link * -> *
at 30s cut * <-> a
at 30s cut * <-> e
at 2m link b -> e
at 2m2s cut b -> e
at 2m2s replace e
at 2m2s link a <-> e
