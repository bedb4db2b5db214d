robots a b c
link * -> *
at 5s cut * <-> a
at 2m cut * <-> b
at 2m replace c
at 2m link a <-> c
at 2m10s link * -> *
