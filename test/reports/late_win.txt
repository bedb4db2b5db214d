robots a b c
link * -> *
at 4s restart a
at 6s cut * -> a
at 10s cut * <-> b
at 2m crash a
at 2m link b <-> c
