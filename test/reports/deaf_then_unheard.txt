robots a b c
link * -> *
at 1m cut * -> a
at 4m link * -> a
at 6m cut a -> *
