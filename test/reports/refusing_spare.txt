robots a b c
duration 68s
link * -> *
at 1m restart a
at 66s replace a
at 66s restart b
at 66s restart b
at 66s restart c
at 66s restart c
