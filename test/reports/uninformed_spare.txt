robots a b c
duration 15s
link * -> * delay 3s
link a -> *
restart b
restart c
at 12s replace a
