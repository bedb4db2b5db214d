robots ada bo cy
duration 2m
when-cut-off accuse-self
link * -> *
at 1m cut * -> cy
at 1m5s replace cy
