robots ada bo cy
duration 3m
timeout-step 20s
accusation-margin 1
link * -> *
at 10s restart cy
at 30s cut cy -> *
at 45s link cy -> *
at 1m cut cy -> *
at 1m20s link cy -> *
