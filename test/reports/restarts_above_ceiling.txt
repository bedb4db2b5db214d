robots ada bo cy
duration 2m
accusation-margin 1
link * -> *
at 20s crash cy
at 1m restart cy
at 1m10s restart cy
at 1m20s restart cy
