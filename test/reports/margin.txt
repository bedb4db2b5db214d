robots ada bo cy
duration 10m
link * -> *
at 30s crash bo
at 2m30s restart bo
at 3m crash cy
at 5m restart cy
at 6m crash ada
accusation-margin 4
