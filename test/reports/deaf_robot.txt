robots ada bo cy di eve
duration 20m
when-cut-off accuse-self
accusation-margin 3
link * -> * echo 100%
at 30s cut * -> eve
at 1m crash ada
at 2m restart ada
at 3m crash bo
at 4m restart bo
at 5m crash cy
at 6m restart cy
at 7m crash di
at 8m restart di
at 9m crash ada
at 10m restart ada
at 11m crash bo
at 12m restart bo
at 13m crash cy
at 14m restart cy
at 15m crash ada
at 16m restart ada
at 17m crash bo
