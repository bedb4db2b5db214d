robots ada bo cy
duration 3m
when-cut-off accuse-self
accusation-margin 1000000
link * -> * echo 100%
at 1m cut * -> cy
at 2m restart bo
