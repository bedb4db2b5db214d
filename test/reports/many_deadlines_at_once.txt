robots ada bo
duration 12s
timeout 300ms
accusation-margin 2
