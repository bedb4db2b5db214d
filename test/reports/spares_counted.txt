robots ada bo cy
duration 3m
accusation-margin 1
link * -> *
replace bo
at 20s crash cy
at 1m replace cy
at 1m30s replace bo
at 1m30s replace bo
at 3m replace ada
