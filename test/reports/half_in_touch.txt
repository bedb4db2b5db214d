robots a b c d
duration 2m
link * -> *
at 30s crash d
at 1m cut c -> *
at 90s link c -> *
