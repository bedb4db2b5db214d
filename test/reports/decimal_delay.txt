robots a b c
duration 1m
link * -> * delay .5s..0.5s
