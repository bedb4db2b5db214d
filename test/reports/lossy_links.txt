robots a b c
duration 10m
seed 7
link * -> * delay 200ms..3s loss 70% echo 20%
link c -> * delay 300ms..900ms loss 5%
at 6m crash c
