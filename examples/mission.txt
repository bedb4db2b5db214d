# A twelve-hour survey. Four robots each surface for half an hour, and then the leader crashes.
robots ada bo cy di eve
duration 12h
accusation-margin 10
when-cut-off accuse-self

link * -> * delay 300ms..900ms loss 10%

at 1h    crash bo
at 1h30m restart bo
at 3h    crash cy
at 3h30m restart cy
at 5h    crash di
at 5h30m restart di
at 7h    crash eve
at 7h30m restart eve

# eve's receiver fails, though everyone still hears it.
at 9h  cut * -> eve
at 10h crash ada
