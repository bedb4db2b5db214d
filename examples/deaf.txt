# After three minutes, di's receiver fails. Everyone still hears di, but no vote can reach it.
robots ada bo cy di
duration 10m

link * -> * delay 300ms..900ms loss 10%
at 3m cut * -> di

# With this line, di blames itself for the silence, and the others soon have a leader again.
# when-cut-off accuse-self
