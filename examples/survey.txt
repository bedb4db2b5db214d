# Five robots on a twenty-minute survey. Most of their links work in only one direction.
robots ada bo cy di eve
duration 20m
heartbeat 2s
timeout 6s
seed 1

# A ring, which is noisy at ada's end, and some shortcuts. cy has the strongest transmitter.
link cy  -> *   delay 600ms..1s loss 2%
link ada -> bo  delay 400ms..1.2s loss 45%
link bo  -> cy  delay 300ms..600ms loss 10% echo 20%
link di  -> eve delay 500ms..900ms loss 10%
link eve -> ada delay 400ms..1.2s loss 30%
link eve -> bo  delay 600ms..1s loss 15%

# cy loses power, and bo moves closer to di to close the ring.
at 6m crash cy
at 6m link bo <-> di delay 800ms..1.4s loss 20%
at 9m restart cy

# bo dives below a warm layer. It still hears the others, but they don't hear it.
at 13m cut bo -> *
at 14m link eve -> cy delay 600ms..1s loss 10%
at 14m link ada -> cy delay 600ms..1s loss 30%
at 17m link bo -> cy delay 300ms..600ms loss 10%
