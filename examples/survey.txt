# Five robots on a twenty-minute survey. Most of their links work in only one direction.
robots ada bo cy di eve
duration 20m
heartbeat 2s
timeout 6s
seed 1

# A ring, which is noisy at ada's end, and two shortcuts.
link ada -> bo  delay 400ms..1.2s loss 45%
link bo  -> cy  delay 300ms..600ms loss 10%
link cy  -> di  delay 300ms..600ms loss 5% echo 20%
link di  -> eve delay 500ms..900ms loss 10%
link eve -> ada delay 400ms..1.2s loss 30%
link cy  -> *   delay 600ms..1s loss 5%
link eve -> bo  delay 600ms..1s loss 15%

# cy loses power, and di can just reach bo in its place.
at 6m crash cy
at 6m link bo <-> di delay 800ms..1.4s loss 20%
at 9m restart cy

# di dives below a warm layer. It still hears the others, but they don't hear it.
at 13m cut di -> *
at 13m link cy <-> eve delay 600ms..1s loss 10%
at 16m link di -> eve delay 500ms..900ms loss 10%
