# The desktop of desktop.txt, where audio and video have to finish each run on time.

# These respond to people and devices.
editor:   run 800us, wait 90ms, run 1.5ms, wait 140ms, run 6ms, wait 210ms, repeat 45
audio:    run 300us, wait 9.7ms, repeat 2000, deadline 5ms
video:    start 1s, run 7ms, wait 26ms, run 4ms, wait 29ms, repeat 280, deadline 33ms
browser:  start 500ms, run 3ms, wait 120ms, run 45ms, wait 700ms, repeat 22

# These want all the time that they can get, and are honest about it.
compiler: start 2s, run 350ms, wait 4ms, repeat 10
backup:   start 4s, run 3s

# This one does the backup's work, but yields 20us before each turn would end.
miner:    start 4s, run 3s, dodge 20us
