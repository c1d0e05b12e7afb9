# The miner has no `dodge`, but its bursts are cut to fit a slice of 10ms.
editor: run 1ms, wait 1ms, repeat 12
miner:  run 9.9ms, repeat 400
