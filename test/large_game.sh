#!/bin/sh
# The benchmark's game has to go on saying and reporting just the same, however the machine is tuned.
set -e
stet build bench/main.stet -o tmp/large_game
tmp/large_game digest > tmp/large_game.printed
grep -x 'digest 2559463728' tmp/large_game.printed

# The claims would let the compiler decline no terms at all, which the block's size would show.
size=$(sed -n 's/^compiled to \(.*\) bytes.*/\1/p' tmp/large_game.printed | tr -d ,)
test "$size" -le 23756660
