#!/bin/sh
# The benchmark's game has to say and report just what it did on the first, plain machine.
set -e
stet build bench/main.stet -o tmp/large_game
tmp/large_game digest | grep -x 'digest 939987171'
