#!/bin/sh
# Plays the whole load, and compares its checksums of every count, odds and drawn deal with those
# that were recorded. A later version may draw other deals, but its counts and odds can't change.
set -eu
mkdir -p tmp
stet build load/main.stet -o tmp/load
cat > tmp/checksums.txt <<END
hearts dc856192b8b6c385 7c8338043b594558
spades d357a8c61bba31dd 724cdaaea64caa8c
bridge_three c4ad44ba16782fa1 c2104168efe25c82
bridge_four cb03d9335df167b0 ecefc608a6d97812
oh_hell 3a186d5c348b0c65 1a152b0d1e675092
clue 9b49119334a2037a c1706e638ca4fc5f
END
tmp/load | awk 'NF == 6 { print $1, $5, $6 }' | diff tmp/checksums.txt -
tmp/load --one-at-a-time | awk 'NF == 6 { print $1, $5, $6 }' | diff tmp/checksums.txt -
