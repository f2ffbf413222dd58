#!/bin/sh
# Plays the whole load, and compares its checksums of every count, odds and drawn deal with those
# that were recorded. A later version may draw other deals, but its counts and odds can't change.
set -eu
mkdir -p tmp
stet build load/main.stet -o tmp/load
cat > tmp/checksums.txt <<END
hearts dc856192b8b6c385 7096d2a74ee46cec
spades d357a8c61bba31dd 42bd5abb66aa2e9c
bridge_three c4ad44ba16782fa1 a23fb6e7dfc32d9f
bridge_four cb03d9335df167b0 fd6d571256ddf02f
oh_hell 3a186d5c348b0c65 894450bf84d16fc8
clue 9b49119334a2037a 6407600b9de1e962
END
tmp/load | awk 'NF == 6 { print $1, $5, $6 }' | diff tmp/checksums.txt -
tmp/load --one-at-a-time | awk 'NF == 6 { print $1, $5, $6 }' | diff tmp/checksums.txt -
