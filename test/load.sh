#!/bin/sh
# Plays the whole load, and compares its checksums of every count, odds and drawn deal with those
# that were recorded. A later version may draw other deals, but its counts and odds can't change.
set -eu
mkdir -p tmp
stet build load/main.stet -o tmp/load
cat > tmp/checksums.txt <<END
hearts dc856192b8b6c385 c6480c5545345492
spades d357a8c61bba31dd acdcfc300fcd1d1e
bridge_three c4ad44ba16782fa1 a23fb6e7dfc32d9f
bridge_four cb03d9335df167b0 fd6d571256ddf02f
oh_hell 3a186d5c348b0c65 3501613d7de272cf
clue 9b49119334a2037a f6d8868bb3f5445f
END
tmp/load | awk 'NF == 6 { print $1, $5, $6 }' | diff tmp/checksums.txt -
tmp/load --one-at-a-time | awk 'NF == 6 { print $1, $5, $6 }' | diff tmp/checksums.txt -
