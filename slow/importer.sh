#!/bin/sh
# Adds the package to a new program, which has to be told of no guard and no endless loop, either in
# the package or in its own calls, apart from those that `stet add` is known to count. Run it from
# the project's top. Adding the package can take minutes.
# Run it after changing a proof: importers don't get proofs/, so one that needs a long search can
# pass here and fail for them.
set -eu
package=$PWD
folder=$(mktemp -d)
trap 'rm -rf "$folder"' EXIT
cd "$folder"
stet new player tool empty > /dev/null
cd player
stet add "$package" games/deals > added.txt 2>&1
grep '10 calls of `panic`, 64 unproved guards that could panic and 6 loops' added.txt ||
  { cat added.txt; exit 1; }
cat > src/main.stet <<'END'
import random
import games/deals { Deals, Evidence, Scale }
import games/deals/standard { high_card_points }

fn main() {
  var evidence = Evidence.new(0b1111, [2, 2])
  for hand in 0..evidence.hands.size {
    evidence.has_points(hand, Scale.new([0, 1, 2, 31]), 2, 2000)
    evidence.has_points(hand, high_card_points, 0, 17)
    evidence.was_dealt_points(hand, high_card_points, 0, 11)
    evidence.was_dealt_between(hand, 0b0011, 0, 64)
  }

  fitting = Deals.new(evidence)
  var deal = fitting.at(0), rng = random.new(1), nothing = List<u64>()
  fitting.draw_into(edit rng, edit deal)
  fitting.draw_many(edit rng, edit nothing)
  last = fitting.at(fitting.count() - 1)
  Console.print("{deal} {last} {fitting.draw(edit rng)} {fitting.odds().total}")
  Console.print("{fitting.evidence == evidence}")
}
END
stet check -v > report.txt 2>&1 || { cat report.txt; exit 1; }
! grep -E 'unproved|may-not-terminate' report.txt
