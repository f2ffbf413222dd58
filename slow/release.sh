#!/bin/sh
# Releases a new program that holds only the README's example, which has to print what the README
# shows, and then one that makes every call.
# Run it from the project's top, after changing a claim or a proof. It takes about ten minutes.
set -eu
package=$PWD
folder=$(mktemp -d)
trap 'rm -rf "$folder"' EXIT

# A caller's release proves the package's claims again. It has no saved proofs, and doesn't retry a
# lemma for just the values that code can hold, so nothing that a caller reaches may need either.
mkdir "$folder/deals"
git ls-files | grep -v '^proofs/' | tar -c -T - | tar -x -C "$folder/deals"
cd "$folder/deals"
stet prove --fresh -v > proved.txt 2>&1 || { grep -v ': proved' proved.txt; exit 1; }
if grep -E '^(core/|deals|standard).*for values that code can hold' proved.txt; then exit 1; fi

cd "$folder"
stet new player tool empty > /dev/null
cd player
stet add "$package" games/deals > added.txt 2>&1 || { cat added.txt; exit 1; }
awk '/^```/ { inside = ($0 == "```stet"); next } inside' "$package/README.md" > src/main.stet
stet release --fresh
awk '/^```/ { inside = ($0 == "```text"); next } inside' "$package/README.md" > shown.txt
out/main | diff shown.txt -

cat > src/main.stet <<'END'
import random
import games/deals { Deals, Evidence, Scale }
import games/deals/standard { card, cards, clubs, high_card_points }

fn main() {
  by_number = Scale.new([0, 1, 2, 3, 4, 5])
  var evidence = Evidence.new(cards("2C 3C 4C 5C 6C 7C"), [2, 2, 2])
  evidence.lacks(0, cards("7C"))
  evidence.holds(1, cards("2C"))
  evidence.play(1, card("2C"))
  evidence.receive(2, card("2C"))
  evidence.holds_between(0, clubs, 1, 2)
  evidence.has_points(0, by_number, by_number.worth(3), by_number.points(clubs))
  evidence.was_dealt_between(1, clubs, 2, 2)
  evidence.was_dealt_points(2, high_card_points, 0, 0)

  fitting = Deals.new(evidence, max_table_size: 1000) catch failure {
    Console.print("{failure}")
    return
  }

  var deal = fitting.at(0), many = List.filled(6, u64(0)), rng = random.new(1)
  fitting.draw_into(edit rng, edit deal)
  fitting.draw_many(edit rng, edit many)
  odds = fitting.odds()
  Console.print("{standard.text(fitting.draw(edit rng)[0])} {many} {odds.chance(0, 1)}")
  is_drawn_well = evidence.allows(deal) and fitting.index_of(deal) is not none
  Console.print("{fitting.count()} {odds.ways(2, 0)} {odds.total} {is_drawn_well}")
}
END
stet release --fresh
out/main | grep -Fx '18 18 18 true'
