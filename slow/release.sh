#!/bin/sh
# Releases a new program that holds only the README's example, and runs it. Run it from the
# project's top. It takes some minutes, since the release proves the package's claims afresh.
set -eu
package=$PWD
folder=$(mktemp -d)
trap 'rm -rf "$folder"' EXIT
cd "$folder"
stet new player tool empty > /dev/null
cd player
stet add "$package" games/deals > added.txt 2>&1 || { cat added.txt; exit 1; }
awk '/^```/ { inside = ($0 == "```stet"); next } inside' "$package/README.md" > src/main.stet
stet release --fresh
out/player | grep -Fx 'Hand 2 has the KS in 284771502444 of 1089783405711 deals.'
