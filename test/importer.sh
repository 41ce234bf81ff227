#!/bin/sh
# Releases a separate project that adds the package, and has claims that rely on its relays.
# A release proves the package's claims again, and they can fail there though they pass here.
set -e

package=$PWD
files=$(grep -l '^import relaysum' proved/*.stet test/importer/main.stet)
folder=$(mktemp -d)
trap 'rm -rf "$folder"' EXIT
cd "$folder"
stet new importer tool empty
cd importer
stet add "$package" mine/relaysum

# The project gets its main, and each file of rules that imports the package as a user would.
for file in $files; do
  sed 's|^import relaysum|import mine/relaysum|' "$package/$file" > "src/${file##*/}"
done

stet release --no-tests -o out/importer
test "$(out/importer)" = "true
true"
