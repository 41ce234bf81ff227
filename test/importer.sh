#!/bin/sh
# Releases a separate project that adds the package, and has claims that rely on its relays.
# A release proves the package's claims again, and they can fail there though they pass here.
set -e

package=$PWD
folder=$(mktemp -d)
trap 'rm -rf "$folder"' EXIT
cd "$folder"
stet new importer tool empty
cd importer
stet add "$package" mine/relaysum
for file in "$package"/test/importer/*.stet; do
  sed 's|^import relaysum|import mine/relaysum|' "$file" > "src/${file##*/}"
done

stet release --no-tests -o out/importer
test "$(out/importer)" = "true
true"
