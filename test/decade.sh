#!/bin/sh
# Runs the ten-year load at full size. Each digest is of the answers that the first release gave.
set -e
folder=$(mktemp -d)
trap 'rm -r "$folder"' EXIT
stet build bench/decade.stet -o "$folder/decade"

"$folder/decade" | grep 'Digest: f516250a5b3a8d34'
"$folder/decade" migrated | grep 'Digest: f516250a5b3a8d34'
"$folder/decade" scattered | grep 'Digest: 084ed2540fc3f0a1'
"$folder/decade" 10 | grep 'Digest: fece01bcb217ca23'

# With reasons, those answers are the same, and a last migration changes no difference or step.
"$folder/decade" reasons > "$folder/logged"
"$folder/decade" reasons migrated > "$folder/migrated"
grep 'Digest: f516250a5b3a8d34' "$folder/logged"
grep -F "$(grep 'Digest of the changes' "$folder/logged" || echo missing)" "$folder/migrated"
