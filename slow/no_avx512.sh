#!/bin/sh
# Runs all of testing/paths.stet, and every script that tries the program itself, on builds without
# AVX-512.
set -eu

top=$(cd "$(dirname "$0")/.." && pwd)
built=$(mktemp -d)
trap 'rm -r "$built"' EXIT
cd "$top"
stet build testing/paths.stet --no-avx512 -o "$built/paths"
"$built/paths"

stet build src/main.stet --no-avx512 -o "$built/seedsift"
for script in test/run.sh test/large.sh slow/organizer.sh; do
  (cd "$(mktemp -d "$built/XXXXXX")" && PROGRAM="$built/seedsift" "$top/$script")
done
