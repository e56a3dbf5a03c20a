#!/bin/sh
# Runs all of testing/paths.stet, and every script that tries the program itself, on builds without
# AVX-512.
set -eu
. "$(dirname "$0")/../test/helpers.sh"

built=$(mktemp -d)
trap 'rm -r "$built"' EXIT
cd "$built"

build testing/paths.stet paths --no-avx512
./paths

build src/main.stet seedsift --no-avx512
export PROGRAM="$built/seedsift" OPTIMIZED_PROGRAM="$built/seedsift"
for script in test/run.sh test/large.sh test/on_foot.sh test/distinct.sh slow/organizer.sh \
  slow/time_limit.sh; do
  (cd "$(mktemp -d "$built/XXXXXX")" && "$top/$script")
done
