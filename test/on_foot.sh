#!/bin/sh
# Runs searches on foot at their real size and speed, so it makes an optimized build of its own.
set -eu
. "$(dirname "$0")/helpers.sh"

use_optimized_program

# Every clause is on foot, and two avoid some ground. The few matches are spread over seven laps.
seedsift search --all --brief --before 30000000000 \
  'a ruin with 2 other ruins within 8 on foot and a spring within 12 on foot and the start within 20 on foot avoiding peaks and a village within 10 on foot and a tower within 10 on foot avoiding hills' \
  > out
grep -q '^finished at 30000000000$' err
expect_seeds 3004167265 3251252595 4474205757 8053411779 8456064963 15435386819 16551869976 \
  17840163712 19450776448 23191463734 25405758056 26808894418 27863842834

# A tight wish gets through ten billion seeds in a few seconds.
seedsift search --all --brief --before 10000000000 --for 5s \
  'a ruin with 2 other ruins within 8 on foot and a spring within 12 on foot' > out
grep -q '^finished at 10000000000$' err

# Slow walks that are written first are tried last, but are still listed and resumed as written.
village='a village with 10 ruins within 200 on foot and a lair within 8 and no lair within 16 on foot'
seedsift search --brief "$village" > out
expect_seeds 5931154 10381624 11520903
grep -q " '$village'\$" err

# They're tried last in a wish about the start too, whose matches are billions of seeds apart.
seedsift search --brief \
  'the start on shore with 8 villages within 200 on foot and a spring within 6 and no spring within 12 on foot' \
  > out
expect_seeds 2981030164 4546789120 7612226953
grep -q '^matches: 3,' err

# So is a whole wish that's slow and written first, even if no seed meets it.
seedsift search --all --brief --before 200000 \
  'a ruin with 10 other ruins within 200 on foot and a lair within 30 and no lair within 200 on foot' \
  'a village with a tower within 40 and no tower within 60 on foot' > out
[ ! -s out ]
grep -q '^finished at 200000$' err

# A listing goes by the written order. The checksum is of the listing and map of seed 336319, one of
# whose ruins is 35 on foot by the first clause, and nearer by the second.
village='a village with 5 ruins within 200 on foot avoiding forest and a ruin within 30 on foot'
tower='a tower with a lair within 15 and no lair within 25 on foot'
seedsift search -n 1 --from 336000 "$village" "$tower" > out
expect_checksum '339873864 2922'
grep -q " '$village' '$tower'\$" err

# A time limit and a signal each stop this search promptly, and at an exact position.
expect_both_stops() {
  seedsift search --all --for 500ms "$@" > out
  expect_prompt_stop
  expect_all_before_position --all "$@"

  start_search --all "$@"
  sleep 0.5
  signal_search
  expect_prompt_stop
  expect_all_before_position --all "$@"
}

# The longest walks come after a scan, after a sweep, and before maps.
far='a ruin with 12 ruins within 255 on foot avoiding peaks'
expect_both_stops --brief "$far" 'a spring with no lair within 255 on foot'
expect_both_stops --brief "$far" 'a ruin with 2 other ruins within 8 and a spring within 12'
expect_both_stops "$far"
