#!/bin/sh
# Runs searches on foot at their real size and speed, so it makes an optimized build of its own.
set -eu

(here=$(pwd) && cd "$(dirname "$0")/.." && stet build src/main.stet -o "$here/seedsift")

./seedsift search --all --brief --before 30000000000 \
  'a ruin with 2 other ruins within 8 on foot and a spring within 12 on foot and the start within 20 on foot avoiding peaks and a village within 10 on foot and a tower within 10 on foot avoiding hills' \
  > out 2> err
grep -q '^finished at 30000000000$' err
printf '%s\n' 3004167265 3251252595 4474205757 8053411779 8456064963 15435386819 16551869976 \
  17840163712 19450776448 23191463734 25405758056 26808894418 27863842834 | cmp - out

# A tight wish gets through ten billion seeds in a few seconds.
./seedsift search --all --brief --before 10000000000 --for 5s \
  'a ruin with 2 other ruins within 8 on foot and a spring within 12 on foot' > out 2> err
grep -q '^finished at 10000000000$' err

# Slow walks that are written first are tried last, but are still listed and resumed as written.
expect_seeds() { printf '%s\n' "$@" | cmp - out; }

village='a village with 10 ruins within 200 on foot and a lair within 8 and no lair within 16 on foot'
./seedsift search --brief "$village" > out 2> err
expect_seeds 5931154 10381624 11520903
grep -q " '$village'\$" err

./seedsift search --brief \
  'the start on shore with 8 villages within 200 on foot and a spring within 6 and no spring within 12 on foot' \
  > out 2> err
expect_seeds 2981030164 4546789120 7612226953
grep -q '^matches: 3,' err

./seedsift search --all --brief --before 200000 \
  'a ruin with 10 other ruins within 200 on foot and a lair within 30 and no lair within 200 on foot' \
  'a village with a tower within 40 and no tower within 60 on foot' > out 2> err
[ ! -s out ]
grep -q '^finished at 200000$' err

# The checksum is of the listing and map of seed 336319. One of its ruins is 35 on foot by the first
# clause, and nearer by the second.
village='a village with 5 ruins within 200 on foot avoiding forest and a ruin within 30 on foot'
tower='a tower with a lair within 15 and no lair within 25 on foot'
./seedsift search -n 1 --from 336000 "$village" "$tower" > out 2> err
[ "$(cksum < out)" = '339873864 2922' ]
grep -q " '$village' '$tower'\$" err

# A search was told to stop after 0.5 s. It did so within a second, and had printed just the matches
# before its position.
expect_prompt_stop() {
  awk -v seconds="$(sed -n 's/.*, time: \(.*\)s$/\1/p' err)" 'BEGIN { exit !(0 < seconds && seconds < 1.5) }'
  position=$(sed -n 's/^resume with: seedsift search --from \([0-9]*\) .*/\1/p' err)
  ./seedsift search --all --before "$position" "$@" 2> /dev/null | cmp - out
}

expect_both_stops() {
  ./seedsift search --all --for 500ms "$@" > out 2> err
  expect_prompt_stop "$@"

  # The search has no end, so --for ends it if this script can't.
  ./seedsift search --all --for 60s "$@" > out 2> err &
  searching=$!
  sleep 0.5
  kill -TERM "$searching"
  code=0
  wait "$searching" || code=$?
  [ "$code" = 143 ]
  expect_prompt_stop "$@"
}

# The longest walks come after a scan, after a sweep, and before maps.
far='a ruin with 12 ruins within 255 on foot avoiding peaks'
expect_both_stops --brief "$far" 'a spring with no lair within 255 on foot'
expect_both_stops --brief "$far" 'a ruin with 2 other ruins within 8 and a spring within 12'
expect_both_stops "$far"
