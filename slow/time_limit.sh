#!/bin/sh
# Checks that most of a time limit goes on seeds that are kept. It needs a real build, and a machine
# whose load is steady.
#
#   stet build && PROGRAM=tmp/main slow/time_limit.sh
set -eu

# Searching as far again, with no limit, should take a good part of the 2 s.
expect_time_well_spent() {
  position=$("$PROGRAM" search --all --brief --for 2s "$@" 2>&1 > /dev/null \
    | sed -n 's/^resume with: seedsift search --from \([0-9]*\) .*/\1/p')
  seconds=$("$PROGRAM" search --all --brief --before "$position" "$@" 2>&1 > /dev/null \
    | sed -n 's/.*, time: \(.*\)s$/\1/p')
  echo "the first $position seeds take $seconds s"
  awk -v seconds="$seconds" 'BEGIN { exit seconds < 0.5 }'
}

# These wishes overlap, so their checks reject far less together than their trials suggest.
for _ in 1 2 3; do
  expect_time_well_spent 'the start on peaks with a ruin within 30' \
    'the start on peaks with a tower within 40' \
    'a ruin with 5 springs within 100 and no lair within 100' \
    'a ruin with 5 villages within 100 and no tower within 100'
  expect_time_well_spent 'the start with a ruin within 30 and no lair within 100' \
    'the start with no lair within 110' 'the start with no lair within 120' \
    'a ruin with 5 springs within 100 and no tower within 100' \
    'a village with 8 villages within 100 and no spring within 70'
done
