#!/bin/sh
# Runs the built program, $PROGRAM, on an organizer's searches, in an empty folder. Two of them are
# cut short here, and slow/organizer.sh runs those in full.
set -eu
. "$(dirname "$0")/helpers.sh"

tight='a ruin with 2 other ruins within 8 and a spring within 12'

# The middling wishes are the arguments from here on.
set -- 'the start on meadow with a village within 20 and a spring within 20 and no lair within 50' \
  'a tower on peaks with 2 lairs within 20' 'a village on shore with 2 ruins within 16'

# Each checksum is of what an earlier version printed. It had another sieve and other checks, drew
# its maps plainly, and generated every match's world normally.
seedsift search --all --brief --before 100000000000 "$tight" > out
expect_checksum '1696404957 12434747'

seedsift search --all --brief --before 5000000000 "$@" > out
expect_checksum '71963453 31911'

seedsift search --all --brief --before 50000000 \
  'the start on meadow with no lair within 100 and no tower within 60' \
  'a tower on peaks with a spring within 30' > out
expect_checksum '4124360177 89477'

seedsift search --matches 50000 "$tight" > out
expect_checksum '3491991654 122718181'

# Wherever a search was stopped, it has printed just the matches before its position.
seedsift search --all --brief --for 400ms "$@" > out
expect_all_before_position --all --brief "$@"

# A signal nearly always comes in the middle of a window.
start_search --all --brief "$@"
while [ ! -s out ]; do sleep 0.1; done
sleep 0.5
signal_search
expect_all_before_position --all --brief "$@"

# A megabyte of clauses about the start is searched, unless one more contradicts them.
clauses=$(printf 'a ruin within 200,no lair within 1,%.0s' $(seq 3500))
set --
for _ in $(seq 8); do set -- "$@" "the start with $clauses no lair within 0"; done
[ "$(seedsift search --brief --before 2 "$@" | paste -s -d ,)" = 0,1 ]

code=0
seedsift search --before 2 "$@" 'the start with no ruin within 200' > out || code=$?
[ "$code" = 2 ]
[ ! -s out ]
grep -q '^seedsift: wishes [1-8] and 9 contradict each other: ' err
