#!/bin/sh
# Runs an organizer's two longest searches in full. They take a second or two in a real build, but
# many minutes in the one that `stet test --scripts` makes, so test/large.sh runs only their starts.
#
#   stet build && PROGRAM=tmp/main slow/organizer.sh
set -eu

# The checksums are from the same earlier version as those in test/large.sh.
[ "$("$PROGRAM" search --all --brief --before 200000000000 \
  'the start on meadow with a village within 20 and a spring within 20 and no lair within 50' \
  'a tower on peaks with 2 lairs within 20' 'a village on shore with 2 ruins within 16' \
  | cksum)" = '998092793 1514663' ]

[ "$("$PROGRAM" search --all --brief --before 2000000000 \
  'the start on meadow with no lair within 100 and no tower within 60' \
  'a tower on peaks with a spring within 30' | cksum)" = '718482515 4290457' ]
