#!/bin/sh
# Runs the built program, $PROGRAM, at its real size and with real signals, in an empty folder.
set -eu
. "$(dirname "$0")/helpers.sh"

wish='a ruin with 2 other ruins within 8 and a spring within 12'

seedsift --help | grep -q usage

# Each checksum is of the seeds that were found by generating all of the first 2^26 worlds normally.
search_first_worlds() { seedsift search --all --brief --before 67108864 "$1" > out; }

search_first_worlds "$wish"
expect_checksum '212114075 6673'
search_first_worlds 'the start on meadow with 2 villages within 15 and no lair within 60'
expect_checksum '4235456601 251075'
search_first_worlds 'a tower on peaks with the start within 6 and 2 lairs on forest within 40'
expect_checksum '4223064822 115928'

# Ten billion seeds take the sieve to its full depth, and past two multiples of 2^32.
seedsift search --all --brief --explain --before 10000000000 "$wish" > whole
grep -q '^low bits: 32,' err
grep -q '^finished at 10000000000$' err
sort -c -u -n whole
seedsift show "$(tail -n 1 whole)" "$wish" > /dev/null

# A range of under 2^22 seeds never gets a sieve. So short ranges show what the sieve should have
# left.
for from in $(seq 0 250000000 9750000000) 4293000000 9996000000; do
  before=$((from + 4000000))
  seedsift search --all --brief --explain --from "$from" --before "$before" "$wish" > part
  grep -q 'prefixes surviving: \([0-9,]*\) of \1$' err
  awk -v from="$from" -v before="$before" '$1 >= from && $1 < before' whole | cmp - part
done

# The last 20 million seeds, with a second wish.
seedsift search --all --brief --from 281474956710656 "$wish" \
  'the start on meadow with no lair within 40' > out
grep -q '^finished at 281474976710656$' err
expect_seeds 281474957699663 281474958322009 281474958828927 281474960796941 281474960868901 \
  281474962215935 281474964252526 281474964577123 281474964652258 281474966556952 281474966838556 \
  281474966933228 281474967492329 281474970322508 281474970391320 281474970537493 281474970552152 \
  281474972315465 281474972714904 281474973036102 281474975099944 281474975109948 281474975345213

# Stopping for the number of matches, and for time.
seedsift search --matches 20000 --brief --before 10000000000 "$wish" > out
resume_to_end

seedsift search --all --brief --for 1ms --before 10000000000 "$wish" > out
grep -q '^resume with: .* --for 1ms ' err
sed -i 's/ --for 1ms//' err
resume_to_end

# However short its limit is, a search gets further. This one begins at a match, which it has to
# print before its position can move.
seedsift search --all --brief --for 1us --from "$(head -n 1 whole)" "$wish" > out
[ "$(head -n 1 out)" = "$(head -n 1 whole)" ]

# A search that runs out of time resumes for the rest of its count, even the default one. These
# wishes are so rare that it only finds the seed that it begins at.
expect_rest_of_count() {
  rest=$1
  shift
  seedsift search --from 108409103531 "$@" --for 200ms --brief \
    'a ruin on meadow with no ruin within 97 and no spring within 108 and no village within 168 and no tower within 220 and no lair within 227' \
    'the start on peaks with no village within 51 and no tower within 94 and no lair within 101' \
    'a tower on hills with no ruin within 51 and no village within 133 and no tower within 191' \
    'a lair on hills with no village within 97 and no lair within 221' > out
  [ "$(cat out)" = 108409103531 ]
  grep -q "^resume with: .* --matches $rest --for 200ms " err
}

expect_rest_of_count 4 -n 5
expect_rest_of_count 2

# Stopping for a signal.
signal_after_bytes 1 --all --brief --before 10000000000 "$wish"
resume_to_end

# A script would take a missing position for the end of the range, unless the exit code told it.
code=0
"$PROGRAM" search --brief "$wish" > out 2> /dev/full || code=$?
[ "$code" = 3 ]

# All 2^48 seeds, for a wish whose low bits rule out every one.
seedsift search 'a ruin with 3 ruins within 2 and a spring within 3 and a tower within 5' > out
[ ! -s out ]
grep -q '^finished at 281474976710656$' err
