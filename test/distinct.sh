#!/bin/sh
# Runs searches for distinct layouts at their real size and speed, so it makes an optimized build of
# its own.
set -eu
. "$(dirname "$0")/helpers.sh"

use_optimized_program

# Of the 164 matches, just the lowest of each of the 38 layouts is printed.
close='the start with a ruin within 1 and a spring within 1 and a village within 1'
seedsift search --distinct --all --brief --before 100000000000 "$close" > out
grep -q '^matches: 38, seeds searched: 100,000,000,000,' err
expect_seeds 1228850 131164016 248548804 831622663 989317498 1783165698 1812265355 1958665649 \
  3213180451 3425507413 4781966145 5849549308 7966347844 8111928764 8893306642 10113831492 \
  10955563999 11030312140 11569040903 11607069277 13204285222 15848056114 16411337004 17167779383 \
  17472763084 21780046124 23938936895 24683972151 26993862269 28222497068 30869280712 32210588540 \
  32416536661 37333700295 38407442119 42431919691 48623591724 58272185829

# A skipped match isn't counted.
closer='the start with a ruin within 0 and a spring within 0 and a village within 5'
seedsift search --distinct -n 4 --brief "$closer" > out
grep -q '^matches: 4,' err
expect_seeds 9401978099 19223332641 24036405884 103178438853

# Without --distinct, the fourth match is a twin of the third.
seedsift search -n 4 --brief "$closer" > out
grep -q '^matches: 4,' err
expect_seeds 9401978099 19223332641 24036405884 28331373180

# The range has fewer layouts than were asked for.
seedsift search --distinct --matches 10 --brief --before 1000000000000 \
  'the start with a ruin within 0 and a spring within 1 and a village within 1' > out
grep -q '^finished at 1000000000000$' err
expect_seeds 5849549308 10955563999 16411337004 38407442119

# A seed that fails a walk uses up nothing.
walked="$close and a tower within 30 on foot avoiding forest"
seedsift search --distinct -n 12 --brief "$walked" > out
expect_seeds 831622663 7966347844 21780046124 27582069131 28978939447 30869280712 32210588540 \
  36318404017 41107398956 42471667132 43080836976 52763666045

# Matches get their listings and maps as usual. These are of seeds 142037292818 and 312200799538.
seedsift search --distinct -n 2 "$close and a tower within 8" > out
grep -q '^matches: 2,' err
expect_checksum '3426874375 5140'

# It works with two wishes, and beside --explain and --for.
seedsift search --all --brief --explain --for 1h --before 50000000000 --distinct \
  'the start with 2 ruins within 3 and a village within 3' 'a tower on peaks with a lair within 2' > out
grep -q '^matches: 45,' err
expect_seeds 581520222 1426454652 1963325564 7010578950 8033451747 8091308101 9007002828 \
  10016858935 10034141865 10261691943 12559305071 15402850985 16458840188 16942690822 18046320167 \
  22281445135 23523897255 24111091365 25049244471 26613354565 26889738622 26901534596 28102572830 \
  28329478598 29362317235 31354103877 31572569086 32070807823 34293261152 34795415815 35312862315 \
  36575034713 37319864678 37350772805 40177347434 41777508263 42019686854 42615044388 42801645431 \
  45293027543 45314199469 45535604647 46466293998 47271600366 47544332806

# It works while a wish's walks, one long and one short, are timed and put in order.
seedsift search --all --brief --distinct --before 100000000000 \
  'the start with 6 villages within 200 on foot and a ruin within 1 and a spring within 1 and a village within 1 and no lair within 40 on foot' \
  > out
grep -q '^matches: 31,' err
expect_seeds 1228850 131164016 831622663 1783165698 1812265355 3425507413 7966347844 8111928764 \
  8893306642 11607069277 13204285222 15864008199 16411337004 20393049635 27293700676 28978939447 \
  32416536661 35164248008 36823838783 41107398956 42431919691 43198221764 43938990458 47549849900 \
  48623591724 53685425020 54513569479 77062147783 84044756172 93157467442 99271246657

# Over all seeds, this wish has 193 million matches and over half a million layouts.
peaks='the start on peaks with a ruin within 3 and a tower within 3 and no lair within 70'
seedsift search --all --brief --distinct "$peaks" > whole
grep -q '^matches: 577,691,' err
[ "$(tail -n 1 whole)" = 281325990017929 ]

# A search that's resumed far into that range goes on as the unbroken one does.
seedsift search -n 5 --brief --distinct --since 0 --from 30000000000000 "$peaks" > out
grep -q -e '--since 0' err
sed -n 559918,559922p whole | cmp - out
expect_seeds 30001153203033 30002054924168 30002239908618 30004126789900 30005066428546

# Puts the first match of each layout in the file whole, by weeding a search without --distinct.
weed_by_hand() {
  seedsift search --all --brief "$@" | awk '!seen[sprintf("%.0f", $1 % 4294967296)]++' > whole
  grep -q '^finished at ' err
}

# A million matches are weeded in time, even if the search stays one short of its count.
tight='a ruin with 2 other ruins within 8 and a spring within 12'
weed_by_hand --before 100000000000 "$tight"
for count in --all '-n 89686'; do
  seedsift search --distinct $count --brief --before 100000000000 --for 5s "$tight" | cmp whole -
  grep -q '^matches: 89,685, seeds searched: 100,000,000,000,' err
done

# A signal stops a search some laps into its range.
signal_after_bytes 700000 --distinct --all --brief --before 100000000000 "$tight"
resume_to_end

# This wish has so many layouts that they share pages.
loose='a ruin with 2 other ruins within 12 and a spring within 12'
weed_by_hand --before 15000000000 "$loose"
[ "$(wc -l < whole)" -gt 400000 ]
seedsift search --distinct --all --brief --before 15000000000 "$loose" | cmp whole -

# The next ranges begin in the middle of a lap, and end at the last seed. This search, which has
# walks, is resumed after every match.
weed_by_hand --from 281000000000000 "$walked"
seedsift search --distinct -n 1 --brief --from 281000000000000 "$walked" > out
resume_to_end

# This one is resumed after thousands of matches at a time,
weed_by_hand --from 281400000000000 "$tight"
seedsift search --distinct -n 7000 --brief --from 281400000000000 "$tight" > out
resume_to_end

# and then after a time limit.
seedsift search --distinct --all --brief --for 1ms --from 281400000000000 "$tight" > out
sed -i 's/ --for 1ms//' err
resume_to_end

# All 2^48 seeds, for a wish whose twins match hundreds of laps apart.
weed_by_hand "$close" 'the start with no lair within 127'
seedsift search --distinct --all --brief "$close" 'the start with no lair within 127' | cmp whole -

# The last lap is searched for long walks that few seeds meet, so a match has many slow twins. A
# time limit and a signal each stop it promptly, and the start of its range is kept for resuming.
set -- --distinct --since 0 --from 281470681743360 --all --brief \
  'a ruin with 12 ruins within 255 on foot avoiding peaks' 'a spring with no lair within 255 on foot'
seedsift search --for 500ms "$@" > out
expect_prompt_stop
grep -q '^resume with: .* --distinct --since 0 ' err

start_search "$@"
sleep 0.5
signal_search
expect_prompt_stop
grep -q '^resume with: .* --distinct --since 0 ' err
