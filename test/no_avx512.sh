#!/bin/sh
# Forces each of the search's paths, in the code that a processor without AVX-512 runs.
# slow/no_avx512.sh tries more ranges, and the program itself.
set -eu

(here=$(pwd) && cd "$(dirname "$0")/.." && stet build testing/paths.stet --no-avx512 -o "$here/paths")
./paths short
