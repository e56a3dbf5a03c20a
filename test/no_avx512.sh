#!/bin/sh
# Forces each of the search's paths, in the code that a processor without AVX-512 runs.
# slow/no_avx512.sh tries more ranges, and the program itself.
set -eu
. "$(dirname "$0")/helpers.sh"

build testing/paths.stet paths --no-avx512
./paths short
