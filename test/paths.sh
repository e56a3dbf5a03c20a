#!/bin/sh
# Forces each of the search's paths in turn, and compares it with a plain search.
set -eu

(here=$(pwd) && cd "$(dirname "$0")/.." && stet build testing/paths.stet -o "$here/paths")
./paths
