#!/bin/sh
# Forces each of the search's paths in turn, and compares it with a plain search.
set -eu
. "$(dirname "$0")/helpers.sh"

build testing/paths.stet paths
./paths
