#!/bin/sh
# Races searches that should take about as long as each other.
set -eu
. "$(dirname "$0")/helpers.sh"

build testing/speeds.stet speeds
./speeds
