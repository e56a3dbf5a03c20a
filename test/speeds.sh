#!/bin/sh
# Races searches that should take about as long as each other.
set -eu

(here=$(pwd) && cd "$(dirname "$0")/.." && stet build testing/speeds.stet -o "$here/speeds")
./speeds
