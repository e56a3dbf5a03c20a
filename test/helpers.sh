# What the scripts share. Each runs in an empty folder, with the built program in $PROGRAM. It keeps
# a search's standard output in the file out, and its standard error in err.

top=$(cd "$(dirname "$0")/.." && pwd)

# build SOURCE NAME [FLAG] makes an optimized build in this folder.
build() { (here=$(pwd) && cd "$top" && stet build "$1" ${3:-} -o "$here/$2"); }

# The build that `stet test --scripts` makes is too slow for some scripts, so they make their own,
# unless they're given one in $OPTIMIZED_PROGRAM.
use_optimized_program() {
  PROGRAM=${OPTIMIZED_PROGRAM:-./seedsift}
  [ -n "${OPTIMIZED_PROGRAM:-}" ] || build src/main.stet seedsift
}

seedsift() { "$PROGRAM" "$@" 2> err; }

expect_seeds() { printf '%s\n' "$@" | cmp - out; }
expect_checksum() { [ "$(cksum < out)" = "$1" ]; }

# Runs each command that a search says to resume with, until it's finished. All together, they have
# to print what's in the file whole.
resume_to_end() {
  grep -q '^resume with: ' err
  while command=$(sed -n 's/^resume with: //p' err) && [ -n "$command" ]; do
    eval "$command" >> out
  done
  cmp whole out
}

# A stopped search with these arguments has printed just the matches before its position.
expect_all_before_position() {
  position=$(sed -n 's/^resume with: seedsift search --from \([0-9]*\) .*/\1/p' err)
  "$PROGRAM" search --before "$position" "$@" 2> /dev/null | cmp - out
}

# A search that was told to stop after 0.5 s did so within a second.
expect_prompt_stop() {
  seconds=$(sed -n 's/.*, time: \(.*\)s$/\1/p' err)
  awk -v seconds="$seconds" 'BEGIN { exit !(0 < seconds && seconds < 1.5) }'
}

# Starts a search in the background. It may take days, so --for ends it if the script can't.
start_search() {
  rm -f out
  "$PROGRAM" search --for 60s "$@" > out 2> err &
  searching=$!
}

# Signals the search in the background, which has to end by that signal. Any arguments are a command
# to run before waiting for it.
signal_search() {
  kill -TERM "$searching"
  "$@"
  code=0
  wait "$searching" || code=$?
  [ "$code" = 143 ]
}

# signal_after_bytes COUNT ARGUMENT... signals a search once it has printed that much. It can't
# finish first, so long as the rest of its output doesn't fit in a pipe.
signal_after_bytes() {
  bytes=$1
  shift
  mkfifo pipe
  "$PROGRAM" search "$@" > pipe 2> err &
  searching=$!
  {
    head -c "$bytes"
    signal_search cat
  } < pipe > out
  rm pipe
}
