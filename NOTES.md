# Notes

## Open questions about the spec
SPEC.md is a brief, so these are decisions that the owner may want to change.
- **What is "close together"?** A wish names one landmark, and counts others within some steps of it. So three ruins close together are `a ruin with 2 other ruins within 8`, and two of them may be 16 apart.
- **Is the world generator frozen?** It has no version number. Changing it would change every world, and spoil seeds and positions that people have kept, so treat it as frozen.
- **Should a resumed search finish its count?** `-n 40`, interrupted after 28 matches, resumes with `--matches 40`, which gives 68 in all. None is lost or repeated. It could ask for the other 12 instead.
- **Should a signal end a search whose output is blocked?** It waits for its reader, so that its position is exact, and until then only `kill -9` or Ctrl-\ ends it. It could end after a few seconds, or at a second Ctrl-C, with no position.
- **Should a wish that contradicts itself be refused?** `a ruin with a lair within 5 and no lair within 10` is searched for like any other, which would take about ten days, and nothing is printed meanwhile.

## Rules that must always hold
1. Every seed I'm shown meets all my wishes when its world is generated normally.
2. No seed that would have matched is thrown away early, by its low bits or by any later check.
3. If I stop a search and resume it, I get exactly the seeds of one unbroken run: none lost, none twice.
4. The same search gives the same seeds in the same order on any machine, however its checks were timed and ordered.
5. A seed gives the same world every time.

## Other rules
- Seeds that share their low 32 bits have the same sites, and differ only in terrain, and so in which landmarks stand.
- Two landmarks of different kinds may share a tile.
- A count is 1 to 16 and a distance is 0 to 255, since a world has no more. Anything else is refused. For 0, write `no`.
- In a wish, case and plurals don't matter, `other` is optional, and a comma may stand for `and`.
- A wish that no world can meet isn't an error. The search just finds nothing, which may take long if low bits can't rule it out.
- A match lists the first landmark that meets each wish, with everything that its clauses counted. Its map is the closest of three scales that holds them all. Where two share a character, a wished-for one is shown.
- The position may be further on than the last match plus one, if the seeds between were already searched.
- SIGINT, SIGTERM and SIGHUP all stop a search, which prints its position and then ends by that signal. Signals and `--for` are noticed between batches, and not while output is blocked.
- `--for` doesn't stop a search until its position has moved, so resuming always gets further.
- A long search prints its matches a window of seeds at a time, so they come in bursts, usually within 2 s of each other. Stopping in the middle of a window leaves the position at that window's start. Windows are sized to end within `--for`, so a very short limit can make a search much slower. One that turns out too slow to end in time is given up for a smaller one, or a scan.
- `--explain` says `low bits: 32` if the search used the sieve, with the counts for its last window, and 0 if it didn't. A wish about the start is listed as its separate parts.
- If output is lost, no position is printed, since seeds before it may not have arrived. A position that can't be written is lost output too, unless a signal is ending the search. A closed pipe ends the program quietly, with 141.
- A seed counts as printed once it's written. Ctrl-C also ends the rest of a pipeline, so `| grep … > file` may lose seeds that are before the position. To resume safely, write straight to a file.
