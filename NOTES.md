# Notes

## Rules that must always hold
1. Every seed I'm shown meets all my wishes when its world is generated normally.
2. No seed that would have matched is thrown away early, by its low bits or by any later check.
3. However often I stop a search and resume it by the commands that it prints, I get exactly the seeds of one unbroken run: none lost, none twice, and with `--distinct` no layout twice. A search for N matches stops for its count after just those N.
4. The same search gives the same seeds in the same order on any machine, however I order my wishes and their clauses, and however its checks were timed. Listings and resume commands keep the order that I wrote.
5. A seed gives the same world every time. The world generator is frozen, since changing it would spoil the seeds and positions that people have kept.
6. Wishes that some world meets are never refused as a contradiction.
7. A landmark is counted on foot exactly when a walk that short exists, and the length that I'm shown is the shortest.
8. With `--distinct`, I get the lowest match of each layout in my range, and no other seed.
9. Once a search has run a second or so, every order of its wishes and clauses is within about twice the time of the best.
10. An unbroken search takes at most about twice as long with `--distinct`, and its extra memory grows only with the layouts found.

## Other rules
### Wishes
- A count is 1 to 16 and a distance is 0 to 255, since a world has no more. Anything else is refused. For 0, write `no`.
- Case and plurals don't matter, `other` is optional, and a comma may stand for `and`. Only `or` joins avoided grounds, so a comma after one begins the next clause. `on feet` is a mistake.
- Two landmarks of different kinds may share a tile.
- A walk may go anywhere in the world, even outside the map that's drawn. Landmarks never block it.

### Refusals
- `search` refuses a contradiction whatever the range, with no seed and no position, but a wish that can't be read is reported first. `show` refuses none. A wish that bars its own ground, such as `a tower on peaks with a ruin within 9 on foot avoiding peaks`, is searched.
- A refusal quotes its two parts in the order that they were given. They're worded as in a resume command, so `1 Lairs within 5` is quoted as `a lair within 5`.
- `--since` is refused without `--distinct`, or if it's above `--from`.

### Output
- A match lists the first landmark that meets each wish, with everything that its clauses counted. Its map is the closest of three scales that holds them all. Where two share a character, a wished-for one is shown.
- A resume command, a refusal and `not met` give a clause's avoided grounds once each, in the legend's order and without sea. If none is left, they leave out `avoiding`.
- A long search prints its matches a window of seeds at a time, so they come in bursts, usually within 2 s of each other.
- With `--distinct`, a skipped match is among the seeds searched, but doesn't count as a match. The seeds between `--since` and `--from` aren't among the seeds searched.
- `--explain` says `low bits: 32` if the search used the sieve, with the counts for its last window, and 0 if it didn't. A wish about the start is listed as its separate parts.
- `--explain` lists each wish's walks last, on one line and in the order that they're now tried, if any seed got as far as them. Their cost and rejections are for all of those seeds, but not for the samples that chose the order. The lines above take a clause on foot as if it went straight. No line counts the twins that a resumed `--distinct` search checks.
- If output is lost, no position is printed, since seeds before it may not have arrived. A position that can't be written is lost output too, unless a signal is ending the search. A closed pipe ends the program quietly, with 141.

### Stopping
- The default count is resumed like any other. If a search printed none of its matches, or all of them, its resume command keeps the count that it was given, even if a signal came with the last match.
- The position may be further on than the last match plus one, if the seeds between were already searched. Stopping in the middle of a window leaves it at that window's start.
- Windows are sized to end within `--for`. One that turns out too slow to end in time is given up for a smaller one, or a scan.
- SIGINT, SIGTERM and SIGHUP all stop a search, which prints its position and then ends by that signal.
- Signals and `--for` are noticed between batches. They wait while output is blocked, since an exact position matters more. Until the reader takes it, only `kill -9` or Ctrl-\ ends the search.
