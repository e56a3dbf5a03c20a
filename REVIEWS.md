# Reviews

## 2027-01-09, at 0cb1cd2
One bug, which is of speed. No wrong, lost or repeated seed was seen, and no panic. Times are for `stet release`, on four cores with AVX-512.

### Bug: `--distinct` turns a search of seconds into one of minutes
    seedsift search --all --brief --distinct \
      'the start on peaks with a ruin within 3 and a tower within 3 and no lair within 70' > /dev/null

**The right answer** is its 577,691 seeds in about 40 s. The ticket says that the option "shouldn't make a search much slower", and README.md says "about twice as long" for a search that has more than 2^18 layouts and skips most of its matches.

**What it did.** The seeds are right, but it took 354 s. Without `--distinct` it takes 19 s, while printing 193 million seeds. Piping those through a small filter that weeds them gives the same output in 69 s. The longer the range, the worse it gets, and other wishes do it too. All of these are with `--all --brief`:

| Wishes | Range | Without | With `--distinct` |
|-|-|-|-|
| The one above | all seeds | 19 s | 354 s |
| The one above | `--before 30000000000000` | 2.2 s | 19 s |
| `a ruin with 2 other ruins within 12 and a spring within 12` and `the start on shore with no lair within 40 and no tower within 40 and no village within 40` | `--before 100000000000000` | 12 s | 138 s |
| The same, with `within 8` for the ruins | `--from 200000000000000 --before 210000000000000`, and `--since 0` with `--distinct` | 0.14 s | 1.2 s |

The last is a resumed search, of which README.md says "three or four times as long".

### For the owner to decide
- **Should near twins count as one layout?** Seeds that share their low 30 bits have every site within one step of the same place, and `--distinct` prints them all, as the ticket asks. The ticket's 38 layouts are only 29 by that measure (831622663 and 11569040903 are such a pair), and its 89,685 are 31,518. A player who has learned one still knows where to look in the other.
- **May `--for` be overrun by a minute?** README.md says that a search that's resumed right at a match first finishes that match's twins. With long walks, this took 58 s, and three other matches were still going at 60 s, when a signal stopped them at once:

      seedsift search --brief --distinct --since 0 --from 281470682116432 --for 100ms \
        'a ruin with 12 ruins within 255 on foot avoiding peaks' 'a spring with no lair within 255 on foot' \
        'a village with no tower within 255 on foot' 'a tower with no ruin within 255 on foot' \
        'a lair with no village within 255 on foot'

- **Is it all right that a forgotten `--since` gives no warning?** With the ticket's first wish, `--distinct --from 5849549309` prints 8591163442, a twin of 1228850. That's a new range, as the ticket says, but it's also what someone would type to resume after a crash. See the open question in NOTES.md.
- **Should README.md warn of Ctrl-C in a pipeline?** Only NOTES.md does. Interrupting `search --all --brief … | grep . > file` left 37,913 of 37,957 seeds in the file, and a position past them all.

### What was tried
- 447 random sets of wishes, each made so that a chosen seed only just meets it, against a separate generator and walker in C. They covered walks, `--distinct` and `--since`, multiples of 2^32, the last seeds, ranges of up to 2^41 seeds, and resuming after counts and `--for 1us`. Listings and maps were compared character by character.
- Repeated SIGINT, SIGTERM and SIGHUP, each followed by the printed resume command, with and without `--distinct`, on four cores and on one. Also `nohup`, a full disk, closed outputs and a blocked reader.
- Odd numbers, times and wording, impossible wishes, 5,000 clauses and 20,000 wishes. All were answered or refused as documented, though 10,000 `no` wishes about the start took 4 s to heed `--for 1s`.
- About 20 searches timed with and without `--distinct`.

A build without AVX-512 wasn't tried.

## 2027-01-09, second review, at a1ba325
Two more bugs, both of the speed of walks. The `--distinct` bug above is still open. No wrong, lost or repeated seed was seen, and no panic. Times are for `stet release`, on four cores with AVX-512.

### Bug: the order of a wish's clauses on foot turns seconds into minutes
A village on a large mainland, with a lair just across the water:

    seedsift search -n 50 --brief \
      'a village with 10 ruins within 200 on foot and a lair within 8 and no lair within 16 on foot'

**The right answer** is its 50 seeds in about 3 s, which is what the same wish takes when it's written as `a village with a lair within 8 and no lair within 16 on foot and 10 ruins within 200 on foot`. SPEC.md says that the command "orders the remaining checks by measured cost and rejection rate". README.md warns that walks are slow, but not that the order of the words matters.

**What it did.** It printed the same 50 seeds in 138 s, and in 143 s on a second run, against 3.3 s. With the default count it's 9.4 s against 0.24 s. `--explain` gives the walks as 70,000 ns a seed against 1,300, on one line, so it doesn't show which clause to move. Wishes about the start do it too: in 100 s, `the start on meadow with 10 villages within 200 on foot and a spring within 5 and no spring within 10 on foot` covered 29 billion seeds, and 1,092 billion with its first clause last.

### Bug: so does the order of wishes on foot, if the first is slow and very rare
    seedsift search --all --brief --explain --before 3000000 \
      'a ruin with 10 other ruins within 200 on foot and a lair within 30 and no lair within 200 on foot' \
      'a village with a tower within 40 and no tower within 60 on foot'

**The right answer** is no match, in about 11 s, as with the two wishes swapped. The same sentence of SPEC.md applies, and the second wish's walks cost a thirtieth as much and reject 97%.

**What it did.** It found no match in 186 s, and in 183 s on a second run, against 10.9 s and 11.3 s. `--explain` has no line for the second wish's walks. This needs a first wish that hardly any seed meets: with commoner ones, the order made a difference of twice at most.

### For the owner to decide
- **Should a start on sea meet `no … on foot`?** It does, as the ticket for walks implies, since it reaches nothing. So 188 of the first 200 matches of `the start with no lair within 100 on foot` start on sea, which is hardly the safe start that was meant. README.md doesn't suggest naming the start's ground.
- **Should README.md warn that a short `--for` can cost nearly all of the speed?** Only NOTES.md does. On one core without AVX-512, README.md's first wish with `--all --brief` covers 4 million seeds with `--for 100ms`, and over 650 billion with `--for 1s`. A script that resumes in short slices would crawl, with no sign of why.

### What was tried
- A build without AVX-512, on one to four cores, with 1,239 random sets of wishes. Each was compared with a separate generator and walker in C around a chosen seed, and with the release on a longer range, maps included, and about half of them with `--distinct`. The release also gave the same output under valgrind, which hides AVX-512. README.md's "two to six times as long" is fair.
- Searches that were suspended and continued at random on an overloaded machine, and resumed by their own commands after `--for`, on both builds, with and without walks and `--distinct`. Also a non-blocking pipe, a limit on file size, and the resume command for 12 time limits.
- 165 random searches, for late stops, high memory, and a count or `--for` that costs much more than the same range does without it. None stood out. A wish with five wanted clauses took three times as long as when it was split in two.
- 99 searches without walks or `--distinct`, against the program at 8ce6de1, which has neither. The output and the median time were the same, as rules 9 and 11 in NOTES.md ask.
- The surviving prefixes that `--explain` gives for one wish, against a count of all 2^32.
