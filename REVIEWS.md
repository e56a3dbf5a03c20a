# Reviews

## 2027-01-09, at 0cb1cd2
One bug, which is of speed. No wrong, lost or repeated seed was seen, and no panic. Times are for `stet release`, on four cores with AVX-512.

### Bug: `--distinct` turns a search of seconds into one of minutes
    seedsift search --all --brief --distinct \
      'the start on peaks with a ruin within 3 and a tower within 3 and no lair within 70' > /dev/null

**The right answer** is its 577,691 seeds in about 40 s. The ticket says that the option "shouldn't make a search much slower", and README.md says "about twice as long" for a search that has more than 2^18 layouts and skips most of its matches.

**What it did.** The seeds are right, but it took 354 s. Without `--distinct` it takes 19 s, while printing 193 million seeds. Piping those through a small filter that weeds them gives the same output in 69 s. The longer the range, the worse it gets, and other wishes do it too. All of these are with `--all --brief`:

| Wishes | Range | Without | With `--distinct` |
|-|-|-|-|
| The one above | all seeds | 19 s | 354 s |
| The one above | `--before 30000000000000` | 2.2 s | 19 s |
| `a ruin with 2 other ruins within 12 and a spring within 12` and `the start on shore with no lair within 40 and no tower within 40 and no village within 40` | `--before 100000000000000` | 12 s | 138 s |
| The same, with `within 8` for the ruins | `--from 200000000000000 --before 210000000000000`, and `--since 0` with `--distinct` | 0.14 s | 1.2 s |

The last is a resumed search, of which README.md says "three or four times as long".

### For the owner to decide
- **Should near twins count as one layout?** Seeds that share their low 30 bits have every site within one step of the same place, and `--distinct` prints them all, as the ticket asks. The ticket's 38 layouts are only 29 by that measure (831622663 and 11569040903 are such a pair), and its 89,685 are 31,518. A player who has learned one still knows where to look in the other.
- **May `--for` be overrun by a minute?** README.md says that a search that's resumed right at a match first finishes that match's twins. With long walks, this took 58 s, and three other matches were still going at 60 s, when a signal stopped them at once:

      seedsift search --brief --distinct --since 0 --from 281470682116432 --for 100ms \
        'a ruin with 12 ruins within 255 on foot avoiding peaks' 'a spring with no lair within 255 on foot' \
        'a village with no tower within 255 on foot' 'a tower with no ruin within 255 on foot' \
        'a lair with no village within 255 on foot'

- **Is it all right that a forgotten `--since` gives no warning?** With the ticket's first wish, `--distinct --from 5849549309` prints 8591163442, a twin of 1228850. That's a new range, as the ticket says, but it's also what someone would type to resume after a crash. See the open question in NOTES.md.
- **Should README.md warn of Ctrl-C in a pipeline?** Only NOTES.md does. Interrupting `search --all --brief … | grep . > file` left 37,913 of 37,957 seeds in the file, and a position past them all.

### What was tried
- 447 random sets of wishes, each made so that a chosen seed only just meets it, against a separate generator and walker in C. They covered walks, `--distinct` and `--since`, multiples of 2^32, the last seeds, ranges of up to 2^41 seeds, and resuming after counts and `--for 1us`. Listings and maps were compared character by character.
- Repeated SIGINT, SIGTERM and SIGHUP, each followed by the printed resume command, with and without `--distinct`, on four cores and on one. Also `nohup`, a full disk, closed outputs and a blocked reader.
- Odd numbers, times and wording, impossible wishes, 5,000 clauses and 20,000 wishes. All were answered or refused as documented, though 10,000 `no` wishes about the start took 4 s to heed `--for 1s`.
- About 20 searches timed with and without `--distinct`.

A build without AVX-512 wasn't tried.
