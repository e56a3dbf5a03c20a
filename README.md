# seedsift

Searches an invented game's 2^48 world seeds for wished-for landmarks, and rejects whole families of seeds from their low bits. To build it:

    stet release -o out/seedsift
    export PATH="$PWD/out:$PATH"

## Using it
Three ruins close together, with a spring nearby. This prints the first three matches, each with a map:

    seedsift search 'a ruin with 2 other ruins within 8 and a spring within 12'

Every match in the first ten billion seeds, with a safe start too, and how they were sifted:

    seedsift search --all --brief --explain --before 10000000000 \
      'a ruin with 2 other ruins within 8 and a spring within 12' \
      'the start on meadow with a village within 10 and no lair within 60'

One seed's whole world, and then where it meets a wish:

    seedsift show 2806
    seedsift show 2806 'the start with 3 ruins within 12'

Seeds come in rising order. A search stops after `--matches N` (3, unless you say `--all`), after `--for TIME`, or at Ctrl-C. It then prints, on standard error, the command that resumes it. The position in that command is just `--from SEED`, so after a crash, resume from the last seed that was printed, plus one.

The exit code is 0 even if a search finds nothing. It's 1 if `show` is given a wish that isn't met, 2 for a mistake in the command, and 3 if output was lost.

## Worlds and wishes
A world is 256 by 256 tiles, with the start at 128,128. Each of its 16 regions, of 64 by 64, has one site for each kind of landmark. The landmark is there only if the ground suits it.

| Landmark | Stands on |
|-|-|
| start | anything, even sea |
| ruin | shore, meadow, forest, hills, peaks |
| spring | meadow, forest, hills |
| village | shore, meadow |
| tower | shore, hills, peaks |
| lair | forest, hills, peaks |

A wish is `a THING`, or `a THING with CLAUSE and CLAUSE …`. A thing is a landmark, with or without its ground, as in `tower on peaks`. A clause is one of these:

| Clause | Means |
|-|-|
| `a spring within 12` | at least one |
| `2 ruins on hills within 30` | at least that many |
| `no lair within 40` | none |
| `the start within 20` | the start is that near |

A world meets a wish if one landmark fits the thing and meets all of the clauses. It never counts itself. Distance is in steps, and a diagonal step is one step. A seed has to meet every wish, but each may be met in a different place.

## How it's fast
1. Sites come from a linear congruential sequence, whose low bits depend only on the seed's low bits. Those bits choose which half of a region a site is in, then which half of that, and so on (src/world.stet).
2. So a seed's lowest bits, its *prefix*, put each site in a box. If a wish's boxes are too far apart, no seed with that prefix can match (src/sites.stet, src/probe.stet).
3. The surviving prefixes are extended a bit at a time, up to 32 bits, for as long as that pays (src/sieve.stet, src/sifter.stet).
4. Seeds that end in a survivor go through the remaining checks, 64 at a time on every core. The checks are timed on a sample, and the one that spends least on each rejection goes first (src/checks.stet).

Terrain depends on all 48 bits, so low bits can't help with `on` or `no`. These times are from four cores with AVX-512, with `--all --brief`:

| Wish | Seeds | Time |
|-|-|-|
| `a ruin with 2 other ruins within 8 and a spring within 12` | 10 billion, with 104,649 matches | 0.9 s |
| `a ruin with 3 ruins within 2 and a spring within 3 and a tower within 5` | all 2^48, with none | 0.1 s |
| `a ruin with 2 ruins within 30 and a spring within 10 and no lair within 200` | 10 billion | 25 s |
| `the start with no lair within 127` | 1 billion | 8 s |

The largest of those took 126 MB.

## What's proved, and what's tested
**Every reported seed meets the wishes.** This is checked for every match: its world is generated normally and tested, and the program panics rather than print a wrong seed. That test is proved to mean what "Worlds and wishes" says. Reading wishes from words, and printing worlds and maps, are only tested.

**Early rejection loses no match.** It's proved, for every seed and every length of prefix, that a site is inside the box that the prefix gives, and that two sites which are near each other always pass the test on their boxes. The rest is only tested: that each site uses the right draw, choosing and counting neighbors, the vector code, the sieve, and the order of the checks. Those are compared with a plain search, on wishes that a seed only just meets, and on the first 2^26 seeds.

**Resuming gives the seeds of one run.** It's proved that the position is past each match as it's handed out, and never past a match that's still waiting or the end of the last batch. That a batch has all of its range's matches, and that the printed command resumes the search, are only tested, including on ten billion seeds and with a real signal.
