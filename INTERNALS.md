# How seedsift works, and how fast it is

## Words
| Word | Meaning |
|-|-|
| layout | A seed's low 32 bits, which place all of its sites. |
| family | All 65,536 seeds that have one layout. They differ only in terrain, and so in which landmarks stand. |
| twins | Any two seeds of one family. |
| lap | 2^32 seeds in a row, among which every family has one member. |
| anchor | The one landmark that fits a wish's subject, and that its distances are from. |
| spacing | What a wish asks of where sites are, leaving terrain aside. |
| straight | A wish or a clause with no walks. |
| tight | A wish that few seeds pass. Its opposite is loose. |

## The search
1. Sites come from a linear congruential sequence, whose low bits depend only on the seed's low bits. Those bits choose which half of a region a site is in, then which half of that, and so on (src/world.stet).
2. So a seed's lowest bits, its *prefix*, put each site in a box. If a wish's boxes are too far apart, no seed with that prefix can match (src/sites.stet, src/spacing.stet).
3. Prefixes are extended from 20 bits to 26, and the survivors to 32. Each step tests all 64 of a prefix's children at once (src/wheel.stet, src/coarse.stet, src/fine.stet).
4. A *sweep* checks each surviving family throughout a *window* of seeds as soon as it's found, so survivors are never stored. The window's matches are then sorted and printed (src/sweep.stet, src/window.stet).
5. If low bits reject too little, or only a few matches are wanted, a *scan* checks every seed instead. Timings decide which (src/scan.stet, src/forecast.stet, src/sifter.stet).
6. The checks run on every core, on 32 seeds at a time, and the seeds that pass one are packed together for the next. They're timed on a sample, and the one that spends least on each rejection goes first (src/candidates.stet, src/exact.stet, src/census.stet, src/plan.stet). src/clause_order.stet says which order of clauses each check gets.
7. Walks come last. The steps above take a wanted clause on foot as if it went straight, and leave out a `no` clause on foot. The seeds that pass are then walked in order, on every core (src/walker.stet, src/walk_check.stet). Now and then every walk is timed on a few of those seeds, to find the quickest order (src/walk_plan.stet, src/audition.stet). A walk is found by a flood with a bit for each tile, which works out terrain only where it arrives (src/flood.stet).
8. With `--distinct`, a search remembers each layout that it meets, and drops the repeats (src/weeder.stet, src/layout_set.stet). A resumed search doesn't search the earlier seeds all over again. When it first meets a layout, the match's twins from before the stop go through the checks, nearest first, until one matches or none is left (src/twins.stet).

Each stage hands the next a *batch* of matches, which takes up to about 50 ms (src/batch.stet). They go from the `Sifter` (steps 2 to 6) to the `Walker` (7), then with `--distinct` to the `Weeder` and, if it was resumed, the `TwinChecker` (8), and last to the `Search`, which keeps the position.

## Where the claims and tests are
README.md says what's proved and what's only tested.

The claims to read are in src/search.stet, src/search_command.stet and src/main.stet. What a search has to give is defined in src/answer.stet, a wish's meaning at the end of src/wish.stet, and a walk's in src/walk.stet. The longer lemmas are in src/proofs/.

| Where | What's there |
|-|-|
| src/helpers.tests | The plain search and the plain walks, and made-up wishes that a seed only just meets or misses. |
| src/show.tests, searching.tests, resuming.tests, refusals.tests | The whole command, on a simulated machine. |
| test/run.sh, large.sh, on_foot.sh, distinct.sh | The built program, at its real size. They share test/helpers.sh. |
| testing/paths.stet | Each path that timings could choose (src/choices.stet). test/paths.sh runs it, and test/no_avx512.sh runs part of it without AVX-512. |
| testing/speeds.stet | Races between orders of wishes, and with and without `--distinct`. test/speeds.sh runs it. |
| slow/ | Scripts that are too slow for the gate, or need a steady machine. |

## Times and memory
Terrain depends on all 48 bits, so low bits can't help with `on` or `no`. These times are from four shared cores with AVX-512, and vary by a third with the machine's load. Without AVX-512 the first four take two to six times as long. Memory was measured by hand. All but the fourth are with `--all --brief`:

| Wishes | Seeds | Time | Memory |
|-|-|-|-|
| `a ruin with 2 other ruins within 8 and a spring within 12` | 100 billion, with 1,045,923 matches | 0.04 s | 7 MB |
| `the start on meadow with a village within 20 and a spring within 20 and no lair within 50`, `a tower on peaks with 2 lairs within 20` and `a village on shore with 2 ruins within 16` | 200 billion, with 121,700 | 0.5 s | 7 MB |
| `the start on meadow with no lair within 100 and no tower within 60` and `a tower on peaks with a spring within 30` | 2 billion, with 410,720 | 1.0 s | 5 MB |
| The first wish, with maps | its first 50,000 matches | 0.11 s | 10 MB |
| `a ruin with 3 ruins within 2 and a spring within 3 and a tower within 5` | all 2^48, with none | 0.08 s | 6 MB |
| `a ruin with 2 ruins within 30 and a spring within 10 and no lair within 200` | 10 billion | 4 s | 7 MB |
| `the start with no lair within 127` | 1 billion | 2 s | 4 MB |
| The first wish, with both clauses `on foot` | 10 billion, with 104,540 | 0.1 s | 7 MB |
| The first wish, with `--distinct` | 100 billion, with 89,685 | 0.05 s | 11 MB |
| `the start on peaks with a ruin within 3 and a tower within 3 and no lair within 70` | all 2^48, with 193 million | 17 s | 60 MB |
| The same, with `--distinct` | all 2^48, with 577,691 | 19 s | 66 MB |

A seed's walks take from a few microseconds, if they're short, to a millisecond for a clause of 255 steps that's tried from every landmark.

An unbroken search takes up to about one and a half times as long with `--distinct`, and at most about twice. The extra memory grows with the layouts that it meets: 2 MB to begin with, about 10 MB for a million, 100 MB for 16 million, and 600 MB from about 20 million on. It grows no further, even for all 2^32, so **the most that a search takes is about 700 MB.** A range of up to 2^32 seeds has no twins, and needs none of that.

A `--distinct` search that's resumed far into its range is slower, since it checks twins for each layout that it meets. That adds little if most of a layout's seeds match. If few do, it takes about ten times as long as without `--distinct`, and up to thirty times on a short stretch. The table's last search takes about 10 s for the 10 trillion seeds from 200 trillion on, against 0.7 s without.

A window's matches wait in memory, so a long search with many millions of them takes more, such as 50 MB.
