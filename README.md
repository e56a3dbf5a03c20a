# seedsift

Searches an invented game's 2^48 world seeds for wished-for landmarks, and rejects whole families of seeds from their low bits. To build it:

    stet release -o out/seedsift
    export PATH="$PWD/out:$PATH"

## Using it
Three ruins close together, with a spring nearby. This prints the first three matches, each with a map:

    seedsift search 'a ruin with 2 other ruins within 8 and a spring within 12'

Every match in the first ten billion seeds, with a safe start too, and how they were sifted:

    seedsift search --all --brief --explain --before 10000000000 \
      'a ruin with 2 other ruins within 8 and a spring within 12' \
      'the start on meadow with a village within 10 and no lair within 60'

A village and a tower that you can walk to from the start:

    seedsift search 'the start with a village within 40 on foot and a tower within 40 on foot avoiding peaks'

Seeds that share their low 32 bits have the same sites, or *layout*, on different terrain. This prints only the lowest match of each layout, which is 38 of the 164 matches:

    seedsift search --distinct --all --brief --before 100000000000 \
      'the start with a ruin within 1 and a spring within 1 and a village within 1'

One seed's whole world, and then where it meets a wish:

    seedsift show 2806
    seedsift show 2806 'the start with 3 ruins within 12'

Seeds come in rising order. A search stops after `--matches N` (3, unless you say `--all`), after `--for TIME`, or at Ctrl-C. It then prints, on standard error, the command that resumes it. If it was stopped short of its count, that command asks for just the matches that are missing, and after a full count it fetches as many again. The position in that command is just `--from SEED`, so after a crash or a full disk, resume from the last seed that was printed, plus one. First delete the last line if it has no newline, since it may be only the start of a seed.

**Ctrl-C in a pipeline can lose seeds.** It also ends the other commands, so after `search … | grep … > file` the file may lack seeds that are before the position. If you may want to resume, write straight to a file with `>` or `>>`, and filter that afterwards. Or stop only the search, by `--for` or by `kill` with its process id. If you've already interrupted a pipeline, ignore the position and resume from the last seed in the file, as after a crash.

**The shortest `--for` that's worth using is about 1 s,** or 10 s for several wishes on one core or without AVX-512. With too little time to finish a sweep, a search checks every seed instead, and says nothing of it. On one core, the first wish above covers some 10 million seeds with `--for 50ms`, and over 2,000 billion with `--for 1s`.

**`--for` can be overrun by minutes.** It doesn't stop a search until the position has moved, so that resuming always gets further. A `--distinct` search that's resumed right at a match first has to check up to 65,535 earlier seeds with that layout, which can take minutes if the wishes have long walks. A signal still stops it at once.

With `--distinct`, only a seed in your range that meets all of the wishes, walks included, uses up its layout. A skipped match is among the seeds searched, but doesn't count as a match. The command that resumes such a search also has `--since SEED`, which is where the range first began, so that the layouts from before the stop stay used up. To resume one by hand, give its first `--from`, or 0, as `--since`. Without that it's a new range, and layouts may come again.

The exit code is 0 even if a search finds nothing. It's 1 if `show` is given a wish that isn't met, 2 for a mistake in the command or a search for a contradiction, and 3 if output was lost.

## Worlds and wishes
A world is 256 by 256 tiles, with the start at 128,128. Each of its 16 regions, of 64 by 64, has one site for each kind of landmark. The landmark is there only if the ground suits it.

| Landmark | Stands on |
|-|-|
| start | anything, even sea |
| ruin | shore, meadow, forest, hills, peaks |
| spring | meadow, forest, hills |
| village | shore, meadow |
| tower | shore, hills, peaks |
| lair | forest, hills, peaks |

A wish is `a THING`, or `a THING with CLAUSE and CLAUSE …`. A thing is a landmark, with or without its ground, as in `tower on peaks`. A clause is one of these:

| Clause | Means |
|-|-|
| `a spring within 12` | at least one |
| `2 ruins on hills within 30` | at least that many |
| `no lair within 40` | none |
| `the start within 20` | the start is that near |

A world meets a wish if one landmark fits the thing and meets all of the clauses. It never counts itself. Every distance is from that one landmark, so two of the ruins in `a ruin with 2 other ruins within 8` may be 16 apart. Distance is in steps, and a diagonal step is one step. A seed has to meet every wish, but each may be met in a different place. The order of wishes and clauses doesn't change the seeds, and makes little difference to the time.

Steps go straight over any ground, unless the clause ends with `on foot`. That may be followed by grounds to keep off, as in `2 towers on shore within 30 on foot avoiding hills or peaks`.
- Such a clause counts a landmark if a walk of at most its distance joins the two. So `no lair within 60 on foot` may allow a lair just across a strait.
- A step goes to any of a tile's eight neighbors in the world, and may pass diagonally between two barred tiles.
- Sea is always barred, and so is each avoided ground. No tile of a walk may be barred, including the first and the last, so a start on sea reaches nothing, and meets any `no … on foot`.
- A landmark that's counted on foot is listed with its shortest walk, by the first such clause: `village at 151,111 on shore, 23 steps away, 35 on foot`.

`search` refuses these three contradictions at once, and quotes two parts that clash:
- A wish wants one or more of a kind of landmark, and has a `no` clause for that kind with the same distance or a greater one, on either any ground or the same ground: `a ruin with a lair within 5 and no lair within 10`. Every ground that the `no` clause bars has to be barred by the wanted one too, and a clause that isn't on foot bars none. So `a lair within 5 on foot and no lair within 10` is refused, but `a lair within 5 and no lair within 10 on foot` is searched.
- Two such clauses are in different wishes whose subject is the start, since there's only one start.
- Two wishes whose subject is the start put it on different grounds.

Any other wish that no world can meet is still searched, and finds nothing. That may take days, and looks just like a rare wish. One example is `a ruin with the start within 5` together with `the start with no ruin within 10`.

## How it's fast
1. Sites come from a linear congruential sequence, whose low bits depend only on the seed's low bits. Those bits choose which half of a region a site is in, then which half of that, and so on (src/world.stet).
2. So a seed's lowest bits, its *prefix*, put each site in a box. If a wish's boxes are too far apart, no seed with that prefix can match (src/sites.stet, src/spacing.stet).
3. Prefixes are extended from 20 bits to 26, and the survivors to 32. Each step tests all 64 of a prefix's children at once (src/wheel.stet, src/coarse.stet, src/fine.stet).
4. The seeds that share a surviving 32-bit prefix are a *family*. A *sweep* checks each family throughout a *window* of seeds as soon as it's found, so survivors are never stored. The window's matches are then sorted and printed (src/sweep.stet, src/window.stet).
5. If low bits reject too little, or only a few matches are wanted, a *scan* checks every seed instead. Timings decide which (src/scan.stet, src/forecast.stet, src/sifter.stet).
6. The checks run on every core, on 32 seeds at a time, and the seeds that pass one are packed together for the next. They're timed on a sample, and the one that spends least on each rejection goes first (src/candidates.stet, src/exact.stet, src/census.stet, src/plan.stet). A wish's clauses are handed to them with the strictest first (src/clause_order.stet).
7. Walks come last. The steps above take a wanted clause on foot as if it went straight, and leave out a `no` clause on foot. The seeds that pass are then walked in order, on every core, in batches of about 50 ms (src/walker.stet). Now and then every walk is timed on a few of those seeds, to find the quickest order for each wish's clauses, and for the wishes (src/audition.stet). A walk is found by a flood with a bit for each tile, which works out terrain only where it arrives (src/flood.stet).
8. With `--distinct`, a search remembers each layout that it meets, and drops the repeats (src/layout_set.stet). A resumed search doesn't search the earlier seeds all over again. When it first meets a layout, the match's *twins*, the seeds from before the stop with that layout, go through the checks, nearest first, until one matches or none is left (src/weeder.stet).

Terrain depends on all 48 bits, so low bits can't help with `on` or `no`. These times are from four shared cores with AVX-512, and vary by a third with the machine's load. Without AVX-512 the first four take two to six times as long. All but the fourth are with `--all --brief`:

| Wishes | Seeds | Time | Memory |
|-|-|-|-|
| `a ruin with 2 other ruins within 8 and a spring within 12` | 100 billion, with 1,045,923 matches | 0.04 s | 7 MB |
| `the start on meadow with a village within 20 and a spring within 20 and no lair within 50`, `a tower on peaks with 2 lairs within 20` and `a village on shore with 2 ruins within 16` | 200 billion, with 121,700 | 0.5 s | 7 MB |
| `the start on meadow with no lair within 100 and no tower within 60` and `a tower on peaks with a spring within 30` | 2 billion, with 410,720 | 1.0 s | 5 MB |
| The first wish, with maps | its first 50,000 matches | 0.11 s | 10 MB |
| `a ruin with 3 ruins within 2 and a spring within 3 and a tower within 5` | all 2^48, with none | 0.08 s | 6 MB |
| `a ruin with 2 ruins within 30 and a spring within 10 and no lair within 200` | 10 billion | 4 s | 7 MB |
| `the start with no lair within 127` | 1 billion | 2 s | 4 MB |
| The first wish, with both clauses `on foot` | 10 billion, with 104,540 | 0.1 s | 7 MB |
| The first wish, with `--distinct` | 100 billion, with 89,685 | 0.05 s | 11 MB |
| `the start on peaks with a ruin within 3 and a tower within 3 and no lair within 70` | all 2^48, with 193 million | 17 s | 60 MB |
| The same, with `--distinct` | all 2^48, with 577,691 | 19 s | 66 MB |

A seed's walks take from a few microseconds, if they're short, to a millisecond for a clause of 255 steps that's tried from every landmark. So a wish that only its walks make rare, such as `a ruin with no lair within 255 on foot`, covers thousands or millions of seeds a second, and not billions. A search can't stop in the middle of a seed, so thousands of such long clauses in one command can delay a stop by seconds, or more.

An unbroken search takes up to about one and a half times as long with `--distinct`, and at most about twice. The extra memory grows with the layouts that it meets: 2 MB to begin with, about 10 MB for a million, 100 MB for 16 million, and 600 MB from about 20 million on. It grows no further, even for all 2^32, so **the most that a search takes is about 700 MB.** A range of up to 2^32 seeds has no twins, and needs none of that.

A `--distinct` search that's resumed far into its range is slower, since it checks twins for each layout that it meets. That adds little if most of a layout's seeds match. If few do, it takes about ten times as long as without `--distinct`, and up to thirty times on a short stretch. The table's last search takes about 10 s for the 10 trillion seeds from 200 trillion on, against 0.7 s without. So it may be quicker to run such a search again from the start than to resume it.

A window's matches wait in memory, so a long search with many millions of them takes more, such as 50 MB.

## What's proved, and what's tested
### Proved
These hold for any wishes and any range, with or without walks or `--distinct`, and whichever way timings send the search.

They're about the search itself. What comes before and after it is only tested: reading your wishes and options, printing listings and maps, the exit code, and wording the command that resumes a search.

- **Every seed that's found meets the wishes.** It meets them all in its normally generated world, in the sense of "Worlds and wishes". This is proved of the fast code that runs, and doesn't rest on checking the seed again.
- **Early rejection loses no match.** A search has found every match from its first seed up to its position, apart from those that `--distinct` is meant to skip. That covers every shortcut and every order of checks in "How it's fast", and a wish that's dismissed as impossible.
- **Walks are counted exactly, and their lengths are the shortest.** A clause on foot counts a landmark just when a walk of that few steps joins the two. The length that's found for it is the shortest that the first such clause allows.
- **`--distinct` gives the lowest match of each layout, and no other seed.** It keeps a match just when no earlier one in the range has its low 32 bits. The range begins at `--since`, or else at `--from`. Without `--distinct`, nothing is skipped.
- **Resuming gives the seeds of one run.** A stopped search and one from its position together find just what an unbroken one does, once each and in rising order. The second needs the same wishes and, with `--distinct`, the same start for its range.
- **Resuming keeps the count.** A search never prints more than its count. If it stops short, it's set to resume at its position for just the missing matches, and the two together give the seeds of one run for that count.
- **A search for a count doesn't give up early,** unless it has a time limit, gets a signal or runs out of seeds. It's only tested that a search uses all of its time, that its seeds run out just at `--before`, and that `--all` goes on that far.
- **A stopped search has got further.** Its position is past where it began, unless a signal stopped it or its range was empty.
- **Just the three contradictions are refused.** `search` refuses those in "Worlds and wishes" before it searches anything. It never calls wishes a contradiction if some world meets them. Which parts it quotes is only tested.
- **`--brief` prints just the seeds that were found.** They're all written, in decimal and one on each line, before a position is given. If writing them fails, no position is given.
- **A signal isn't overlooked.** A search only ends normally if no signal had come by the time that it printed its position.
- **The test that `show` uses judges wishes rightly.** It says that a world meets a wish just when "Worlds and wishes" does. A match's listing comes from the same test, on the normally generated world.

The claims to read are in src/search.stet, src/search_command.stet and src/main.stet. A wish's meaning is at the end of src/wish.stet, a walk's is in src/walk.stet, and that of a layout's first match is in src/answer.stet. The longer lemmas are in src/proofs/.

The proofs take the compiler and the claims of Stet's libraries as given.

### Checked as it runs
The proofs rely on these checks, which cost little. If one fails, the program panics and gives no position.
- A proof can't follow work to another core and back (src/crew.stet). So each piece says which wishes and seeds it's for, and the pieces are checked to be the right ones, in order and with none missing.
- Each batch begins where the last one ended, its seeds are in rising order, and no family was swept twice.
- Indexes and sizes, such as the room in the sieve's lists, are checked wherever the compiler didn't prove them.

A match with a map is also checked against its wishes again as it's printed.

### Only tested
- **That a search ends.** The proofs are about what it has returned so far. They don't say that it never panics, or that the sieve rejects anything, or how fast it is. slow/time_limit.sh checks that little of a time limit is wasted.
- **The command line.** That covers reading wishes from words, passing on the options, stopping in time for a limit or a signal, exit codes, the counts in `--explain`, and wording the command that resumes a search, with its wishes, position, count, `--before` and `--since`. Resuming is tried on ten billion seeds, with a real signal, and with random counts and stops.
- **Maps,** and the text beside them: the seed, the landmarks and walks that are listed, that the first landmark to meet a wish is chosen, and that each match gets one.
- **That worlds never change.** A test pins five of them.

The tests compare the search with a plain one, which generates every world normally: on wishes that a seed only just meets or misses, on single prefixes and families, and on the first 2^26 seeds. The first four searches above are compared with what an earlier, differently built version printed. Two of them are cut short in test/large.sh, and run in full by slow/organizer.sh.

Walks are also compared with a plain search, a tile at a time. test/on_foot.sh checks that a tight wish on foot covers ten billion seeds in time, and that a limit or a signal stops walks of 255 steps within a second.

test/speeds.sh races searches that should take about as long as each other (testing/speeds.stet): made-up wishes in several orders, and others with and without `--distinct`. It fails if one takes over three times as long, plus half a second. The figures for memory were measured by hand.

`--distinct` is compared with a plain search of each match's twins. test/distinct.sh compares it with weeding the output of a search without it, on up to all 2^48 seeds, and after stops for a count, a time limit and a signal.

Timings choose a search's path, so testing/paths.stet forces each in turn (src/choices.stet): scan and sweep, both exact tests, and several sizes of whole window, with more wishes and clauses than the sieve holds. It compares them with the plain search on a million seeds at a time. Larger windows are compared with a scan, and one of 65 times 2^32 seeds with smaller windows. test/paths.sh runs it, and test/no_avx512.sh runs part of it on a build without AVX-512. slow/no_avx512.sh runs all of it, and the scripts that try the program itself, on such a build.
