# seedsift

seedsift finds worlds for an invented game. The game makes each world from a number, its *seed*, and there are 2^48 of them. You describe the landmarks that you wish for, and seedsift prints the seeds whose worlds have them, each with a map. It usually covers billions of seeds a second.

It's for people who organize challenges, and want every player to begin in a world with, say, three ruins close together and a spring nearby.

## Build it and run a search
You need the Stet toolchain. The first build takes a few minutes, since it also runs the proofs and the tests.

    stet release -o out/seedsift
    export PATH="$PWD/out:$PATH"

This asks for one world that starts on meadow, with three ruins and a spring close by:

    seedsift search -n 1 'the start on meadow with 3 ruins within 12 and a spring within 12'

It prints the seed, the landmarks that meet the wish and a map, and then says how to get more. The last two lines go to standard error, and their numbers may differ on your machine.

    seed 2806
      start at 128,128 on meadow
        ruin at 125,127 on meadow, 3 steps away
        ruin at 140,125 on meadow, 12 steps away
        ruin at 133,128 on meadow, 5 steps away
        spring at 131,126 on meadow, 3 steps away
    + 101,95 --------------------------------------------------------+
    |"""...~~~~~~~~~...""""""""""""""""""""""""""""""                |
    |""....~~~~~~~~~~..""""""""""""""""""""""""""""""                |
    |"""...~~~~~~~~~...""""""""""""""""""""""""""""""                |
    |"""......~~~~....."""""""""""""""""""""""""""""""               |
    |""""..............""""""""""""""""""""""""""""""""              |
    |"""""""""""""""""".......................""""""""""""......     |
    |""""""""""""""""""......~~~~~~~~~...........................""""|
    |""""""""""""""""""....~~~~~~~~~~~~~~~........................"""|
    |""""""""""""""""""...~~~~~~~~~~~~~~~~~~.......................""|
    |""""""""""""""""""...~~~~~~~~~~~~~~~~~~.......................""|
    |""""""""""""""    ....~~~~~~~~~~~~~~~.......................""""|
    |."""""""""""        ..............................""....."""""""|
    |.."""""""""             ..................""""""""""""""""""""""|
    |..."""""""                              """"""""""""""""""""""""|
    |..."""""""                      v       """"""""""""""""""""""""|
    |..."""""""                    S        R """""""""""""""""""""""|
    |....""""""              R  @    R       v"""""""""""""""""""""""|
    |...""""""                                """""""""""""""""""""""|
    |..."""""                                 """""""""""""""""""""""|
    |..."""                                    """"""""""""""""""""""|
    |..                                         """""""""""....."""""|
    |                                  .........."""................"|
    |                       .........................................|
    |                    .................................~~~~~~~~...|
    |                    ................................~~~~~~~~~~..|
    |                   .................................~~~~~~~~~~..|
    |                 ........................................~......|
    |    ......v...................................................."|
    |  ..................................................... """"""""|
    | .....~~~~~~~~~~~~~~~~................~~~~~~~.......            |
    | ...~~~~~~~~~~~~~~~~~~~............~~~~~~~~~~~.....             |
    |....~~~~~~~~~~~~~~~~~~~............~~~~~~~~~~~....              |
    +------------------------------------------------------- 164,158 +
    ~ sea  . shore  (blank) meadow  " forest  ^ hills  # peaks
    @ start  r ruin  s spring  v village  t tower  l lair  CAPITALS wished for
    matches: 1, seeds searched: 3,840, time: 0.00s
    resume with: seedsift search --from 3840 --matches 1 'the start on meadow with 3 ruins within 12 and a spring within 12'

Seeds come in rising order, and these options choose which ones you get:

| Option | What it does |
|-|-|
| `-n N` or `--all` | It stops after N matches, or goes on to the end. With neither, it stops after 3. |
| `--from SEED`, `--before SEED` | They limit the range of seeds. |
| `--for TIME` | It stops after a time such as `90s` or `2h`. |
| `--brief` | It prints only the seeds, one on each line. |
| `--distinct` | It prints only the lowest match of each layout. |
| `--explain` | It ends by saying how the seeds were sifted. |

A seed's *layout* is its low 32 bits. Seeds with the same layout have the same sites for landmarks, on different terrain, so a player who knows one knows where to look in the others. This search has 164 matches, and `--distinct` keeps 38 of them:

    seedsift search --distinct --all --brief --before 100000000000 \
      'the start with a ruin within 1 and a spring within 1 and a village within 1'

To see a seed's whole world, run `seedsift show 2806`. Add wishes after the seed to see where it meets them.

The exit code is 0 even if a search finds nothing. It's 1 if `show` is given a wish that isn't met, 2 for a mistake in the command or a search for a contradiction, and 3 if output was lost.

## Write wishes
A world is 256 by 256 tiles, with the start at 128,128. Each of its 16 regions, of 64 by 64, has one site for each kind of landmark. The landmark is there only if the ground suits it.

| Landmark | Stands on |
|-|-|
| start | anything, even sea |
| ruin | shore, meadow, forest, hills, peaks |
| spring | meadow, forest, hills |
| village | shore, meadow |
| tower | shore, hills, peaks |
| lair | forest, hills, peaks |

A wish is one argument, of the form `a THING` or `a THING with CLAUSE and CLAUSE …`. A thing is a landmark, with or without its ground, as in `tower on peaks`. A clause is one of these:

| Clause | Means |
|-|-|
| `a spring within 12` | There's at least one. |
| `2 ruins on hills within 30` | There are at least that many. |
| `no lair within 40` | There's none. |
| `the start within 20` | The start is that near. |

A world meets a wish if one landmark fits the thing and meets all of the clauses. It never counts itself. Distance is in steps, and a diagonal step is one step. Every distance is from that one landmark, so two of the ruins in `a ruin with 2 other ruins within 8` may be 16 apart.

You can give several wishes. A seed has to meet them all, but each may be met in a different place. The order of wishes and clauses doesn't change the seeds, and makes little difference to the time.

    seedsift search 'a ruin with 2 other ruins within 8 and a spring within 12' \
      'the start on meadow with a village within 10 and no lair within 60'

### Walking
Steps go straight over any ground, unless the clause ends with `on foot`. That may be followed by grounds to keep off, as in `2 towers on shore within 30 on foot avoiding hills or peaks`.
- Such a clause counts a landmark if a walk of at most its distance joins the two. So `no lair within 60 on foot` may allow a lair just across a strait.
- A step goes to any of a tile's eight neighbors in the world, and may pass diagonally between two barred tiles.
- Sea is always barred, and so is each avoided ground. No tile of a walk may be barred, including the first and the last.
- A landmark that's counted on foot is listed with its shortest walk, by the first such clause: `village at 151,111 on shore, 23 steps away, 35 on foot`.

**Name the start's ground,** as in `the start on meadow`. Otherwise it may be on sea, where it reaches nothing, and so meets any `no … on foot`. Of the first 200 matches of `the start with no lair within 100 on foot`, 188 start on sea.

### Impossible wishes
`search` refuses these three contradictions at once, and quotes two parts that clash:
- A wish wants one or more of a kind of landmark, and has a `no` clause for that kind with the same distance or a greater one, on either any ground or the same ground: `a ruin with a lair within 5 and no lair within 10`. Every ground that the `no` clause bars has to be barred by the wanted one too, and a clause that isn't on foot bars none. So `a lair within 5 on foot and no lair within 10` is refused, but `a lair within 5 and no lair within 10 on foot` is searched.
- Two such clauses are in different wishes whose subject is the start, since there's only one start.
- Two wishes whose subject is the start put it on different grounds.

Any other wish that no world can meet is still searched, and finds nothing. That may take days, and looks just like a rare wish. One example is `a ruin with the start within 5` together with `the start with no ruin within 10`.

## Stop and resume
A search stops when it has its count, when its time is up, or at Ctrl-C. It then prints the command that resumes it, as in the example above. Run that command, and you get just the seeds that an unbroken search would have printed next. If the search was stopped short of its count, the command asks for the matches that are missing. After a full count, it fetches as many again.

The *position* in that command is just `--from SEED`. So after a crash or a full disk, resume from the last seed that was printed, plus one. First delete the last line if it has no newline, since it may be only the start of a seed.

The command that resumes a `--distinct` search also has `--since SEED`, which is where the range first began, so that the layouts from before the stop stay used up. To resume one by hand, give its first `--from`, or 0, as `--since`. Without that it begins a new range with no warning, and layouts may come again.

Before you pipe a long search into another command, or run one in short slices, read the [warnings](#warnings).

## What's proved, and what's only tested
### Proved
The compiler proves these for any wishes and any range, with or without walks or `--distinct`, and whichever way timings send the search. They're about the search itself, and not about reading the command or printing maps. The proofs take the compiler and the claims of Stet's libraries as given.

- **Every seed that's found meets the wishes.** It meets them all in its normally generated world, in the sense of "Write wishes". This is proved of the fast code that runs, and doesn't rest on checking the seed again.
- **Early rejection loses no match.** A search has found every match from its first seed up to its position, apart from those that `--distinct` is meant to skip. That covers every shortcut and every order of checks, and a wish that's dismissed as impossible.
- **Walks are counted exactly, and their lengths are the shortest.** A clause on foot counts a landmark just when a walk of that few steps joins the two. The length that's found for it is the shortest that the first such clause allows.
- **`--distinct` gives the lowest match of each layout, and no other seed.** It keeps a match just when no earlier one in the range has its low 32 bits. The range begins at `--since`, or else at `--from`. Without `--distinct`, nothing is skipped.
- **Resuming gives the seeds of one run.** A stopped search and one from its position together find just what an unbroken one does, once each and in rising order. The second needs the same wishes and, with `--distinct`, the same start for its range.
- **Resuming keeps the count.** A search never prints more than its count. If it stops short, it's set to resume at its position for just the missing matches, and the two together give the seeds of one run for that count.
- **A search for a count doesn't give up early,** unless it has a time limit, gets a signal or runs out of seeds. It's only tested that a search uses all of its time, that its seeds run out just at `--before`, and that `--all` goes on that far.
- **A stopped search has got further.** Its position is past where it began, unless a signal stopped it or its range was empty.
- **Just the three contradictions are refused.** `search` refuses those in "Impossible wishes" before it searches anything. It never calls wishes a contradiction if some world meets them. Which parts it quotes is only tested.
- **`--brief` prints just the seeds that were found.** They're all written, in decimal and one on each line, before a position is given. If writing them fails, no position is given.
- **A signal isn't overlooked.** A search only ends normally if no signal had come by the time that it printed its position.
- **The test that `show` uses judges wishes rightly.** It says that a world meets a wish just when "Write wishes" does. A match's listing comes from the same test, on the normally generated world.

The proofs rely on a few checks that the program makes as it runs. It checks that the work from other cores is for the right wishes and seeds, in order and with none missing or done twice. It checks that each batch of seeds begins where the last one ended and is in rising order, and it checks any index or size that wasn't proved. If one of those fails, it panics and gives no position. A match with a map is also checked against its wishes again as it's printed.

### Only tested
- **It's only tested that a search ends, and how fast.** The proofs are about what it has returned so far, and don't say that it never panics.
- **The command line is only tested.** That covers reading wishes and options, stopping in time for a limit or a signal, exit codes, the counts in `--explain`, and the wording of the command that resumes a search.
- **Maps and listings are only tested,** including that the first landmark to meet a wish is chosen, and that each match gets one.
- **It's only tested that worlds never change.** A test pins five of them.

The tests also compare the search with a plain one, which generates every world normally and finds walks a tile at a time. The scripts in test/ run real searches of up to all 2^48 seeds, stop them with real signals, force each path that timings could choose, and race searches that should take about as long as each other. Those in slow/ are run by hand. They try longer searches and the use of a time limit, and repeat every script that tries the program on a build without AVX-512.

To check it all, run `stet prove --thorough` and `stet test --thorough --scripts`.

## Further details
A newcomer can stop here. [INTERNALS.md](INTERNALS.md) has measured times and memory, how the search works, and where to find its claims and tests. [NOTES.md](NOTES.md) has the smaller rules.

### Warnings
**Ctrl-C in a pipeline can lose seeds.** It also ends the other commands, so after `search … | grep … > file` the file may lack seeds that are before the position. If you may want to resume, write straight to a file with `>` or `>>`, and filter that afterwards. Or stop only the search, by `--for` or by `kill` with its process id. If you've already interrupted a pipeline, ignore the position and resume from the last seed in the file, as after a crash.

**The shortest `--for` that's worth using is about 1 s,** or 10 s for several wishes on one core or without AVX-512. With too little time for its shortcuts, a search checks every seed instead, and says nothing of it. On one core, `a ruin with 2 other ruins within 8 and a spring within 12` covers some 10 million seeds with `--for 50ms`, and over 2,000 billion with `--for 1s`.

**`--for` can be overrun by minutes.** It doesn't stop a search until the position has moved, so that resuming always gets further. A `--distinct` search that's resumed right at a match first has to check up to 65,535 earlier seeds with that layout, which can take minutes if the wishes have long walks. A signal still stops it at once.

**Long walks are slow.** A wish that only its walks make rare, such as `a ruin with no lair within 255 on foot`, covers thousands or millions of seeds a second, and not billions. A search can't stop in the middle of a seed, so thousands of such long clauses in one command can delay a stop by seconds, or more.

**`--distinct` costs time and memory.** An unbroken search takes at most about twice as long with it, and up to about 700 MB. One that's resumed far into its range can take ten to thirty times as long, so it may be quicker to run it again from the start.
