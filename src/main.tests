// These tests run the real main on a simulated machine.
import tasks
import server/scenarios { CommandResult, run_command, start_command }
import ./helpers { plain_distinct, plain_search }

fn with_tool(scene: fn()) { scenarios.run(main, autostart: false, scene) }

test "show lists a world's landmarks" with scenarios {
  with_tool(() => {
    expect run_command("show 7").stdout.contains("start at 128,128 on ")
  })
}

test "a seed has 48 bits" with scenarios {
  with_tool(() => {
    expect run_command("show 281474976710655").exit_code == 0
    expect run_command("show 281474976710656").exit_code == 2
    expect run_command("show -1").exit_code == 2
  })
}

test "show says where a world meets a wish, and exits with 1 if it doesn't" with scenarios {
  with_tool(() => {
    met = run_command("show 7 'the start with a ruin within 20'")
    expect met.exit_code == 0 and met.stdout.count("R") == 1
    expect met.stdout.starts_with(
      "seed 7\n  start at 128,128 on peaks\n    ruin at 148,121 on hills, 20 steps away\n+ 107,93 -"
    )

    unmet = run_command("show 7 'a ruin' 'the start with a ruin within 19'")
    expect unmet.exit_code == 1
    expect unmet.stdout.contains("\n  not met: the start with a ruin within 19\n")
  })
}

test "a badly worded wish is refused" with scenarios {
  with_tool(() => {
    expect run_command("show 7 'a ruin' 'a ruin by the sea'") == CommandResult {
      exit_code: 2,
      stderr: "seedsift: wish 2: expected \"with\", but found \"by\"\n",
    }
  })
}

const near_spring = "a ruin with a spring within 4"

fn seed_lines(from: Int, before: Int) -> Text {
  plain_search([wording.parse(near_spring)], from, before).map(seed => "{seed}\n").join("")
}

// Returns the arguments of the command that a search said to resume with.
fn resume_arguments(stderr: Str) -> Text? {
  (_, command) = stderr.cut_text("\nresume with: seedsift ")
  (try command).trim()
}

test "a search prints three matches, each as show does" with scenarios {
  with_tool(() => {
    seeds = plain_search([wording.parse(near_spring)], 0, 100)[..3]
    shown = seeds.map(seed => run_command("show {seed} '{near_spring}'").stdout)
    result = run_command("search '{near_spring}'")
    expect result.exit_code == 0
    expect result.stdout == shown.join("").replace("{map.legend}\n", "") + "{map.legend}\n"
    expect result.stderr.starts_with("matches: 3, seeds searched: ")
  })
}

test "running each printed command in turn gives the seeds of one run" with scenarios {
  with_tool(() => {
    var arguments = "search --brief --from 1000 --before 1600 -n {each(1, 7)} '{near_spring}'"
    var printed = ""
    loop {
      result = run_command(arguments)
      printed += result.stdout
      arguments = resume_arguments(result.stderr) else {
        expect result.stderr.ends_with("\nfinished at 1600\n")
        break
      }
    }

    expect printed == seed_lines(1000, 1600)
    expect run_command("search --brief --all --from 1000 --before 1600 '{near_spring}'").stdout
      == printed
  })
}

test "a search can end at the last seed, or find nothing" with scenarios {
  with_tool(() => {
    last = run_command("search --brief --from 281474976710654 'the start'")
    expect last.stdout == "281474976710654\n281474976710655\n"
    expect last.stderr.ends_with("\nfinished at 281474976710656\n")

    empty = run_command("search --before 50 'a village on sea'")
    expect empty.exit_code == 0 and empty.stdout == "" and empty.stderr.starts_with("matches: 0,")
  })
}

test "options that make no sense are refused" with scenarios {
  with_tool(() => {
    options =
      each("--from 2 --before 1", "--all -n 2", "-n 0", "--for 0s", "--before 281474976710657")
    expect run_command("search {options} 'a ruin'").exit_code == 2
    expect run_command("search").exit_code == 2
  })
}

test "when its reader goes away, a search ends with 141, and gives no position" with scenarios {
  with_tool(() => {
    process = start_command("search --all 'a ruin'")
    process.close_output()
    expect process.wait_for_exit(1m) == 141 and process.stderr() == ""
  })
}

test "--explain lists the checks in the order that they ran" with scenarios {
  with_tool(() => {
    stderr =
      run_command("search --all --brief --explain --before 200 'a ruin' 'start on peaks'").stderr
    lines = stderr.lines()
    expect lines[..2] == ["low bits: 0, prefixes surviving: 1 of 1", "seeds checked: 200"]
    expect lines[2].starts_with("  wish 2, exact: ")
    expect lines[3].starts_with("  wish 1, exact: ") and lines[3].ends_with("rejects 0.0%")
  })
}

test "a signal stops a search, and its command resumes it" with scenarios {
  with_tool(() => {
    process = start_command("search --all --brief --before 3000 '{near_spring}'")
    while process.stdout().lines().size < 5 { _ = tasks.yield_now() }
    process.signal(each(:int, :term, :hup))
    expect process.wait_for_exit(1m) != 0

    arguments = resume_arguments(process.stderr()) else panic("it wasn't stopped in time")
    expect process.stdout() + run_command(arguments).stdout == seed_lines(0, 3000)
  })
}

test "the command that resumes a search keeps all of its options" with scenarios {
  with_tool(() => {
    options = "--before 9 --matches 2 --for 90s --brief --explain"
    stderr = run_command("search --from 3 {options} 'START' 'ruins with 1 ruin within 255'").stderr
    expect resume_arguments(stderr)
      == "search --from 5 {options} 'the start' 'a ruin with 1 other ruin within 255'"
  })
}

test "many matches come out whole and in order" with scenarios {
  set_time_limit(120s)
  with_tool(() => {
    expect run_command("search --brief -n 32000 --from 999990000 'the start'").stdout
      == List.filled_by(32_000, i => "{999_990_000 + i}\n").join("")

    lines = run_command("search -n 200 'the start'").stdout.lines()
    expect lines.size == 200 * 36 + 2
    for seed in 0..200 { expect lines[36 * seed] == "seed {seed}" }
  })
}

test "a signal during a search's last step still ends the program" with scenarios {
  with_tool(() => {
    process = start_command("search --brief -n 1 'the start'")
    while process.stdout().is_empty() { _ = tasks.yield_now() }
    expect process.exit_code() is none
    process.signal(:int)
    expect process.wait_for_exit(1m) == 130
    expect resume_arguments(process.stderr()) == "search --from 1 --matches 1 --brief 'the start'"
  })
}

// Interrupts a command once it has printed this many lines, and returns its output and the
// arguments that resume it.
fn interrupt(arguments: Str, lines: Int) -> (Text, Text) {
  process = start_command(arguments)
  while process.stdout().lines().size < lines { _ = tasks.yield_now() }
  process.signal(:int)
  expect process.wait_for_exit(1m) == 130
  (process.stdout(), resume_arguments(process.stderr()) else panic("its range has no end"))
}

test "an interrupted search resumes for the rest of its count" with scenarios {
  with_tool(() => {
    (printed, arguments) = interrupt("search --brief -n 40 'the start'", lines: 20)
    expect printed.lines().size == 28
    expect arguments == "search --from 28 --matches 12 --brief 'the start'"
  })
}

test "a search that printed all of its count, or none, resumes for as many" with scenarios {
  with_tool(() => {
    full = run_command("search -n 4 --brief 'the start with 3 ruins within 25'")
    expect full.exit_code == 0 and full.stdout == "9\n179\n516\n576\n"
    expect full.stderr.contains(" --matches 4 ")
    expect resume_arguments(run_command("search --brief 'the start'").stderr)
      == "search --from 3 --brief 'the start'"

    options = "{each("", "--matches 4 ")}--for 0.001ms 'the start with 3 ruins within 2'"
    empty = run_command("search {options}")
    arguments = resume_arguments(empty.stderr) else panic("its range has no end")
    expect empty.stdout == "" and arguments.words().list()[3..].join(" ") == options
  })
}

type SmallCount = Int where 1 <= it <= 30

test "however often it's stopped, a search ends with the seeds of one run for its count" (
  count: SmallCount?,
  has_time_limit: Bool,
  lines_before_signals: [SmallCount; 3],
) with scenarios {
  with_tool(() => {
    wanted = count else 3
    wished = "a ruin with a spring within {if count is none { 0 } else { 4 }}"
    unbroken = "search --brief {count.map(n => "-n {n}") else ""} '{wished}'"
    var arguments = if has_time_limit { "{unbroken} --for 1us" } else { copy unbroken }
    var printed = "", runs = 0
    while printed.lines().size < wanted {
      process = start_command(arguments)
      if lines_before_signals.get(runs) is some(lines) {
        while process.exit_code() is none and process.stdout().lines().size < lines {
          _ = tasks.yield_now()
        }

        process.signal(:int)
      }

      expect process.wait_for_exit(1m) is not none
      printed += process.stdout()
      arguments = resume_arguments(process.stderr()) else panic("its range has no end")
      runs += 1
    }

    expect printed == run_command(unbroken).stdout
  })
}

const impossible = "a ruin with a lair within 5 and no lair within 10"

test "a wish that contradicts itself is refused, whatever the range" with scenarios {
  with_tool(() => {
    options = each("", "--before 1000", "--from 7 --before 7", "--all --explain")
    expect run_command("search {options} '{impossible}'") == CommandResult {
      exit_code: 2,
      stderr: `seedsift: wish 1 contradicts itself: "a lair within 5" and "no lair within 10"`
        + "\n",
    }

    tower = "a tower with no lair within 30 and a ruin within 9 and 2 lairs on peaks within 30"
    expect run_command("search {options} 'a spring' '{tower}'") == CommandResult {
      exit_code: 2,
      stderr: `seedsift: wish 2 contradicts itself: "no lair within 30" and `
        + `"2 lairs on peaks within 30"`
        + "\n",
    }
  })
}

test "wishes about the start that contradict each other are refused" with scenarios {
  with_tool(() => {
    lair = "'the start with a lair on hills within 5'"
    no_lair = "'the start on meadow with no lair on hills within 10'"
    expect run_command("search --before 1000 {lair} 'a ruin' {no_lair}") == CommandResult {
      exit_code: 2,
      stderr: "seedsift: wishes 1 and 3 contradict each other: "
        + "\"a lair on hills within 5\" and \"no lair on hills within 10\"\n",
    }

    meadow = "'the start on meadow with a village within 20'"
    expect run_command("search --before 1000 'the start on sea' {meadow}") == CommandResult {
      exit_code: 2,
      stderr: "seedsift: wishes 1 and 2 contradict each other: "
        + "\"the start on sea\" and \"the start on meadow\"\n",
    }
  })
}

test "wishes that only come near to a contradiction are searched" with scenarios {
  with_tool(() => {
    wishes = [
      "'a ruin with a lair within 11 and no lair within 10'",
      "'a village with a lair within 20 and no lair on peaks within 30'",
      "'a ruin with no lair within 60'",
      "'the start on meadow'",
      "'the start with a tower within 40 and no tower on shore within 40'",
    ]

    result = run_command("search --brief {wishes.join(" ")}")
    expect result.exit_code == 0 and result.stdout == "295\n853\n1869\n"
  })
}

test "a wish that can't be read is reported before a contradiction" with scenarios {
  with_tool(() => {
    expect run_command("search '{impossible}' 'a ruin by the sea'").stderr
      == "seedsift: wish 2: expected \"with\", but found \"by\"\n"
  })
}

test "show says that a contradiction isn't met" with scenarios {
  with_tool(() => {
    result = run_command("show 7 '{impossible}'")
    expect result.exit_code == 1 and result.stdout.contains("\n  not met: {impossible}\n")
  })
}

test "show takes a wish on foot" with scenarios {
  with_tool(() => {
    expect run_command("show 301 'the start with a village within 35 on foot'").exit_code == 0

    wished = "the start with a village within 34 on foot"
    (_, some(drawing)) = run_command("show 301").stdout.cut_text("\n+ ") else panic("it has a map")
    expect run_command("show 301 '{wished}'")
      == CommandResult { exit_code: 1, stdout: "seed 301\n  not met: {wished}\n+ {drawing}" }
  })
}

// Checks what show lists for a wish, and that its map is that of a wish with no walks.
fn expect_shown(seed: Seed, wished: Str, straight: Str, lines: [Str]) {
  plain = run_command("show {seed} '{straight}'").stdout
  (_, some(drawing)) = plain.cut_text("\n+ ") else panic("it has a map")
  expect run_command("show {seed} '{wished}'")
    == CommandResult { stdout: "seed {seed}\n{lines.join("\n")}\n+ {drawing}" }
}

test "a landmark that's counted on foot is shown with its shortest walk" with scenarios {
  with_tool(() => {
    wished = "the start with a village within 35 on foot and a ruin within 34"
    expect_shown(301, wished, wished.replace(" on foot", ""), [
      "  start at 128,128 on meadow",
      "    ruin at 162,151 on meadow, 34 steps away",
      "    village at 151,111 on shore, 23 steps away, 35 on foot",
    ])
  })
}

test "a match lists the first landmark whose walks are short enough" with scenarios {
  with_tool(() => {
    wished = "a tower with a ruin within 15 on foot avoiding peaks"
    expect_shown(1, wished, "a tower on hills with a ruin on hills within 3", [
      "  tower at 48,248 on hills",
      "    ruin at 46,245 on hills, 3 steps away, 3 on foot",
    ])
  })
}

test "the walk that's shown is by the first clause on foot that counted it" with scenarios {
  with_tool(() => {
    (first, length) = each(
      ("a village within 29 on foot avoiding forest", 29),
      ("no village within 28 on foot avoiding forest", 25),
      ("a village within 29", 25),
    )

    expect run_command("show 77 'the start with {first} and a village within 29 on foot'").stdout
      .contains("\n    village at 103,103 on meadow, 25 steps away, {length} on foot\n")
  })
}

test "a refusal quotes clauses on foot" with scenarios {
  with_tool(() => {
    (lair, no_lair) = ("a lair within 5 on foot avoiding peaks", "no lair within 10 on foot")
    expect run_command("search --before 1000 'a ruin with {lair} and {no_lair}'") == CommandResult {
      exit_code: 2,
      stderr: "seedsift: wish 1 contradicts itself: \"{lair}\" and \"{no_lair}\"\n",
    }
  })
}

test "a search takes wishes on foot, and its resume command keeps them" with scenarios {
  with_tool(() => {
    wished = "'the start with a village within 40 on foot and a tower within 40 on foot'"
    both = run_command("search -n 10 --brief {wished}")
    expect both.exit_code == 0 and both.stdout == "37\n49\n60\n65\n73\n77\n89\n92\n95\n99\n"
    expect both.stderr.ends_with(" {wished}\n")

    grounds = "hill or sea or forests or hills"
    ruins = run_command(
      "search -n 5 --brief 'The Start with 2 Ruins within 40 On Foot Avoiding {grounds}'"
    )
    expect ruins.exit_code == 0 and ruins.stdout == "32\n96\n106\n118\n124\n"
    expect ruins.stderr.ends_with(
      " 'the start with 2 ruins within 40 on foot avoiding forest or hills'\n"
    )
  })
}

test "a lair just across a strait is fine on foot" with scenarios {
  with_tool(() => {
    result =
      run_command("search --brief 'a ruin with a lair within 20 and no lair within 30 on foot'")
    expect result.exit_code == 0 and result.stdout == "1188\n2893\n3548\n"
  })
}

test "--explain says what the walks rejected" with scenarios {
  with_tool(() => {
    // Of the first 200 straight matches, 40 can't be walked, and 99 can't if peaks are barred.
    (way, percent) = each(("on foot", "20.0"), ("on foot avoiding peaks", "49.5"))
    straight = "'the start with a village within 40 and a tower within 40'"
    seeds = run_command("search -n 200 --brief {straight}").stdout.lines()
    last = seeds[199].to_int() else panic("it's a seed")
    wishes = "'a ruin' {straight.replace("40", "40 {way}")}"
    stderr = run_command("search --all --brief --explain --before {last + 1} {wishes}").stderr
    [.., walks, _, _] = stderr.lines() else panic("it's explained")
    expect walks.starts_with("  wish 2, walks on foot: ")
    expect walks.ends_with(" ns a seed, rejects {percent}%")
  })
}

test "--distinct is in search's help, and show doesn't take it" with scenarios {
  with_tool(() => {
    expect run_command("search --help").stdout.contains("\n  --distinct ")
    shown = run_command("show --distinct 2806")
    expect shown.exit_code == 2 and shown.stdout == ""
  })
}

test "--since needs --distinct, and can't be above --from" with scenarios {
  with_tool(() => {
    (options, message) = each(
      ("--from 5 --since 5", "--since needs --distinct"),
      ("--from 5 --distinct --since 6", "--since is above --from"),
    )

    result = run_command("search {options} 'a ruin'")
    expect result.exit_code == 2 and result.stdout == "" and result.stderr.contains(message)
  })
}

test "seeds before the range use up no layout, and its start is kept for resuming" with scenarios {
  with_tool(() => {
    result = run_command("search --distinct --from 5000000000 'the start'")
    expect result.stdout == run_command("search --from 5000000000 'the start'").stdout
    expect resume_arguments(result.stderr)
      == "search --from 5000000003 --distinct --since 5000000000 'the start'"
  })
}

test "a skipped match is searched, but isn't printed or counted" with scenarios {
  with_tool(() => {
    // Only the first two seeds have no twin in the range, which began a lap before the third.
    result =
      run_command("search --distinct --since 2 --from 4294967296 --before 4294967396 'start'")
    expect result.exit_code == 0
    expect result.stdout == run_command("search --from 4294967296 -n 2 'start'").stdout
    expect result.stderr.starts_with("matches: 2, seeds searched: 100, ")
    expect result.stderr.ends_with("\nfinished at 4294967396\n")
  })
}

test "however it's stopped, a --distinct search resumes for just the new layouts" with scenarios {
  with_tool(() => {
    wished = "the start with a village within 30 on foot"
    (from, before) = (3 << 32, (3 << 32) + 500)
    stop = each("-n 1", "-n 5", "--all --for 1us", "--all --explain")
    var arguments =
      "search --brief --distinct --since 40 --from {from} --before {before} {stop} '{wished}'"
    var printed = ""
    loop {
      process = start_command(arguments)
      while process.exit_code() is none and process.stdout().lines().size < 7 {
        _ = tasks.yield_now()
      }

      process.signal(:int)
      expect process.wait_for_exit(1m) is not none
      printed += process.stdout()
      arguments = resume_arguments(process.stderr()) else break
    }

    expected = plain_distinct([wording.parse(wished)], 40, from, before)
    expect expected.size > 7 and printed == expected.map(seed => "{seed}\n").join("")
  })
}
