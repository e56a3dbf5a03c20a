// Stopping a search for its count, its time limit or a signal, and resuming it.
import tasks
import unix { SignalKind }
import server/scenarios { CommandResult, run_command, start_command }
import ./helpers { plain_distinct, plain_search }
import ./main { near_spring, with_tool }
import ./wording

fn seed_lines(from: Int, before: Int) -> Text {
  plain_search([wording.parse(near_spring)], from, before).map(seed => "{seed}\n").join("")
}

// Returns the arguments of the command that a search said to resume with.
fn resume_arguments(stderr: Str) -> Text? {
  (_, command) = stderr.cut_text("\nresume with: seedsift ")
  (try command).trim()
}

// Runs a command, and signals it once it has printed this many lines, unless it ends first.
fn interrupt(arguments: Str, lines: Int, signal: SignalKind = :int) -> CommandResult {
  process = start_command(arguments)
  while process.exit_code() is none and process.stdout().lines().size < lines {
    _ = tasks.yield_now()
  }

  process.signal(signal)
  exit_code = process.wait_for_exit(1m) else panic("a signal ends it")
  CommandResult { exit_code, stdout: process.stdout(), stderr: process.stderr() }
}

// Runs a search and then each command that's printed to resume it, until there's none or `wanted`
// lines have been printed. A run is interrupted if `lines_before_signal` has an answer for its
// number. Returns what the last run did, but with the output of them all.
fn run_in_turn(
  first: Str,
  lines_before_signal: fn(Int) -> Int?,
  wanted: Int = Int.max_value(),
) -> CommandResult {
  var arguments = copy first, printed = "", number = 0
  loop {
    result = if lines_before_signal(number) is some(lines) {
      interrupt(arguments, lines)
    } else {
      run_command(arguments)
    }

    printed += result.stdout
    if printed.lines().size < wanted and resume_arguments(result.stderr) is some(next) {
      (arguments, number) = (next, number + 1)
    } else {
      return CommandResult { ..result, stdout: printed }
    }
  }
}

test "the command that resumes a search keeps all of its options" with scenarios {
  with_tool(() => {
    options = "--before 9 --matches 2 --for 90s --brief --explain"
    stderr = run_command("search --from 3 {options} 'START' 'ruins with 1 ruin within 255'").stderr
    expect resume_arguments(stderr)
      == "search --from 5 {options} 'the start' 'a ruin with 1 other ruin within 255'"
  })
}

test "a search takes wishes on foot, and its resume command keeps them" with scenarios {
  with_tool(() => {
    wished = "'the start with a village within 40 on foot and a tower within 40 on foot'"
    both = run_command("search -n 10 --brief {wished}")
    expect both.exit_code == 0 and both.stdout == "37\n49\n60\n65\n73\n77\n89\n92\n95\n99\n"
    expect both.stderr.ends_with(" {wished}\n")

    grounds = "hill or sea or forests or hills"
    ruins = run_command(
      "search -n 5 --brief 'The Start with 2 Ruins within 40 On Foot Avoiding {grounds}'"
    )
    expect ruins.exit_code == 0 and ruins.stdout == "32\n96\n106\n118\n124\n"
    expect ruins.stderr.ends_with(
      " 'the start with 2 ruins within 40 on foot avoiding forest or hills'\n"
    )
  })
}

test "the resume command rewords a loosely written wish" with scenarios {
  with_tool(() => {
    result = run_command(
      "search -n 5 --brief 'START on meadows with no lairs within 100 on foot,"
        + " 1 village within 30 on foot avoiding peak or hill'"
    )
    expect result.exit_code == 0 and result.stdout == "223\n654\n1542\n1995\n2521\n"
    expect result.stderr.ends_with(
      " --matches 5 --brief 'the start on meadow with no lair within 100 on foot"
        + " and a village within 30 on foot avoiding hills or peaks'\n"
    )
  })
}

test "seeds before the range use up no layout, and its start is kept for resuming" with scenarios {
  with_tool(() => {
    result = run_command("search --distinct --from 5000000000 'the start'")
    expect result.stdout == run_command("search --from 5000000000 'the start'").stdout
    expect resume_arguments(result.stderr)
      == "search --from 5000000003 --distinct --since 5000000000 'the start'"
  })
}

test "a search that printed all of its count, or none, resumes for as many" with scenarios {
  with_tool(() => {
    full = run_command("search -n 4 --brief 'the start with 3 ruins within 25'")
    expect full.exit_code == 0 and full.stdout == "9\n179\n516\n576\n"
    expect full.stderr.contains(" --matches 4 ")
    expect resume_arguments(run_command("search --brief 'the start'").stderr)
      == "search --from 3 --brief 'the start'"

    options = "{each("", "--matches 4 ")}--for 0.001ms 'the start with 3 ruins within 2'"
    empty = run_command("search {options}")
    arguments = resume_arguments(empty.stderr) else panic("its range has no end")
    expect empty.stdout == "" and arguments.words().list()[3..].join(" ") == options
  })
}

test "an interrupted search resumes for the rest of its count" with scenarios {
  with_tool(() => {
    stopped = interrupt("search --brief -n 40 'the start'", lines: 20)
    expect stopped.exit_code == 130 and stopped.stdout.lines().size == 28
    expect resume_arguments(stopped.stderr) == "search --from 28 --matches 12 --brief 'the start'"
  })
}

test "a signal during a search's last step still ends the program" with scenarios {
  with_tool(() => {
    stopped = interrupt("search --brief -n 1 'the start'", lines: 1)
    expect stopped.exit_code == 130
    expect resume_arguments(stopped.stderr) == "search --from 1 --matches 1 --brief 'the start'"
  })
}

test "a signal stops a search, and its command resumes it" with scenarios {
  with_tool(() => {
    signal: SignalKind = each(:int, :term, :hup)
    stopped =
      interrupt("search --all --brief --before 3000 '{near_spring}'", lines: 5, signal: signal)
    expect stopped.exit_code != 0

    arguments = resume_arguments(stopped.stderr) else panic("it wasn't stopped in time")
    expect stopped.stdout + run_command(arguments).stdout == seed_lines(0, 3000)
  })
}

test "running each printed command in turn gives the seeds of one run" with scenarios {
  with_tool(() => {
    search = "search --brief --from 1000 --before 1600 '{near_spring}'"
    resumed = run_in_turn("{search} -n {each(1, 7)}", _ => none)
    expect resumed.stderr.ends_with("\nfinished at 1600\n")
    expect resumed.stdout == seed_lines(1000, 1600)
    expect resumed.stdout == run_command("{search} --all").stdout
  })
}

type SmallCount = Int where 1 <= it <= 30

test "however often it's stopped, a search ends with the seeds of one run for its count" (
  count: SmallCount?,
  has_time_limit: Bool,
  lines_before_signals: [SmallCount; 3],
) with scenarios {
  with_tool(() => {
    wished = "a ruin with a spring within {if count is none { 0 } else { 4 }}"
    unbroken = "search --brief {count.map(n => "-n {n}") else ""} '{wished}'"
    resumed = run_in_turn(
      "{unbroken} {if has_time_limit { "--for 1us" } else { "" }}",
      number => lines_before_signals.get(number),
      wanted: count else 3,
    )

    expect resume_arguments(resumed.stderr) is not none
    expect resumed.stdout == run_command(unbroken).stdout
  })
}

test "however it's stopped, a --distinct search resumes for just the new layouts" with scenarios {
  with_tool(() => {
    wished = "the start with a village within 30 on foot"
    (from, before) = (3 << 32, (3 << 32) + 500)
    stop = each("-n 1", "-n 5", "--all --for 1us", "--all --explain")
    resumed = run_in_turn(
      "search --brief --distinct --since 40 --from {from} --before {before} {stop} '{wished}'",
      _ => 7,
    )

    expected = plain_distinct([wording.parse(wished)], 40, from, before)
    expect expected.size > 7 and resumed.stdout == expected.map(seed => "{seed}\n").join("")
  })
}
