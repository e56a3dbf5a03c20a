// The commands that are refused, and those that come near to it.
import server/scenarios { CommandResult, run_command }
import ./main { with_tool }

test "a seed has 48 bits" with scenarios {
  with_tool(() => {
    expect run_command("show 281474976710655").exit_code == 0
    expect run_command("show 281474976710656").exit_code == 2
    expect run_command("show -1").exit_code == 2
  })
}

test "options that make no sense are refused" with scenarios {
  with_tool(() => {
    options =
      each("--from 2 --before 1", "--all -n 2", "-n 0", "--for 0s", "--before 281474976710657")
    expect run_command("search {options} 'a ruin'").exit_code == 2
    expect run_command("search").exit_code == 2
  })
}

test "--distinct is in search's help, and show doesn't take it" with scenarios {
  with_tool(() => {
    expect run_command("search --help").stdout.contains("\n  --distinct ")
    shown = run_command("show --distinct 2806")
    expect shown.exit_code == 2 and shown.stdout == ""
  })
}

test "--since needs --distinct, and can't be above --from" with scenarios {
  with_tool(() => {
    (options, message) = each(
      ("--from 5 --since 5", "--since needs --distinct"),
      ("--from 5 --distinct --since 6", "--since is above --from"),
    )

    result = run_command("search {options} 'a ruin'")
    expect result.exit_code == 2 and result.stdout == "" and result.stderr.contains(message)
  })
}

test "a badly worded wish is refused" with scenarios {
  with_tool(() => {
    expect run_command("show 7 'a ruin' 'a ruin by the sea'") == CommandResult {
      exit_code: 2,
      stderr: "seedsift: wish 2: expected \"with\", but found \"by\"\n",
    }
  })
}

const impossible = "a ruin with a lair within 5 and no lair within 10"

test "a wish that can't be read is reported before a contradiction" with scenarios {
  with_tool(() => {
    (wished, mistake) = each(
      ("a ruin by the sea", `expected "with", but found "by"`),
      ("a tower with a lair within 9 on feet", `expected "and", but found "on"`),
    )

    expect run_command("search '{impossible}' '{wished}'")
      == CommandResult { exit_code: 2, stderr: "seedsift: wish 2: {mistake}\n" }
  })
}

test "a wish that contradicts itself is refused, whatever the range" with scenarios {
  with_tool(() => {
    options = each("", "--before 1000", "--from 7 --before 7", "--all --explain")
    expect run_command("search {options} '{impossible}'") == CommandResult {
      exit_code: 2,
      stderr: `seedsift: wish 1 contradicts itself: "a lair within 5" and "no lair within 10"`
        + "\n",
    }

    tower = "a tower with no lair within 30 and a ruin within 9 and 2 lairs on peaks within 30"
    expect run_command("search {options} 'a spring' '{tower}'") == CommandResult {
      exit_code: 2,
      stderr: `seedsift: wish 2 contradicts itself: "no lair within 30" and `
        + `"2 lairs on peaks within 30"`
        + "\n",
    }
  })
}

test "wishes about the start that contradict each other are refused" with scenarios {
  with_tool(() => {
    lair = "'the start with a lair on hills within 5'"
    no_lair = "'the start on meadow with no lair on hills within 10'"
    expect run_command("search --before 1000 {lair} 'a ruin' {no_lair}") == CommandResult {
      exit_code: 2,
      stderr: "seedsift: wishes 1 and 3 contradict each other: "
        + "\"a lair on hills within 5\" and \"no lair on hills within 10\"\n",
    }

    meadow = "'the start on meadow with a village within 20'"
    expect run_command("search --before 1000 'the start on sea' {meadow}") == CommandResult {
      exit_code: 2,
      stderr: "seedsift: wishes 1 and 2 contradict each other: "
        + "\"the start on sea\" and \"the start on meadow\"\n",
    }
  })
}

test "a refusal quotes clauses on foot" with scenarios {
  with_tool(() => {
    (lair, no_lair) = ("a lair within 5 on foot avoiding peaks", "no lair within 10 on foot")
    expect run_command("search --before 1000 'a ruin with {lair} and {no_lair}'") == CommandResult {
      exit_code: 2,
      stderr: "seedsift: wish 1 contradicts itself: \"{lair}\" and \"{no_lair}\"\n",
    }
  })
}

test "wishes that only come near to a contradiction are searched" with scenarios {
  with_tool(() => {
    wishes = [
      "'a ruin with a lair within 11 and no lair within 10'",
      "'a village with a lair within 20 and no lair on peaks within 30'",
      "'a ruin with no lair within 60'",
      "'the start on meadow'",
      "'the start with a tower within 40 and no tower on shore within 40'",
    ]

    result = run_command("search --brief {wishes.join(" ")}")
    expect result.exit_code == 0 and result.stdout == "295\n853\n1869\n"
  })
}

test "show says that a contradiction isn't met" with scenarios {
  with_tool(() => {
    result = run_command("show 7 '{impossible}'")
    expect result.exit_code == 1 and result.stdout.contains("\n  not met: {impossible}\n")
  })
}
