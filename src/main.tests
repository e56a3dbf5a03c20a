// These tests run the real main on a simulated machine.
import server/scenarios { CommandResult, run_command }

fn with_tool(scene: fn()) { scenarios.run(main, autostart: false, scene) }

test "show lists a world's landmarks" with scenarios {
  with_tool(() => {
    expect run_command("show 7").stdout.contains("start at 128,128 on ")
  })
}

test "a seed has 48 bits" with scenarios {
  with_tool(() => {
    expect run_command("show 281474976710655").exit_code == 0
    expect run_command("show 281474976710656").exit_code == 2
    expect run_command("show -1").exit_code == 2
  })
}

test "show says where a world meets a wish, and exits with 1 if it doesn't" with scenarios {
  with_tool(() => {
    met = run_command("show 7 'the start with a ruin within 20'")
    expect met.exit_code == 0 and met.stdout.count("R") == 1
    expect met.stdout.starts_with(
      "seed 7\n  start at 128,128 on shore\n    ruin at 148,121 on shore, 20 steps away\n+ 107,93 -"
    )

    unmet = run_command("show 7 'a ruin' 'the start with a ruin within 19'")
    expect unmet.exit_code == 1
    expect unmet.stdout.contains("\n  not met: the start with a ruin within 19\n")
  })
}

test "a badly worded wish is refused" with scenarios {
  with_tool(() => {
    expect run_command("show 7 'a ruin' 'a ruin by the sea'") == CommandResult {
      exit_code: 2,
      stderr: "seedsift: wish 2: expected \"with\", but found \"by\"\n",
    }
  })
}
