// These tests run the real main on a simulated machine.
import server/scenarios { run_command }

fn with_tool(scene: fn()) { scenarios.run(main, autostart: false, scene) }

test "show lists a world's landmarks" with scenarios {
  with_tool(() => {
    expect run_command("show 7").stdout.contains("start at 128,128 on ")
  })
}

test "a seed has 48 bits" with scenarios {
  with_tool(() => {
    expect run_command("show 281474976710655").exit_code == 0
    expect run_command("show 281474976710656").exit_code == 2
    expect run_command("show -1").exit_code == 2
  })
}
