// What `seedsift show` prints.
import server/scenarios { CommandResult, run_command }
import ./main { with_tool }
import ./terrain { Seed }

test "show lists a world's landmarks" with scenarios {
  with_tool(() => {
    expect run_command("show 7").stdout.contains("start at 128,128 on ")
  })
}

const last_world: [u8] = embed "golden/last_seed.txt"

test "show prints the last seed's whole world" with scenarios {
  with_tool(() => {
    result = run_command("show 281474976710655")
    expect result.exit_code == 0 and result.stdout.bytes == last_world
  })
}

test "show says where a world meets a wish, and exits with 1 if it doesn't" with scenarios {
  with_tool(() => {
    met = run_command("show 7 'the start with a ruin within 20'")
    expect met.exit_code == 0 and met.stdout.count("R") == 1
    expect met.stdout.starts_with(
      "seed 7\n  start at 128,128 on peaks\n    ruin at 148,121 on hills, 20 steps away\n+ 107,93 -"
    )

    unmet = run_command("show 7 'a ruin' 'the start with a ruin within 19'")
    expect unmet.exit_code == 1
    expect unmet.stdout.contains("\n  not met: the start with a ruin within 19\n")
  })
}

const one_wish_met: [u8] = embed "golden/one_wish_met.txt"

test "show lists and maps a wish that's met, after one that isn't" with scenarios {
  with_tool(() => {
    result =
      run_command("show 2806 'Start with NO ruins within 12' 'the start with 3 ruins within 12'")
    expect result.exit_code == 1 and result.stdout.bytes == one_wish_met
  })
}

test "show takes a wish on foot" with scenarios {
  with_tool(() => {
    expect run_command("show 301 'the start with a village within 35 on foot'").exit_code == 0

    wished = "the start with a village within 34 on foot"
    (_, some(drawing)) = run_command("show 301").stdout.cut_text("\n+ ") else panic("it has a map")
    expect run_command("show 301 '{wished}'")
      == CommandResult { exit_code: 1, stdout: "seed 301\n  not met: {wished}\n+ {drawing}" }
  })
}

// Checks what show lists for a wish, and that its map is that of a wish with no walks.
fn expect_shown(seed: Seed, wished: Str, straight: Str, lines: [Str]) {
  plain = run_command("show {seed} '{straight}'").stdout
  (_, some(drawing)) = plain.cut_text("\n+ ") else panic("it has a map")
  expect run_command("show {seed} '{wished}'")
    == CommandResult { stdout: "seed {seed}\n{lines.join("\n")}\n+ {drawing}" }
}

test "a landmark that's counted on foot is shown with its shortest walk" with scenarios {
  with_tool(() => {
    wished = "the start with a village within 35 on foot and a ruin within 34"
    expect_shown(301, wished, wished.replace(" on foot", ""), [
      "  start at 128,128 on meadow",
      "    ruin at 162,151 on meadow, 34 steps away",
      "    village at 151,111 on shore, 23 steps away, 35 on foot",
    ])
  })
}

test "a match lists the first landmark whose walks are short enough" with scenarios {
  with_tool(() => {
    wished = "a tower with a ruin within 15 on foot avoiding peaks"
    expect_shown(1, wished, "a tower on hills with a ruin on hills within 3", [
      "  tower at 48,248 on hills",
      "    ruin at 46,245 on hills, 3 steps away, 3 on foot",
    ])
  })
}

test "the walk that's shown is by the first clause on foot that counted it" with scenarios {
  with_tool(() => {
    (first, length) = each(
      ("a village within 29 on foot avoiding forest", 29),
      ("no village within 28 on foot avoiding forest", 25),
      ("a village within 29", 25),
    )

    expect run_command("show 77 'the start with {first} and a village within 29 on foot'").stdout
      .contains("\n    village at 103,103 on meadow, 25 steps away, {length} on foot\n")
  })
}
