// What `seedsift search` prints in one run.
import server/scenarios { run_command, start_command }
import ./helpers { plain_search }
import ./main { near_spring, with_tool }
import ./map
import ./wording

test "a search prints three matches, each as show does" with scenarios {
  with_tool(() => {
    seeds = plain_search([wording.parse(near_spring)], 0, 100)[..3]
    shown = seeds.map(seed => run_command("show {seed} '{near_spring}'").stdout)
    result = run_command("search '{near_spring}'")
    expect result.exit_code == 0
    expect result.stdout == shown.join("").replace("{map.legend}\n", "") + "{map.legend}\n"
    expect result.stderr.starts_with("matches: 3, seeds searched: ")
  })
}

test "a search can end at the last seed, or find nothing" with scenarios {
  with_tool(() => {
    last = run_command("search --brief --from 281474976710654 'the start'")
    expect last.stdout == "281474976710654\n281474976710655\n"
    expect last.stderr.ends_with("\nfinished at 281474976710656\n")

    empty = run_command("search --before 50 'a village on sea'")
    expect empty.exit_code == 0 and empty.stdout == "" and empty.stderr.starts_with("matches: 0,")
  })
}

test "many matches come out whole and in order" with scenarios {
  set_time_limit(120s)
  with_tool(() => {
    expect run_command("search --brief -n 32000 --from 999990000 'the start'").stdout
      == List.filled_by(32_000, i => "{999_990_000 + i}\n").join("")

    lines = run_command("search -n 200 'the start'").stdout.lines()
    expect lines.size == 200 * 36 + 2
    for seed in 0..200 { expect lines[36 * seed] == "seed {seed}" }
  })
}

test "when its reader goes away, a search ends with 141, and gives no position" with scenarios {
  with_tool(() => {
    process = start_command("search --all 'a ruin'")
    process.close_output()
    expect process.wait_for_exit(1m) == 141 and process.stderr() == ""
  })
}

test "a lair just across a strait is fine on foot" with scenarios {
  with_tool(() => {
    result =
      run_command("search --brief 'a ruin with a lair within 20 and no lair within 30 on foot'")
    expect result.exit_code == 0 and result.stdout == "1188\n2893\n3548\n"
  })
}

test "a skipped match is searched, but isn't printed or counted" with scenarios {
  with_tool(() => {
    // Only the first two seeds have no twin in the range, which began a lap before the third.
    result =
      run_command("search --distinct --since 2 --from 4294967296 --before 4294967396 'start'")
    expect result.exit_code == 0
    expect result.stdout == run_command("search --from 4294967296 -n 2 'start'").stdout
    expect result.stderr.starts_with("matches: 2, seeds searched: 100, ")
    expect result.stderr.ends_with("\nfinished at 4294967396\n")
  })
}

test "the range's first seed uses up its layout, and the one before doesn't" with scenarios {
  with_tool(() => {
    range = "--since 4 --from 4294967298 --before 4294967301"
    result = run_command("search --all --brief --distinct {range} 'the start'")
    expect result.exit_code == 0 and result.stdout == "4294967298\n4294967299\n"
    expect result.stderr.starts_with("matches: 2, seeds searched: 3, ")
  })
}

test "a layout is new only if no twin meets every wish, walks and all" with scenarios {
  with_tool(() => {
    range = "--since 8589934992 --from 128849018880 --before 128849019880"
    wishes = "'the start on shore with a village within 30 on foot avoiding forest'"
      + " 'a tower with a lair within 20 and no ruin within 25 on foot'"
    result = run_command("search --all --brief --distinct {range} {wishes}")
    expect result.exit_code == 0
    expect result.stdout == "128849019043\n128849019563\n128849019707\n128849019853\n"
    expect result.stderr.starts_with("matches: 4, seeds searched: 1,000, ")
  })
}

test "--explain lists the checks in the order that they ran" with scenarios {
  with_tool(() => {
    stderr =
      run_command("search --all --brief --explain --before 200 'a ruin' 'start on peaks'").stderr
    lines = stderr.lines()
    expect lines[..2] == ["low bits: 0, prefixes surviving: 1 of 1", "seeds checked: 200"]
    expect lines[2].starts_with("  wish 2, exact: ")
    expect lines[3].starts_with("  wish 1, exact: ") and lines[3].ends_with("rejects 0.0%")
  })
}

test "--explain says what the walks rejected" with scenarios {
  with_tool(() => {
    // Of the first 200 straight matches, 40 can't be walked, and 99 can't if peaks are barred.
    (way, percent) = each(("on foot", "20.0"), ("on foot avoiding peaks", "49.5"))
    straight = "'the start with a village within 40 and a tower within 40'"
    seeds = run_command("search -n 200 --brief {straight}").stdout.lines()
    last = seeds[199].to_int() else panic("it's a seed")
    wishes = "'a ruin' {straight.replace("40", "40 {way}")}"
    stderr = run_command("search --all --brief --explain --before {last + 1} {wishes}").stderr
    [.., walks, _, _] = stderr.lines() else panic("it's explained")
    expect walks.starts_with("  wish 2, walks on foot: ")
    expect walks.ends_with(" ns a seed, rejects {percent}%")
  })
}
