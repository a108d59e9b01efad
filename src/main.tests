// These tests run the real main on a simulated machine.
import server/scenarios {
  CommandResult, check_all_or_nothing, read_file, run_command, start_command, write_file,
}
import ./samples { small_board }

fn with_tool(scene: fn()) {
  saved = small_board().encode()
  scenarios.run(main, autostart: false, files: [("board", saved)], scene)
}

fn refusal(exit_code: Int, message: Str) -> CommandResult {
  CommandResult { exit_code, stderr: "scatter: {message}\n" }
}

test "measure saves a profile, which show prints alike" with scenarios {
  with_tool(() => {
    measured = run_command("measure new --record 1 --size 20")
    expect measured.exit_code == 0 and measured.stderr.ends_with("round 3 of 3\n")
    expect measured.stdout.contains("in one pass over 20 B")
    expect run_command("show new") == CommandResult { stdout: measured.stdout }
    expect profile.decode(read_file("new") else "").available_memory == 8 << 30
  })
}

test "show predicts speeds at another size" with scenarios {
  with_tool(() => {
    expect run_command("show board --size 1M")
      == CommandResult { stdout: report.speeds(small_board(), 1 << 18) }
  })
}

test "measure refuses before it starts" with scenarios {
  with_tool(() => {
    expect run_command("measure new --record 8 --size 7")
      == refusal(2, "--size has to hold from 1 to 4,294,967,295 records")
    expect run_command("measure new --record 8 --size 5G")
      == refusal(1, "measuring needs 10.0 GiB, and 8.0 GiB is available. Try a smaller --size")
    expect run_command("measure nowhere/new --record 8")
      == refusal(3, `"nowhere/new": no such file or folder`)
    expect run_command("measure new --record 0").exit_code == 2
    expect run_command("measure new --record 8 --size lots").exit_code == 2
    expect read_file("new") is none
  })
}

test "a missing or damaged profile" with scenarios {
  with_tool(() => {
    expect run_command("show other") == refusal(2, `"other": no such file or folder`)
    write_file("other", small_board().encode().replace(`"bits": 1`, `"bits": 3`))
    expect run_command("show other")
      == refusal(2, "the profile isn't valid: a pass of one bit must be among the timings")
  })
}

test "whatever fails, the profile is the old one or the new one" with scenarios {
  with_tool(() => check_all_or_nothing("measure board --record 1 --size 2", reads: ["show board"]))
}

test "a reader that goes away ends the tool with 141" with scenarios {
  with_tool(() => {
    process = start_command("show board")
    process.close_output()
    expect process.wait_for_exit(1m) == 141
  })
}
