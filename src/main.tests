// These run the real main on a simulated machine, which has no processes. The scripts in test/ try
// real ones.
import server/scenarios { CommandResult, run_command, start_command }

fn with_tool(scene: fn()) { scenarios.run(main, autostart: false, scene) }

test "a missing process is unknown, and is listed once" with scenarios {
  with_tool(() => {
    stdout = "UNKNOWN  7\n  no such process\n\n0 to restart, 1 unknown, 0 current.\n"
      + "Deleted files hold at least 0 B of disk space.\n"
    expect run_command("7 7") == CommandResult { exit_code: 3, stdout }
  })
}

test "a wrong command line exits with 2" with scenarios {
  with_tool(() => {
    for arguments in ["", "0", "99999999999999999999", "--kill 7", "7 --app", "--app ."] {
      result = run_command(arguments)
      expect result.exit_code == 2 and result.stdout == ""
    }
  })
}

test "the help says that UNKNOWN covers changed code" with scenarios {
  with_tool(() => {
    help = run_command("--help").stdout
    expect help.contains("UNKNOWN") and help.contains("changed after it started")
  })
}

test "the help gives --app" with scenarios {
  with_tool(() => { expect run_command("--help").stdout.contains("--app PATH") })
}

test "the help gives --skip" with scenarios {
  with_tool(() => { expect run_command("--help").stdout.contains("--skip PATH") })
}

test "--skip without --app is a wrong command line" with scenarios {
  with_tool(() => {
    result = run_command("--skip var 7")
    expect result.exit_code == 2 and result.stdout == ""
    expect result.stderr.contains("--skip needs --app")
  })
}

test "a lost report isn't mistaken for a verdict" with scenarios {
  with_tool(() => {
    process = start_command("7")
    process.close_output()
    expect process.wait_for_exit(1m) == 4
  })
}
