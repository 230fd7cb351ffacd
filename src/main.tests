// Most of these run the real main on a simulated machine, which has no processes. The scripts in
// test/ try real ones.
import server/scenarios { CommandResult, run_command, start_command }
import ./fake_host { FakeHost, FakeThread }
import ./findings { Gap }

fn with_tool(scene: fn()) { scenarios.run(main, autostart: false, scene) }

test "a missing process is unknown, and is listed once" with scenarios {
  with_tool(() => {
    stdout = "UNKNOWN  7\n  no such process\n\n0 to restart, 1 unknown, 0 current.\n"
      + "Deleted files hold at least 0 B of disk space.\n"
    expect run_command("7 7") == CommandResult { exit_code: 3, stdout }
  })
}

test "a wrong command line exits with 2" with scenarios {
  with_tool(() => {
    for arguments in ["", "0", "99999999999999999999", "--kill 7", "7 --app", "--app ."] {
      result = run_command(arguments)
      expect result.exit_code == 2 and result.stdout == ""
    }
  })
}

test "the help says that UNKNOWN covers changed code" with scenarios {
  with_tool(() => {
    help = run_command("--help").stdout
    expect help.contains("UNKNOWN") and help.contains("changed after it started")
  })
}

test "the help gives --app" with scenarios {
  with_tool(() => { expect run_command("--help").stdout.contains("--app PATH") })
}

test "the help gives --skip" with scenarios {
  with_tool(() => { expect run_command("--help").stdout.contains("--skip PATH") })
}

test "--skip without --app is a wrong command line" with scenarios {
  with_tool(() => {
    result = run_command("--skip var 7")
    expect result.exit_code == 2 and result.stdout == ""
    expect result.stderr.contains("--skip needs --app")
  })
}

test "a lost report isn't mistaken for a verdict" with scenarios {
  with_tool(() => {
    process = start_command("7")
    process.close_output()
    expect process.wait_for_exit(1m) == 4
  })
}

table Task            | id: Pid | process: Pid {
  server              | 7       | 7
  server_thread       | 17      | 7
  other_server_thread | 27      | 7
  worker              | 8       | 8
  worker_thread       | 18      | 8
  restarted           | 9       | 9
  restarted_thread    | 19      | 9
  missing             | 10      | 10
}

type Upgrade = write_app | write_library | replace_library | move_program_aside

// Only the server is older than the upgrades.
fn upgraded_machine(upgrades: [Upgrade]) -> FakeHost {
  var machine = FakeHost.new()
  machine.install(["/app/main.py"])
  machine.processes[7].stack = 99
  machine.open("/tmp/log")
  machine.remove("/tmp/log")
  for upgrade in upgrades {
    match upgrade {
      :write_app => machine.write("/app/main.py")
      :write_library => machine.write("/lib/libc.so")
      :replace_library => _ = machine.create("/lib/libc.so")
      :move_program_aside => {
        machine.rename("/bin/app", "/bin/app.old")
        _ = machine.create("/bin/app")
      }
    }
  }

  machine.fork(7, 8, start_ticks: 7000)
  machine.exec("/bin/app", 9)
  machine.processes[9].start_ticks = 7000
  for task in Task.all.filter(task => task.id != task.process) {
    machine.threads[task.id] = FakeThread { process: task.process, start_ticks: 8000 }
  }

  machine
}

test "any of a process's ids give the report that its own does" (
  upgrades: List<Upgrade>,
  named: List<Task>,
) {
  with Host = upgraded_machine(upgrades) {
    parts = app.read(["/app"])
    own = Set.of(named.map(task => task.process)).map(pid => inspect.inspect(pid, parts))
    expect report.render(inspect_each(named.map(task => task.id), parts)) == report.render(own)
  }
}

test "an id whose process can't be found out is unknown" with Host = upgraded_machine([]) {
  path = "/proc/17/status"
  gap = each(Gap.unreadable(path, :denied), Gap.malformed(path), Gap.no_such_process)
  match gap {
    :unreadable(_, reason) => Host.failures[path] = reason
    :malformed(_) => Host.texts[path] = "Name:\tapp\n"
    else => Host.threads.clear()
  }

  expect inspect_each([17, 17], []).map(process => (process.pid, process.findings.gaps))
    == [(17, [gap])]
}

test "a process that's found by only one of its ids is still reported once"
    with Host = upgraded_machine([]) {
  Host.failures["/proc/7/status"] = :other
  for ids in [[7, 17], [17, 7]] {
    expect inspect_each([ids[0], ids[1]], []) == [inspect.inspect(7)]
  }
}
