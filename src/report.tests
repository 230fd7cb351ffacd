import ./findings { Findings, Pid }
import ./freshness { Freshness }

fn running(pid: Pid, program: Freshness, libraries: [(Str, Freshness)] = []) -> Process {
  var code = libraries.map(((path, freshness)) => CodeFile { role: :library, path, freshness })
  code.push(CodeFile { role: :program, path: "/bin/app", freshness: program })
  Process { pid, command: "app", findings: Findings { code } }
}

test "restarts come first, with the files that prove them" {
  processes = [
    running(1, :current, [("/lib/a", :current)]),
    Process { pid: 2, command: none, findings: Findings { gaps: [:no_such_process] } },
    running(3, :current, [("/lib/a", :unverified)]),
    running(4, :replaced, [("/lib/c", :replaced), ("/lib/b", :deleted), ("/lib/a", :current)]),
  ]
  expect render(processes) == """
    RESTART  4  app
      program replaced: /bin/app
      library deleted: /lib/b
      library replaced: /lib/c
    UNKNOWN  2
      no such process
    UNKNOWN  3  app
      library couldn't be compared with the disk: /lib/a
    CURRENT  1  app

    1 to restart, 2 unknown, 1 current.

    """
}

expect printable("/opt/café (deleted)") == "/opt/café (deleted)"
expect printable("a\nCURRENT\t\u{1b}[2J") == `a\x0aCURRENT\x09\x1b[2J`
expect printable(`a\x0a`) == `a\\x0a`
expect printable(system.decode_file_name([0x61, 0xff])) == `a\xff`

test "no name can break a line or start an escape sequence" (name: List<u8>) {
  expect printable(system.decode_file_name(name)).bytes.all(byte => byte >= ' ' and byte != 0x7f)
}
