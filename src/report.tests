import ./findings { Findings }
import ./freshness { Freshness }
import ./identity { Device }
import ./space { Medium, Space }

fn running(pid: Pid, program: Freshness, libraries: [(Str, Freshness)] = []) -> Process {
  var code = libraries.map(((path, freshness)) => CodeFile { role: :library, path, freshness })
  code.push(CodeFile { role: :program, path: "/bin/app", freshness: program })
  Process { pid, command: "app", findings: Findings { code } }
}

test "restarts come first, with the files that prove them" {
  processes = [
    running(1, :current, [("/lib/a", :current)]),
    Process { pid: 2, command: none, findings: Findings { gaps: [:no_such_process] } },
    running(3, :current, [("/lib/a", :unverified)]),
    running(4, :replaced, [("/lib/c", :replaced), ("/lib/b", :deleted), ("/lib/a", :current)]),
  ]
  expect render(processes) == """
    RESTART  4  app
      program replaced: /bin/app
      library deleted: /lib/b
      library replaced: /lib/c
    UNKNOWN  2
      no such process
    UNKNOWN  3  app
      library couldn't be compared with the disk: /lib/a
    CURRENT  1  app

    1 to restart, 2 unknown, 1 current.
    Deleted files hold at least 0 B of disk space.

    """
}

test "each gap and each caution is put in words" {
  var process = running(1, :moved_aside)
  process.findings.code.push(CodeFile {
    role: :library,
    path: "/lib/a",
    freshness: :current,
    has_changed: true,
  })

  process.findings.gaps = [
    :vanished,
    :zombie,
    :kernel_thread,
    :kept_changing,
    :program_not_on_disk,
    :unreadable("/proc/1/fd", :denied),
    :too_long_or_denied("/proc/1/fd/3"),
    :malformed("/proc/1/maps"),
  ]
  expect describe_process(process) == [
    "RESTART  1  app",
    "  program moved aside for a newer one: /bin/app",
    "  library is the same file, but changed after the process started: /lib/a",
    "  exited while it was being inspected",
    "  its main thread has exited (a zombie)",
    "  a kernel thread, which has no program",
    "  kept loading other code while it was being inspected",
    "  its program can't be traced to a file on disk",
    "  couldn't read /proc/1/fd: access is denied",
    "  couldn't read /proc/1/fd/3: the file's path is too long, or access is denied",
    "  couldn't understand /proc/1/maps",
  ]
}

fn deleted(inode: Int, space: Space, medium: Medium = :disk) -> DeletedFile {
  id = FileId { device: Device { major: 8, minor: 1 }, inode }
  DeletedFile { id, path: "/tmp/{inode}", medium, space }
}

fn holding(pid: Pid, files: [DeletedFile]) -> Process {
  var process = running(pid, :current)
  process.findings.deleted = copy files
  process
}

test "each deleted file is listed and counted once, and the largest holder comes first" {
  shared_file = deleted(1, :bytes(4096))
  processes = [
    holding(1, [shared_file, shared_file, deleted(2, :unknown), deleted(3, :bytes(512), :memory)]),
    holding(2, [shared_file, deleted(4, :bytes(1 << 20)), deleted(5, :still_linked)]),
  ]
  expect render(processes) == """
    CURRENT  2  app
    CURRENT  1  app

                  SPACE  DELETED FILE  HELD BY
                1.0 MiB  /tmp/4        2
                4.0 KiB  /tmp/1        1 2
         512 B (memory)  /tmp/3        1
                unknown  /tmp/2        1
    none (still linked)  /tmp/5        2

    0 to restart, 0 unknown, 2 current.
    Deleted files hold at least 1.0 MiB (1,052,672 bytes) of disk space, and 512 B of memory.
    That leaves out 1 file of unknown size.

    """
}

expect printable("/opt/café (deleted)") == "/opt/café (deleted)"
expect printable("a\nCURRENT\t\u{1b}[2J") == `a\x0aCURRENT\x09\x1b[2J`
expect printable(`a\x0a`) == `a\\x0a`
expect printable(system.decode_file_name([0x61, 0xff])) == `a\xff`

test "no name can break a line or start an escape sequence" (name: List<u8>) {
  expect printable(system.decode_file_name(name)).bytes.all(byte => byte >= ' ' and byte != 0x7f)
}
