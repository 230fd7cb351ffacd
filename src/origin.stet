// Dates a process's code. A fork inherits its parent's, so that may be older than the process.
import ./findings { Pid }
import ./host { Host }
import ./image { Image }
import ./status { Status }

// The code was loaded by a process that started between these moments. They differ only if that
// process can't be found any more, as a daemon's can't.
pub data Origin { earliest: Moment, latest: Moment }

pub fn find(pid: Pid, process: Status) -> Origin {
  claim if succeeds { only_ancestors_were_unread() }

  var oldest = process
  while oldest.is_forked {
    parent = read_ancestor(oldest.parent) else break

    // A parent with another stack has adopted it, or has called exec since the fork. If its program
    // has the same path, it's taken for a server that has reloaded.
    if parent.stack == 0 or parent.stack != oldest.stack {
      path = read_ancestor_program(oldest.parent) else break
      if path != image.program_path(pid) { break }
    }

    oldest = parent
  }

  boot_time = Host.boot_time()
  latest = oldest.started_by(boot_time)
  Origin { earliest: if oldest.is_forked { boot_time } else { latest }, latest }
}

// It may have exited, or be hidden from us. That leaves the origin open, and is no gap.
fn read_ancestor(pid: Int) -> Status? {
  :ok(text) = Host.read("/proc/{pid}/stat") else return none
  status.parse(text)
}

fn read_ancestor_program(pid: Int) -> Text? {
  image.program_path(try Pid.of(pid)) catch _ { none }
}

// Each file or image that couldn't be read was an ancestor's, which is no gap.
pub spec fn only_ancestors_were_unread() -> Bool {
  not has_other_unread_file() and not has_other_unread_image()
}

spec fn has_other_unread_file() -> Bool {
  any Host.read(path) returned answer { answer is not :ok(_) and not is_of_unread_ancestor(path) }
}

spec fn has_other_unread_image() -> Bool {
  any Image.read(id) failed _ { not read_ancestor_program(id) returned none }
}

// It's the status or the memory map of an ancestor that `find` gave up on.
spec fn is_of_unread_ancestor(path: Str) -> Bool {
  (any read_ancestor(id) returned none { path == "/proc/{id}/stat" })
    or any read_ancestor_program(id) returned none { path == "/proc/{id}/maps" }
}
