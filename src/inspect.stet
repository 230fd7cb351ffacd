// Inspects one process, which may exit, or load other code, while we look.
import ./app_changes
import ./app_part { Part }
import ./examine
import ./findings { Findings, Gap, Pid, Process }
import ./host { Host }
import ./image { Image }
import ./origin { Origin }
import ./replacements { Replacements }
import ./root { Root }
import ./status { Status }

// How many times to start again on a process whose code changes under us.
const max_attempts = 3

// Returns the process that an id stands for. /proc takes a thread's id too, but then gives that
// thread's start, which says nothing of when the code was loaded.
pub fn find_process(id: Pid) -> Pid {
  path = "/proc/{id}/status"
  status.parse_process_id(host.read(path)) else fail Gap.malformed(path)
}

pub fn unidentified(id: Pid, failure: Gap) -> Process {
  gap: Gap = if failure is :unreadable(_, :missing) { :no_such_process } else { failure }
  Process { pid: id, command: none, findings: Findings { gaps: [gap] } }
}

pub fn inspect(pid: Pid, app_parts: [Part] = []) -> Process {
  claim result.pid == pid

  // Unless the same process was still running after it had been examined, nothing is said of it.
  claim if result.findings.verdict() is not :unknown { last is_still_running(pid, _) returned true }

  // What's said of it is all that the last examination found, with nothing dropped, and only
  // the app's findings added.
  claim if result.findings.verdict() is not :unknown {
    last examine.all_files(pid, _, _) returned found
      and result.findings == Findings { ..found, app: result.findings.app }
  }

  // It's current only if nothing in the app was seen to have changed since it started.
  claim if result.findings.verdict() is :current {
    last origin.find(pid, _) returned loaded
      and app_changes.is_untouched(app_parts, loaded.latest, result.findings.code)
  }

  // Outside a container, it's not current while an app file has the path of an open file with no
  // links, unless that path is skipped or was judged as its own code.
  claim if result.findings.verdict() is :current and not Root.find(pid) returned :container(_) {
    every part in app_parts {
      if part.seen is :file(_) | :code_link(_, _) and result.findings.unlinked.has(part.path) {
        part.is_skipped or any file in result.findings.code { file.path == part.path }
      }
    }
  }

  // A read that failed leaves a gap, whatever was found besides, unless it was an ancestor's
  // status or program.
  claim if result.findings.gaps.is_empty() {
    origin.only_ancestors_were_unread() and examine.all_files never failed
  }

  // Each examination is of the memory map that has just been read.
  claim before examine.all_files(_, _, image) { last Image.read(pid) returned image }

  before = read_status(pid) catch e { return unidentified(pid, e) }
  Process { pid, command: before.command, findings: examine_live(pid, before, app_parts) }
}

fn examine_live(pid: Pid, before: Status, app_parts: [Part]) -> Findings {
  if before.is_zombie { return Findings { gaps: [:zombie] } }
  if before.is_kernel_thread { return Findings { gaps: [:kernel_thread] } }

  found = examine_with_app(pid, origin.find(pid, before), app_parts) catch e {
    Findings { gaps: [e] }
  }

  is_running = is_still_running(pid, before) catch e { return Findings { gaps: [e] } }
  if is_running { found } else { Findings { gaps: [:vanished] } }
}

fn is_still_running(pid: Pid, before: Status) -> Bool {
  claim if succeeds and result {
    any read_status(asked) returned now {
      asked == pid and now.start_ticks == before.start_ticks and not now.is_zombie
    }
  }

  after = read_status(pid) catch e {
    if e is :unreadable(_, :missing) { return false }
    fail e
  }

  after.start_ticks == before.start_ticks and not after.is_zombie
}

fn read_status(pid: Pid) -> Status {
  path = "/proc/{pid}/stat"
  status.parse(host.read(path)) else fail Gap.malformed(path)
}

fn examine_with_app(pid: Pid, loaded: Origin, app_parts: [Part]) -> Findings {
  // The app has no bearing on the code, the deleted files or the gaps.
  claim succeeds == last examine_settled(pid, loaded) returned _
  claim if succeeds {
    last examine_settled(pid, loaded) returned plain
      and result == Findings { ..plain, app: result.app }
  }

  var found = examine_settled(pid, loaded)
  replaced = Replacements.find(pid, loaded.latest, found.unlinked, app_parts)
  found.app = app_changes.judge(pid, loaded.latest, found.code, replaced, app_parts)
  found
}

// An exec, a dlopen or an upgrade partway through would leave findings that were never all true.
fn examine_settled(pid: Pid, loaded: Origin) -> Findings {
  claim if succeeds {
    every Host.read(_) returned answer { answer is :ok(_) }
  }

  var image = Image.read(pid)
  for _ in 0..max_attempts {
    found = examine.all_files(pid, loaded, image)
    later = Image.read(pid)
    if later.has_same_code(image) { return found }
    image = later
  }

  fail Gap.kept_changing
}
