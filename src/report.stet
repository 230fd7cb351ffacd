// Ranks the findings, and words them for the operator.
import printf
import system
import unicode
import ./app { Refusal }
import ./findings { AppFinding, AppFindings, CodeFile, Gap, Pid, Process, Verdict }
import ./identity { FileId }
import ./names
import ./space { DeletedFile }

pub fn render(processes: [Process]) -> Text {
  sections = process_lines(processes).map(line => "{line}\n").join("")
  "{sections}{list_deleted_files(processes)}\n{count_verdicts(processes)}\n{summarize_space(processes)}"
}

fn process_lines(processes: [Process]) -> List<Text> {
  // Ranking loses nothing.
  claim every process in processes {
    every line in describe_process(process) { result.has(line) }
  }

  ranked = processes.sorted_by(process => rank(process))
  ranked.flat_map(process => describe_process(process))
}

// Within each verdict, the process that holds the most disk space comes first.
fn rank(process: Process) -> (Int, Int, Pid) {
  (Int(process.findings.verdict()), -space.total(process.findings.deleted).disk_bytes, process.pid)
}

fn describe_process(process: Process) -> List<Text> {
  // A process gets its verdict, and each line that proves it.
  claim result.first() == heading(process)
  claim every file in process.findings.code {
    if describe_code(file) is some(line) { result.has(line) }
  }

  claim every line in describe_app(process.findings.app) { result.has(line) }

  code = process.findings.code.sorted_by(file => (Int(file.role), file.path[..]))
  [heading(process)]
    + code.filter_map(file => describe_code(file))
    + process.findings.gaps.map(gap => "  {describe_gap(gap)}")
    + describe_app(process.findings.app)
}

fn heading(process: Process) -> Text {
  text = "{process.findings.verdict().name.upper_ascii()}  {process.pid}"
  if process.command is some(command) { "{text}  {printable(command)}" } else { text }
}

fn describe_code(file: CodeFile) -> Text? {
  // Every file that isn't current gets a line, which names it.
  claim file.is_current() or result is not none
  claim if result is some(line) { line.ends_with(printable(file.path)) }

  state = match file.freshness {
    :current if file.has_changed => "is the same file, but changed after the process started"
    :current => return none
    :replaced => "replaced"
    :deleted => "deleted"
    :moved_aside => "moved aside for a newer one"
    :unverified if names.is_too_long(file.path) =>
      "couldn't be compared with the disk, since its path is too long"
    :unverified => "couldn't be compared with the disk"
  }

  "  {file.role.name} {state}: {printable(file.path)}"
}

fn describe_gap(gap: Gap) -> Text {
  match gap {
    :no_such_process => "no such process"
    :vanished => "exited while it was being inspected"
    :zombie => "its main thread has exited (a zombie)"
    :kernel_thread => "a kernel thread, which has no program"
    :kept_changing => "kept loading other code while it was being inspected"
    :program_not_on_disk => "its program can't be traced to a file on disk"
    :unreadable(path, reason) => "couldn't read {printable(path)}: {reason}"
    :too_long_or_denied(link) =>
      "couldn't read {printable(link)}: the file's path is too long, or access is denied"
    :malformed(path) => "couldn't understand {printable(path)}"
  }
}

fn describe_app(app: AppFindings) -> List<Text> {
  lines = app.worst.map(found => "  {describe_app_finding(found)}")
  if app.others > 0 { lines + ["  and {app.others} more"] } else { lines }
}

fn describe_app_finding(found: AppFinding) -> Text {
  path = printable(found.path)
  match found.problem {
    :link_switched => "app link switched: {path}"
    :file_replaced => "app file replaced: {path}"
    :file_written => "app file written: {path}"
    :changed => "app changed after the process started: {path}"
    :unexamined(reason) => "app couldn't be examined: {path}: {reason}"
  }
}

pub fn describe_refusal(refusal: Refusal) -> Text {
  match refusal {
    :not_found(path, reason) =>
      "--app {printable(path)} leads to no regular file or folder: {reason}"
    :all_skipped(path, skip) => "--skip {printable(skip)} leaves out all of --app {printable(path)}"
  }
}

// Lists each file once, largest first, with all of the processes that hold it.
fn list_deleted_files(processes: [Process]) -> Text {
  files = space.distinct(all_deleted(processes)).values()
  if files.is_empty() { return "" }

  var holders = Map<FileId, Set<Pid>>()
  for process in processes {
    for file in process.findings.deleted { holders.get_or_insert(file.id, Set()).add(process.pid) }
  }

  var rows: List<List<Text>> = [["SPACE", "DELETED FILE", "HELD BY"]]
  for file in files.sorted_by(file => (-file.known_bytes(), file.path[..])) {
    pids = holders[file.id].keys().sorted().map(pid => "{pid}")
    rows.push([describe_space(file), printable(file.path), pids.join(" ")])
  }

  "\n{unicode.format_table(rows, [:right])}"
}

fn describe_space(file: DeletedFile) -> Text {
  // A size that couldn't be read is never shown as a number.
  claim if file.space is :unknown { result == "unknown" }

  match file.space {
    :unknown => "unknown"
    :still_linked => "none (still linked)"
    :bytes(bytes) if file.medium is :memory => "{printf.format_size(bytes, :binary)} (memory)"
    :bytes(bytes) => printf.format_size(bytes, :binary)
  }
}

fn summarize_space(processes: [Process]) -> Text {
  // A total that may be too low never passes for exact.
  claim if space.total(all_deleted(processes)).unknown_files > 0
      or any process in processes { not process.findings.gaps.is_empty() }
      or any process in processes { process.findings.has_nameless_nfs_file } {
    result.starts_with("Deleted files hold at least ")
  }

  total = space.total(all_deleted(processes))
  uninspected = processes.count(process => not process.findings.gaps.is_empty())
  has_nameless = processes.any(process => process.findings.has_nameless_nfs_file)
  bound = if total.unknown_files > 0 or uninspected > 0 or has_nameless { "at least " } else { "" }

  var text = "Deleted files hold {bound}{describe_bytes(total.disk_bytes)} of disk space"
  if total.memory_bytes > 0 {
    text.add(", and {describe_bytes(total.memory_bytes)} of memory")
  }

  text.add(".\n")
  if total.unknown_files > 0 {
    text.add("That leaves out {total.unknown_files.with_noun("file", "files")} of unknown size.\n")
  }

  if has_nameless {
    text.add("Open files on NFS whose names couldn't be read may hold more.\n")
  }

  text
}

fn all_deleted(processes: [Process]) -> List<DeletedFile> {
  claim every process in processes {
    every file in process.findings.deleted { result.has(file) }
  }

  processes.flat_map(process => process.findings.deleted)
}

fn describe_bytes(bytes: Int) -> Text {
  rounded = printf.format_size(bytes, :binary)
  if bytes < 1024 { rounded } else { "{rounded} ({bytes.with_commas()} bytes)" }
}

fn count_verdicts(processes: [Process]) -> Text {
  "{count(processes, :restart)} to restart, {count(processes, :unknown)} unknown, "
    + "{count(processes, :current)} current."
}

fn count(processes: [Process], verdict: Verdict) -> Int {
  processes.count(process => process.findings.verdict() == verdict)
}

// Other people choose these names, so none may forge a line or control the terminal. Such bytes
// become \xNN, and backslashes are doubled so that two names never look the same.
fn printable(name: Str) -> Text {
  var text = ""
  for char in name.chars {
    if char == '\\' {
      text.add(`\\`)
    } else if char.is_unsafe_to_print() {
      for byte in system.raw_name_bytes("{char}") { text.add(`\x` + Int(byte).hex(2)) }
    } else {
      text.push_char(char)
    }
  }

  text
}
