// Ranks the findings, and words them for the operator.
import system
import ./findings { CodeFile, Gap, Process, Verdict }

pub fn render(processes: [Process]) -> Text {
  ranked = processes.sorted_by(process => (Int(process.findings.verdict()), process.pid))

  var text = ""
  for process in ranked { text.add(describe_process(process)) }
  text.add("\n{summarize(processes)}\n")
  text
}

fn describe_process(process: Process) -> Text {
  var text = "{process.findings.verdict().name.upper_ascii()}  {process.pid}"
  if process.command is some(command) { text.add("  {printable(command)}") }
  text.add("\n")

  for file in process.findings.code.sorted_by(file => (Int(file.role), file.path[..])) {
    if describe_code(file) is some(line) { text.add("  {line}\n") }
  }

  for gap in process.findings.gaps { text.add("  {describe_gap(gap)}\n") }
  text
}

fn describe_code(file: CodeFile) -> Text? {
  // Every file that isn't current gets a line.
  claim file.freshness is :current or result is not none

  state = match file.freshness {
    :current => return none
    :replaced => "replaced"
    :deleted => "deleted"
    :unverified => "couldn't be compared with the disk"
  }

  "{file.role.name} {state}: {printable(file.path)}"
}

fn describe_gap(gap: Gap) -> Text {
  match gap {
    :no_such_process => "no such process"
    :vanished => "exited while it was being inspected"
    :zombie => "its main thread has exited (a zombie)"
    :kernel_thread => "a kernel thread, which has no program"
    :kept_changing => "kept loading other code while it was being inspected"
    :program_not_on_disk => "its program can't be traced to a file on disk"
    :unreadable(path, reason) => "couldn't read {printable(path)}: {reason}"
    :malformed(path) => "couldn't understand {printable(path)}"
  }
}

fn summarize(processes: [Process]) -> Text {
  "{count(processes, :restart)} to restart, {count(processes, :unknown)} unknown, "
    + "{count(processes, :current)} current."
}

fn count(processes: [Process], verdict: Verdict) -> Int {
  processes.count(process => process.findings.verdict() == verdict)
}

// Other people choose these names, so none may forge a line or control the terminal. Such bytes
// become \xNN, and backslashes are doubled so that two names never look the same.
fn printable(name: Str) -> Text {
  var text = ""
  for char in name.chars {
    if char == '\\' {
      text.add(`\\`)
    } else if char.is_unsafe_to_print() {
      for byte in system.raw_name_bytes("{char}") { text.add(`\x` + Int(byte).hex(2)) }
    } else {
      text.push_char(char)
    }
  }

  text
}
