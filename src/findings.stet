// What was found out about a process, and the verdict that follows from it.
import system { FsError }
import ./freshness { Freshness }
import ./identity { FileId }
import ./space { DeletedFile }

// Linux allows no more than 2^22, but any number that fits a pid_t is a fair question.
pub type Pid = Int where 1 <= it <= 0x7fff_ffff

pub type Role = program | library

// - `id` is as `stat` gave it, or none if the file couldn't be examined.
// - `has_changed` is true if the file's inode changed after the process started. An upgrade can't
//   be told from a chmod by that.
// - `is_shared` is true for a library that's only mapped shared, as a JIT compiler's file is.
pub data CodeFile {
  role: Role,
  path: Text,
  freshness: Freshness,
  id: FileId? = none,
  has_changed: Bool = false,
  is_shared: Bool = false,
}

pub fn CodeFile.is_current(self) -> Bool {
  @freshness is :current and (@is_shared or not @has_changed)
}

// A reason why a process couldn't be inspected in full.
pub type Gap =
  | no_such_process
  | vanished
  | zombie
  | kernel_thread
  | kept_changing
  | program_not_on_disk
  | unreadable(path: Text, reason: FsError)
  | too_long_or_denied(link: Text)
  | malformed(path: Text)

pub type AppProblem = link_switched | file_replaced | file_written | changed | unexamined(FsError)

// The claims' own list of the problems that give RESTART. The code's is `AppFinding.is_outdated`.
pub spec fn gives_restart(problem: AppProblem) -> Bool {
  problem is :link_switched | :file_replaced | :file_written
}

// The worst is the lowest.
pub table rank(problem: AppProblem) -> Int {
  :link_switched => 1
  :file_replaced => 2
  :file_written  => 3
  :changed       => 4
  :unexamined(_) => 5
}

pub data AppFinding { path: Text, problem: AppProblem }

pub fn AppFinding.is_outdated(self) -> Bool {
  @problem is :link_switched | :file_replaced | :file_written
}

// The worst few findings, and how many others there are.
pub data AppFindings { worst: List<AppFinding> = [], others: Int = 0 }

// - `unlinked` has each path, as the process sees it, by which it opened a file that has no links
//   left.
// - `has_nameless_nfs_file` is true if a file that's open on NFS may be deleted too, since its name
//   couldn't be read. Unlike a gap, that has no bearing on the verdict.
pub data Findings {
  code: List<CodeFile> = [],
  deleted: List<DeletedFile> = [],
  unlinked: List<Text> = [],
  gaps: List<Gap> = [],
  has_nameless_nfs_file: Bool = false,
  app: AppFindings = AppFindings {},
}

pub data Process { pid: Pid, command: Text?, findings: Findings }

// In the order that they're reported.
pub type Verdict = restart | unknown | current

pub fn Findings.verdict(self) -> Verdict {
  // One outdated file is enough for a restart, even if there are gaps, and nothing else causes one.
  claim (result is :restart)
    == ((any file in @code { file.freshness is :replaced | :deleted | :moved_aside })
      or any found in @app.worst { gives_restart(found.problem) })

  // A process is current only if its program was checked, and nothing was left in doubt.
  claim (result is :current)
    == (@gaps.is_empty()
      and @app.worst.is_empty()
      and (any file in @code { file.role is :program })
      and (every file in @code { file.freshness is :current })
      and (every file in @code {
        if file.has_changed { file.is_shared }
      }))

  if @code.any(file => file.freshness.is_outdated) { return :restart }
  if @app.worst.any(found => found.is_outdated()) { return :restart }
  if not @app.worst.is_empty() { return :unknown }
  if not @gaps.is_empty() or not @code.any(file => file.role is :program) { return :unknown }
  if @code.all(file => file.is_current()) { :current } else { :unknown }
}

// What's found in an app can only make a verdict worse.
pub proof fn app_is_never_milder(found: Findings) {
  claim Int(found.verdict()) <= Int(Findings { ..found, app: AppFindings {} }.verdict())
}

fn code_file(role: Role, freshness: Freshness) -> CodeFile {
  CodeFile { role, path: "/a", freshness }
}

test "a library's state decides when the program is current" {
  (freshness, expected) = each(
    (Freshness.current, Verdict.current),
    (Freshness.replaced, Verdict.restart),
    (Freshness.deleted, Verdict.restart),
    (Freshness.moved_aside, Verdict.restart),
    (Freshness.unverified, Verdict.unknown),
  )
  code: List<CodeFile> = [code_file(:program, :current), code_file(:library, freshness)]
  expect Findings { code }.verdict() == expected
}

expect Findings {}.verdict() == :unknown
expect Findings { code: [code_file(:program, :current)], gaps: [:vanished] }.verdict() == :unknown
