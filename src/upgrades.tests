// Plays drawn upgrades that keep the old program under another name. Unlike model.tests, this
// starts from the truth. It remembers the path that each process's code was loaded from, and a
// process is outdated if that now leads to another file.
import ./fake_host { FakeHost, FakeProcess }
import ./findings { Pid, Verdict }
import ./helpers { Who, fail_each_call }
import ./host { Host }
import ./inspect

const program_path = "/opt/app/bin/run"

// What an upgrade moves aside.
table Moved    | path: Str {
  program      | "/opt/app/bin/run"
  folder       | "/opt/app/bin"
  outer_folder | "/opt/app"
}

table Suffix | text: Str   | is_usual: Bool {
  dot_old    | ".old"      | true
  bak        | ".bak"      | true
  orig       | ".orig"     | true
  prev       | ".prev"     | true
  tilde      | "~"         | true
  numbered   | ".~12~"     | true
  version    | ".1"        | false
  dated      | ".20270106" | false
}

// A folder that's given an unusual name isn't seen.
data Style { moved: Moved, suffix: Suffix } where suffix.is_usual or moved is :program

type Target = newest | backup

fn Style.entry(self, target: Target) -> Text {
  if target is :newest { @moved.path } else { "{@moved.path}{@suffix.text}" }
}

fn Style.program(self, target: Target) -> Text {
  "{@entry(target)}{program_path.trim_prefix(@moved.path)}"
}

type Step =
  | upgrade
  | chmod(Target)
  | write_in_folder(Target)
  | start(Who, Target)
  | exec_newest(Who)
  | fork(parent: Who, child: Who)
  | exit(Who)

type Steps = List<Step> where it.size <= 12

// `ancestors` are the processes that the code has come through, back to the one that loaded it.
// `is_orphan` is true once one of them has exited, or moved on to other code.
// `loader_started` is when the first of them started. The sets have what was done since the code
// was loaded.
data Loaded {
  path: Text,
  inode: Int,
  loader_started: Moment,
  ancestors: List<Pid> = [],
  is_orphan: Bool = false,
  had_chmod: Set<Target> = Set(),
  was_written_in: Set<Target> = Set(),
}

data History { style: Style, machine: FakeHost, now: Int = 0, loaded: Map<Pid, Loaded> = Map() }

fn play(style: Style, is_root: Bool, steps: [Step]) -> History {
  var history = History { style, machine: FakeHost { is_root } }
  history.install()
  opening: List<Step> = [
    :start(:first, :newest),
    :fork(:first, :second),
    :upgrade,
    :start(:third, :backup),
  ]
  for step in opening + steps { history.apply(step) }
  history
}

// It does nothing if the step can't be taken.
fn History.apply(edit self, step: Step) {
  @now += 1
  match step {
    :upgrade => {
      @machine.rename_folder(@style.entry(:newest), @style.entry(:backup))
      @machine.set_ctime(@style.entry(:backup), 1s * @now)
      @install()
    }
    :chmod(target) => {
      @machine.set_ctime(@style.entry(target), 1s * @now)
      for _, edit code in @loaded { code.had_chmod.add(target) }
    }
    :write_in_folder(target) => {
      if @style.moved is :program { return }
      @machine.write(@style.entry(target), 1s * @now)
      for _, edit code in @loaded { code.was_written_in.add(target) }
    }
    :start(who, target) => {
      @exit(who.pid)
      @machine.processes[who.pid] = FakeProcess { program: 0, start_ticks: 100 * @now }
      @exec(who.pid, target)
    }
    :exec_newest(who) => if @loaded.has(who.pid) { @exec(who.pid, :newest) }
    :fork(parent, child) => {
      if parent == child or not @loaded.has(parent.pid) { return }
      @exit(child.pid)
      inherited = @loaded[parent.pid]
      @loaded[child.pid] = Loaded { ..inherited, ancestors: inherited.ancestors + [parent.pid] }
      @machine.fork(parent.pid, child.pid, 100 * @now)
    }
    :exit(who) => @exit(who.pid)
  }
}

fn History.install(edit self) {
  for part in Moved.all {
    if not @machine.paths.has(part.path) { _ = @machine.create(part.path) }
  }
}

fn History.exec(edit self, pid: Pid, target: Target) {
  path = @style.program(target)
  @drop_code(pid)
  @loaded[pid] = Loaded { path, inode: @machine.paths[path], loader_started: @started(pid) }
  @machine.exec(path, pid)
}

fn History.exit(edit self, pid: Pid) {
  @drop_code(pid)
  @machine.exit(pid)
}

fn History.drop_code(edit self, pid: Pid) {
  _ = @loaded.swap_remove(pid)
  for _, edit code in @loaded {
    if code.ancestors.has(pid) { code.is_orphan = true }
  }
}

fn History.started(self, pid: Pid) -> Moment {
  Moment.epoch() + 10ms * @machine.processes[pid].start_ticks
}

fn History.counts_from(self, pid: Pid) -> Moment {
  process = @machine.processes[pid]
  is_worker = process.is_forked
    and @machine.processes.get(process.parent) is some(parent)
    and @machine.files[parent.program].name == @machine.files[process.program].name
  if is_worker { @counts_from(process.parent) } else { @started(pid) }
}

// A program that has changed is never current. Only an orphan may miss a change from before its
// fork, and only a daemon that's mistaken for a worker may count one from before it was loaded.
fn History.fair_verdicts(self, pid: Pid, code: Loaded, is_all_read: Bool = true) -> List<Verdict> {
  verdicts = @fair_verdicts_by_name(code)
  changed = @machine.files[code.inode].changed
  if changed <= min(code.loader_started, @counts_from(pid)) or not verdicts.has(:current) {
    return verdicts
  }

  known_start = if is_all_read { @counts_from(pid) } else { @started(pid) }
  if code.is_orphan and changed <= known_start { return verdicts + [:unknown] }
  verdicts.map(verdict => if verdict is :current { :unknown } else { verdict })
}

// The verdict has to be the true one, unless what would tell it has been lost.
fn History.fair_verdicts_by_name(self, code: Loaded) -> List<Verdict> {
  truth: Verdict = if @machine.paths[code.path] == code.inode { :current } else { :restart }
  is_backup = @machine.paths[@style.program(:backup)] == code.inode
  if not is_backup { return [truth] }
  if not @style.suffix.is_usual { return [:current] }  // Only the change gives it away.

  var verdicts: List<Verdict> = [truth]
  if code.is_orphan or code.was_written_in.has(:backup) { verdicts.push(:unknown) }

  // This leaves just the same times as an upgrade does.
  has_newest_changed = code.had_chmod.has(:newest) or code.was_written_in.has(:newest)
  if code.had_chmod.has(:backup) and has_newest_changed { verdicts.push(:restart) }
  verdicts
}

test "a process needs a restart when the path that its code came from leads to another file" (
  style: Style,
  is_root: Bool,
  steps: Steps,
) {
  history = play(style, is_root, steps)
  for pid, code in history.loaded {
    process = with Host = copy history.machine { inspect.inspect(pid) }
    expect history.fair_verdicts(pid, code).has(process.findings.verdict())
  }
}

test "a daemon is mistaken for a worker if it's adopted by a program with the same path" {
  daemonize: List<Step> = [
    :fork(:first, :second),
    :exec_newest(:second),
    :fork(:second, :third),
    :exit(:second),
  ]
  earlier: List<Step> = [:start(:first, :newest), :chmod(:newest)]
  history = play(Style { moved: :program, suffix: :bak }, true, earlier + daemonize)
  verdict = with Host = copy history.machine { inspect.inspect(9).findings.verdict() }
  expect verdict == :unknown
  expect history.fair_verdicts(9, history.loaded[9]).has(verdict)
}

test "a call that fails never brings the wrong verdict" (
  style: Style,
  is_root: Bool,
  steps: Steps,
  who: Who,
) {
  history = play(style, is_root, steps)
  code = history.loaded.get(who.pid) else return
  for (call, process) in fail_each_call(history.machine, who.pid) {
    verdict = process.findings.verdict()

    // The ancestors are read straight after the process's own status.
    is_ancestor_unread = 2 <= call <= 1 + code.ancestors.size
    seen = Loaded { ..code, is_orphan: code.is_orphan or is_ancestor_unread }
    expect verdict is :unknown
      or history.fair_verdicts(who.pid, seen, is_all_read: false).has(verdict)
  }
}
