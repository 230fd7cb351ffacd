// Plays drawn upgrades that keep the old program as a backup. Unlike model.tests, this knows none
// of the tool's rules. It remembers the path that each process's code was loaded from, and a
// process is outdated if that now leads to another file.
import ./fake_host { FakeHost }
import ./findings { Pid, Verdict }
import ./host { Host }
import ./inspect

table Who | pid: Pid {
  first   | 7
  second  | 8
  third   | 9
}

table Target | path: Str {
  newest     | "/opt/app/run"
  backup     | "/opt/app/run.old"
}

type Step =
  | upgrade
  | chmod(Target)
  | start(Who, Target)
  | exec_newest(Who)
  | fork(parent: Who, child: Who)
  | exit(Who)

type Steps = List<Step> where it.size <= 12

// `ancestors` are the processes that the code has come through, back to the one that loaded it.
// `is_orphan` is true once one of them has exited, or moved on to other code.
// `touched` has the paths that have had a chmod since the code was loaded.
data Loaded {
  path: Text,
  inode: Int,
  ancestors: List<Pid> = [],
  is_orphan: Bool = false,
  touched: Set<Target> = Set(),
}

data History { machine: FakeHost, now: Int = 0, loaded: Map<Pid, Loaded> = Map() }

fn play(is_root: Bool, steps: [Step]) -> History {
  var history = History { machine: FakeHost { is_root } }
  _ = history.machine.create(Target.newest.path)
  opening: List<Step> = [
    :start(:first, :newest),
    :fork(:first, :second),
    :upgrade,
    :start(:third, :backup),
  ]
  for step in opening + steps { history.apply(step) }
  history
}

// It does nothing if the step can't be taken.
fn History.apply(edit self, step: Step) {
  @now += 1
  match step {
    :upgrade => {
      @machine.rename(Target.newest.path, Target.backup.path)
      @machine.overwrite(Target.backup.path, 1s * @now)
      _ = @machine.create(Target.newest.path)
      @machine.overwrite(Target.newest.path, 1s * @now)
    }
    :chmod(target) => {
      @machine.overwrite(target.path, 1s * @now)
      for _, edit code in @loaded { code.touched.add(target) }
    }
    :start(who, target) => {
      @exit(who.pid)
      @exec(who.pid, target)
      @machine.processes[who.pid].start_ticks = 100 * @now
    }
    :exec_newest(who) => if @loaded.has(who.pid) { @exec(who.pid, :newest) }
    :fork(parent, child) => {
      if parent == child or not @loaded.has(parent.pid) { return }
      @exit(child.pid)
      inherited = @loaded[parent.pid]
      @loaded[child.pid] = Loaded { ..inherited, ancestors: inherited.ancestors + [parent.pid] }
      @machine.fork(parent.pid, child.pid, 100 * @now)
    }
    :exit(who) => @exit(who.pid)
  }
}

fn History.exec(edit self, pid: Pid, target: Target) {
  path = target.path
  @drop_code(pid)
  @loaded[pid] = Loaded { path, inode: @machine.paths[path] }
  @machine.exec(path, pid)
}

fn History.exit(edit self, pid: Pid) {
  @drop_code(pid)
  @machine.exit(pid)
}

fn History.drop_code(edit self, pid: Pid) {
  _ = @loaded.swap_remove(pid)
  for _, edit code in @loaded {
    if code.ancestors.has(pid) { code.is_orphan = true }
  }
}

// The verdict has to be the true one, unless what would tell it has been lost.
fn History.fair_verdicts(self, code: Loaded) -> List<Verdict> {
  truth: Verdict = if @machine.paths[code.path] == code.inode { :current } else { :restart }
  is_backup = @machine.paths[Target.backup.path] == code.inode
  if not is_backup { return [truth] }

  // A chmod of both files leaves the same times as an upgrade.
  verdicts: List<Verdict> = if code.touched.size == 2 { [truth, :restart] } else { [truth] }
  if code.is_orphan { verdicts + [:unknown] } else { verdicts }
}

test "a process needs a restart when the path that its code came from leads to another file" (
  is_root: Bool,
  steps: Steps,
) {
  history = play(is_root, steps)
  for pid, code in history.loaded {
    process = with Host = copy history.machine { inspect.inspect(pid) }
    expect history.fair_verdicts(code).has(process.findings.verdict())
  }
}

test "a call that fails never brings the wrong verdict" (is_root: Bool, steps: Steps, who: Who) {
  history = play(is_root, steps)
  code = history.loaded.get(who.pid) else return
  for call in 1..1000 {
    var machine = copy history.machine
    machine.events[call] = :fail_once
    verdict = with Host = edit machine { inspect.inspect(who.pid).findings.verdict() }
    if machine.call_count < call { break }

    expect verdict is :unknown or history.fair_verdicts(code).has(verdict)
  }
}
