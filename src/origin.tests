// Plays drawn families of processes that fork, exec and exit while their programs are replaced. The
// model remembers the path that each program was run by, and never reads the kernel's names.
import ./app
import ./fake_host { FakeHost, FakeProcess }
import ./findings { Findings, Pid }
import ./helpers { Who }
import ./inspect

table Program | path: Str {
  server      | "/bin/a\nb"
  marked      | "/bin/a\nb (deleted)"
  other       | "/sbin/a\nb"
}

type Step =
  | start(Who, Program)
  | exec(Who, Program)
  | fork(parent: Who, child: Who)
  | exit(Who)
  | replace(Program)

type Steps = List<Step> where it.size <= 10

// In a container, the processes have our /box as their root.
data Setup { program: Program, is_contained: Bool }

// `now` counts the steps, which are a second apart.
data Family { setup: Setup, machine: FakeHost, now: Int = 0, programs: Map<Int, Program> = Map() }

fn Family.path(self, program: Program) -> Text {
  if @setup.is_contained { "/box{program.path}" } else { program.path }
}

fn play(setup: Setup, steps: [Step]) -> Family {
  var family = Family { setup, machine: FakeHost { has_readlink: false } }
  family.machine.install(Program.all.map(program => family.path(program)) + ["/app/main.py"])
  opening: List<Step> = [
    :start(:first, setup.program),
    :fork(:first, :second),
    :fork(:second, :third),
  ]
  for step in opening + steps { family.apply(step) }
  family
}

// It does nothing if the step can't be taken.
fn Family.apply(edit self, step: Step) {
  @now += 1
  match step {
    :start(who, program) => {
      @apply(:exit(who))
      container: Text? = if @setup.is_contained { "/box" } else { none }
      @machine.processes[who.pid] = FakeProcess { program: 0, start_ticks: 100 * @now, container }
      @apply(:exec(who, program))
    }
    :exec(who, program) => {
      if not @machine.processes.has(who.pid) { return }
      @machine.exec(@path(program), who.pid)
      @programs[who.pid] = program
    }
    :fork(parent, child) => {
      if parent == child or not @programs.has(parent.pid) { return }
      @apply(:exit(child))
      @machine.fork(parent.pid, child.pid, 100 * @now)
      @programs[child.pid] = @programs[parent.pid]
    }
    :exit(who) => {
      @machine.exit(who.pid)
      _ = @programs.swap_remove(who.pid)
    }
    :replace(program) => _ = @machine.create(@path(program))
  }
}

// The time after boot that the process counts from.
fn Family.counts_from(self, pid: Int) -> Duration {
  process = @machine.processes[pid]
  if process.is_forked and @programs.get(process.parent) == @programs[pid] {
    @counts_from(process.parent)
  } else {
    10ms * process.start_ticks
  }
}

fn check_after_write(edit machine: FakeHost, pid: Pid, written: Duration) -> Findings {
  machine.write("/app/main.py", written)
  with Host = edit machine { inspect.inspect(pid, app.read(["/app"])).findings }
}

test "a change counts from the start of the oldest ancestor whose code a process may have" (
  setup: Setup,
  steps: Steps,
) {
  var family = play(setup, steps)
  for who in Who.all.filter(who => family.programs.has(who.pid)) {
    start = family.counts_from(who.pid)
    expect check_after_write(edit family.machine, who.pid, start - 500ms).app.worst.size == 0
    expect check_after_write(edit family.machine, who.pid, start + 500ms).app.worst.size == 1
  }
}

test "a parent whose program can't be read is no gap, but the worker's own is" {
  var family = play(Setup { program: :server, is_contained: false }, [:exec(:first, :server)])
  written = family.counts_from(8) + 500ms
  entry = each("maps", "exe")
  family.machine.failures["/proc/7/{entry}"] = :denied
  expect check_after_write(edit family.machine, 8, written).verdict() == :current

  family.machine.failures = Map.of_pairs([("/proc/8/{entry}", :other)])
  with Host = edit family.machine {
    worker = status.parse(host.read("/proc/8/stat")) else panic("the fake's status is valid")
    expect find(8, worker) fails :unreadable(_, :other)
  }
}
