// Plays drawn histories in which a process opens files, and others take their paths. Every file is
// older than the process, so only identity can tell. The model remembers the path that each file
// was opened by, and never reads the kernel's names.
import ./app
import ./fake_host { FakeHost, pid }
import ./findings { Findings }
import ./inspect
import ./skips

table Name | path: Str              | is_code: Bool {
  jar      | "/app/a.jar"           | true
  nested   | "/app/var/b.jar"       | true
  notes    | "/app/notes"           | false
  marked   | "/app/a.jar (deleted)" | false
}

// What's put at a path.
type Entry = file | executable | link_to_file | link_to_folder | dangling_link | folder | absent

type Step =
  | open(Name)
  | map(Name)
  | put(Name, Entry)
  | hard_link(from: Name, to: Name)
  | link_elsewhere(Name)

type Steps = List<Step> where it.size <= 12

// In a container, the process has our /box as its root.
data Setup { is_contained: Bool, skips_var: Bool }

data History {
  setup: Setup,
  machine: FakeHost,
  entries: Map<Name, Entry> = Map(),
  opened: List<(Name, Int)> = [],
}

fn Setup.ours(self, path: Str) -> Text {
  if @is_contained { "/box{path}" } else { path }
}

fn play(setup: Setup, steps: [Step]) -> History {
  var history = History { setup, machine: FakeHost.new() }
  history.machine.install([setup.ours("/app/var/log"), setup.ours("/store/new.jar")])
  if setup.is_contained { history.machine.processes[pid].container = "/box" }
  for name in Name.all { history.apply(:put(name, :file)) }
  for name in Name.all { history.apply(:open(name)) }
  for step in steps { history.apply(step) }
  history
}

fn History.file_at(self, name: Name) -> Int? {
  if @entries[name] is :file | :executable { @machine.paths[@setup.ours(name.path)] } else { none }
}

// It does nothing if the step can't be taken.
fn History.apply(edit self, step: Step) {
  match step {
    :open(name) => {
      inode = @file_at(name) else return
      @opened.push((name, inode))
      @machine.open_by_name(@setup.ours(name.path))
    }
    :map(name) => {
      inode = @file_at(name) else return
      @machine.processes[pid].mappings.push((inode, "r--p"))
    }
    :put(name, entry) => @put(name, entry)
    :hard_link(from, to) => {
      inode = @file_at(from) else return
      if @file_at(to) == inode { return }
      @machine.remove(@setup.ours(to.path))
      @machine.paths[@setup.ours(to.path)] = inode
      @entries[to] = @entries[from]
    }
    :link_elsewhere(name) => {
      inode = @file_at(name) else return
      @machine.paths["/backup/{inode}"] = inode
    }
  }
}

fn History.put(edit self, name: Name, entry: Entry) {
  path = @setup.ours(name.path)
  @entries[name] = entry
  match entry {
    :file | :executable | :folder => {
      inode = @machine.create(path)
      @machine.files[inode].is_executable = entry is :executable
      if entry is :folder { @machine.files[inode].kind = :folder }
    }
    :link_to_file => @machine.link(path, to: @setup.ours("/store/new.jar"))
    :link_to_folder => @machine.link(path, to: @setup.ours("/store"))
    :dangling_link => @machine.link(path, to: "/none")
    :absent => @machine.remove(path)
  }
}

fn History.is_replaced(self, name: Name) -> Bool {
  has_code = match @entries[name] {
    :executable => true
    :file | :link_to_file => name.is_code
    :link_to_folder | :dangling_link | :folder | :absent => false
  }

  has_code
    and not (name is :nested and @setup.skips_var)
    and @opened.any(((by, inode)) => by == name and not @machine.paths.values().has(inode))
}

fn History.check(self) -> Findings {
  with Host = copy @machine {
    skipped = skips.find(if @setup.skips_var { [@setup.ours("/app/var")] } else { [] })
    inspect.inspect(pid, app.read([@setup.ours("/app")], skipped)).findings
  }
}

test "a process needs a restart just when code has the path of an open file with no links" (
  setup: Setup,
  steps: Steps,
) {
  history = play(setup, steps)
  expected = Name.all.filter(name => history.is_replaced(name)).map(name => setup.ours(name.path))
  found = history.check()
  expect found.verdict() == if expected.is_empty() { :current } else { :restart }
  expect found.app.worst.all(finding => finding.problem is :file_replaced)
  expect found.app.worst.map(finding => finding.path) == expected.sorted().first_items(3)
  expect found.app.worst.size + found.app.others == expected.size

  plain = with Host = copy history.machine { inspect.inspect(pid).findings }
  expect found.deleted == plain.deleted
}
