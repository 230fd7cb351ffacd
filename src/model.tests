// Plays drawn histories of several processes on the fake machine, and compares what's found with a
// model. The model follows SPEC.md and NOTES.md, and calls none of the tool's code. It remembers
// what happened to each file, so it never has to decode the kernel's names.
import ./fake_host { FakeHost, disk, nfs, tmpfs }
import ./findings { Pid, Process, Verdict }
import ./freshness { Freshness }
import ./helpers { Who, fail_each_call }
import ./host { Host }
import ./inspect
import ./report
import ./space { Space }

// A history's names share one stem, so that its steps often meet.
table Stem  | path: Str {
  plain     | "/lib/a"
  two_lines | "/lib/a\nb"
  backslash | `/lib/a\012b`
}

type Name = stem | backup | marked | marked_twice | on_tmpfs

table Mapping | permissions: Str {
  as_data     | "r--p"
  shared_code | "r-xs"
  library     | "r-xp"
}

type Step =
  | restart(Who, Name)
  | exec(Who, Name)
  | map(Who, Name, Mapping)
  | map_unnamed(Who, Mapping)
  | open(Who, Name)
  | exit(Who)
  | install(Name)
  | remove(Name)
  | remove_as_nfs_does(Name)
  | rename(Name, Name)
  | move_aside
  | set_ctime(Name)
  | link_elsewhere(Name)

type Steps = List<Step> where it.size <= 30

// `path` is the last name that it had. Times count the steps.
data ModelFile {
  path: Text,
  changed: Int,
  is_in_memory: Bool,
  is_linked_elsewhere: Bool = false,
  is_unnamed: Bool = false,
  is_kept_by_nfs: Bool = false,
}

data ModelProcess {
  started: Int,
  program: Int,
  mapped: Map<Int, Mapping> = Map(),  // The most that any mapping of each inode allows.
  open: Set<Int> = Set(),
}

// `is_on_nfs` is true if the stem's folder is.
data Setup { stem: Stem, is_root: Bool, is_on_nfs: Bool }

// `machine` is the fake that goes through the same history.
data Model {
  stem: Stem,
  is_on_nfs: Bool,
  machine: FakeHost,
  now: Int = 0,
  files: Map<Int, ModelFile> = Map(),
  paths: Map<Text, Int> = Map(),
  processes: Map<Pid, ModelProcess> = Map(),
}

fn Model.path(self, name: Name) -> Text {
  match name {
    :stem => @stem.path
    :backup => "{@stem.path}.old"
    :marked => "{@stem.path} (deleted)"
    :marked_twice => "{@stem.path} (deleted) (deleted)"
    :on_tmpfs => "/run/b"
  }
}

// No two sets of files have the same total size.
fn blocks(inode: Int) -> Int { 1 << inode }

// Every process starts out busy, so that even a short history matters to it.
fn play(setup: Setup, steps: [Step]) -> Model {
  machine = FakeHost { is_root: setup.is_root }
  var model = Model { stem: setup.stem, is_on_nfs: setup.is_on_nfs, machine }
  opening: List<Step> = [
    :install(:stem),
    :install(:marked),
    :install(:on_tmpfs),
    :restart(:first, :stem),
    :open(:first, :marked),
    :restart(:second, :on_tmpfs),
    :map(:second, :stem, :library),
    :restart(:third, :marked),
    :map(:third, :stem, :shared_code),
    :open(:third, :on_tmpfs),
  ]
  for step in opening + steps { model.apply(step) }
  model
}

// Takes the step both in the model and on the fake machine. It does nothing if it can't be taken.
fn Model.apply(edit self, step: Step) {
  @now += 1
  match step {
    :restart(who, name) => {
      program = @paths.get(@path(name)) else return
      @apply(:exit(who))
      @processes[who.pid] = ModelProcess { started: @now, program }
      @apply(:exec(who, name))
      @machine.processes[who.pid].start_ticks = 100 * @processes[who.pid].started
    }
    :exec(who, name) => {
      path = @path(name)
      inode = @paths.get(path) else return
      edit process = @processes.get(who.pid) else return
      process.program = inode
      process.mapped = Map.of_pairs([(inode, Mapping.library)])
      @machine.exec(path, who.pid)
    }
    :map(who, name, mapping) => {
      inode = @paths.get(@path(name)) else return
      edit process = @processes.get(who.pid) else return
      edit most = process.mapped.get_or_insert(inode, mapping)
      if Int(mapping) > Int(most) { most = mapping }
      @machine.processes[who.pid].mappings.insert(0, (inode, mapping.permissions))
    }
    :map_unnamed(who, mapping) => {
      edit process = @processes.get(who.pid) else return
      path = "/tmp/#{@machine.files.size + 1}"  // The kernel calls it by its inode number.
      inode = @machine.create(path)
      @machine.remove(path)
      @machine.files[inode].blocks = blocks(inode)
      @machine.processes[who.pid].mappings.push((inode, mapping.permissions))
      @files[inode] = ModelFile { path, changed: @now, is_in_memory: false, is_unnamed: true }
      process.mapped[inode] = mapping
    }
    :open(who, name) => {
      inode = @paths.get(@path(name)) else return
      edit process = @processes.get(who.pid) else return
      process.open.add(inode)
      @machine.processes[who.pid].descriptors.push(inode)
    }
    :exit(who) => {
      _ = @processes.swap_remove(who.pid)
      @machine.exit(who.pid)
    }
    :install(name) => {
      path = @path(name)
      device = if name is :on_tmpfs { tmpfs } else if @is_on_nfs { nfs } else { disk }
      inode = @machine.create(path, device)
      @machine.files[inode].blocks = blocks(inode)
      @files[inode] = ModelFile { path, changed: @now, is_in_memory: name is :on_tmpfs }
      @paths[path] = inode
      @apply(:set_ctime(name))
    }
    :remove(name) => {
      _ = @paths.swap_remove(@path(name))
      @machine.remove(@path(name))
    }
    :remove_as_nfs_does(name) => {
      inode = @paths.swap_remove(@path(name)) else return
      path = "{if name is :on_tmpfs { "/run" } else { "/lib" }}/.nfs{inode.hex(24)}"
      @files[inode].path = path
      @files[inode].is_kept_by_nfs = true
      @machine.rename(@path(name), path)
      @machine.set_ctime(path, 1s * @now)
    }
    :rename(from, to) => {
      if from == to or from is :on_tmpfs or to is :on_tmpfs { return }
      inode = @paths.swap_remove(@path(from)) else return
      @paths[@path(to)] = inode
      @files[inode].path = @path(to)
      @machine.rename(@path(from), @path(to))
      @apply(:set_ctime(to))
    }
    :move_aside => {
      @apply(:rename(:stem, :backup))
      @apply(:install(:stem))
    }
    :set_ctime(name) => {
      inode = @paths.get(@path(name)) else return
      @files[inode].changed = @now
      @machine.set_ctime(@path(name), 1s * @now)
    }
    :link_elsewhere(name) => {
      inode = @paths.get(@path(name)) else return
      @files[inode].is_linked_elsewhere = true
      @machine.paths["/backup/{inode}"] = inode
      @apply(:set_ctime(name))
    }
  }
}

fn Model.has_its_name(self, inode: Int) -> Bool { @paths.get(@files[inode].path) == inode }

// A mapped file is shown by its real path. Only if that leads nowhere is there no telling a real
// \012 from a line feed.
fn Model.mapped_name(self, inode: Int) -> Text {
  path = @files[inode].path
  if @paths.has(path) { path } else { path.replace(`\012`, "\n") }
}

fn Model.is_new(self, path: Str, started: Int) -> Bool {
  @paths.get(path) is some(inode) and @files[inode].changed > started
}

fn Model.freshness(self, inode: Int, started: Int) -> Freshness {
  file = @files[inode]
  if not @has_its_name(inode) {
    return if @paths.has(file.path) { :replaced } else { :deleted }
  }

  if file.changed < started { return :current }
  if file.path.strip_suffix(".old") is some(former) and @is_new(former, started) {
    return :moved_aside
  }

  if file.path.strip_suffix(" (deleted)") is some(former) and @is_new(former, started) {
    return :unverified
  }

  :current
}

// Whether each piece of code is the program, and its state.
fn Model.code(self, pid: Pid) -> List<(Bool, Freshness, Int)> {
  process = @processes.get(pid) else return []
  process.mapped.filter_map((inode, mapping) => {
    state = @freshness(inode, process.started)
    is_scratch = mapping is :as_data or (mapping is :shared_code and state is :deleted)
    if mapping is :shared_code and @files[inode].is_kept_by_nfs {
      (false, Freshness.unverified, inode)
    } else if is_scratch or @files[inode].is_unnamed {
      none
    } else {
      (inode == process.program, state, inode)
    }
  })
}

fn Model.verdict(self, pid: Pid) -> Verdict {
  states = @code(pid).map(((_, state, _)) => state)
  if states.any(state => state is :replaced | :deleted | :moved_aside) { return :restart }
  if states.is_empty() or states.has(:unverified) { return :unknown }
  if @has_changed_code(pid) { :unknown } else { :current }
}

// The program is mapped as a library is.
fn Model.has_changed_code(self, pid: Pid) -> Bool {
  process = @processes[pid]
  process.mapped.any((inode, mapping) => {
    mapping is :library and not @files[inode].is_unnamed and @files[inode].changed > process.started
  })
}

// What one process shows of a file's space, or none if it doesn't hold that as a deleted file.
fn Model.space(self, pid: Pid, inode: Int) -> Space? {
  process = try @processes.get(pid)
  if @has_its_name(inode) { return none }
  file = @files[inode]
  is_linked = file.is_linked_elsewhere
  counts_if_open = not file.is_kept_by_nfs or (@is_on_nfs and not file.is_in_memory)
  if process.open.has(inode) and counts_if_open and not is_linked {
    return :bytes(512 * blocks(inode))
  }

  if not process.mapped.has(inode) { return none }
  if not @machine.is_root and inode != process.program and not file.is_kept_by_nfs {
    return :unknown
  }

  if is_linked { :still_linked } else { :bytes(512 * blocks(inode)) }
}

// The bytes that these processes can be seen to hold.
fn Model.held_bytes(self, pids: [Pid], is_in_memory: Bool) -> Int {
  @files.keys()
    .filter(inode => @files[inode].is_in_memory == is_in_memory)
    .filter(inode => pids.any(pid => @space(pid, inode) is some(:bytes(_))))
    .sum(inode => 512 * blocks(inode))
}

// A descriptor gives a file's exact name and a map may not, so the table can have either spelling.
fn spelled_alike(shown: Str) -> Text { shown.replace(`\\012`, `\x0a`) }

fn shown(path: Str) -> Text { path.replace(`\`, `\\`).replace("\n", `\x0a`) }

fn all_pids() -> List<Pid> { Who.all.map(who => who.pid) }

fn inspect_all(take machine: FakeHost) -> List<Process> {
  with Host = take machine { all_pids().map(pid => inspect.inspect(pid)) }
}

test "each process's code is judged as the model says" (setup: Setup, steps: Steps) {
  model = play(setup, steps)
  for process in inspect_all(model.machine) {
    found =
      process.findings.code.map(file => (file.role is :program, Int(file.freshness), file.path))
    expected = model.code(process.pid)
      .map(((is_program, state, inode)) => { (is_program, Int(state), model.mapped_name(inode)) })

    expect found.sorted() == expected.sorted()
    expect process.findings.verdict() == model.verdict(process.pid)
  }
}

test "the report lists and counts the deleted files that the model does" (
  setup: Setup,
  steps: Steps,
) {
  model = play(setup, steps)
  var expected = List<(Bool, Text, Text)>()
  for inode, file in model.files {
    holders = all_pids().filter(pid => model.space(pid, inode) is not none)
    if holders.is_empty() { continue }
    is_unknown = holders.all(pid => model.space(pid, inode) == :unknown)
    name = if model.paths.has(file.path) {
      shown(file.path)
    } else {
      spelled_alike(shown(file.path))
    }

    expected.push((is_unknown, name, holders.map(pid => "{pid}").join(" ")))
  }

  text = report.render(inspect_all(model.machine))
  rows = text.lines().filter(line => line.contains("  /")).map(row => {
    cells = row.split_text("  ").map(cell => cell.trim()).filter(cell => not cell.is_empty())
    is_exact = model.paths.keys().any(path => shown(path) == cells[1])
    name = if is_exact { "{cells[1]}" } else { spelled_alike(cells[1]) }
    (cells[0] == "unknown", name, "{cells[2]}")
  })

  expect rows.sorted() == expected.sorted()

  is_partial = expected.any(((is_unknown, _, _)) => is_unknown) or model.processes.size < 3
  expect text.contains("at least") == is_partial
  expect text.contains(ending(model.held_bytes(all_pids(), false), "disk space"))
  in_memory = model.held_bytes(all_pids(), true)
  expect text.contains(ending(in_memory, "memory")) == (in_memory > 0)
}

// How the report ends an amount.
fn ending(bytes: Int, medium: Str) -> Text {
  if bytes == 0 { " 0 B of {medium}" } else { "({bytes.with_commas()} bytes) of {medium}" }
}

test "a call that fails never brings a wrong verdict, or a wrong total that looks exact" (
  setup: Setup,
  steps: Steps,
  who: Who,
) {
  model = play(setup, steps)
  held_bytes = model.held_bytes([who.pid], false)
  for (_, process) in fail_each_call(model.machine, who.pid) {
    expect [model.verdict(who.pid), :unknown].has(process.findings.verdict())
    expect_honest_total(process, held_bytes)
  }
}

test "without readlink, the verdict is the same, and no wrong total looks exact" (
  setup: Setup,
  steps: Steps,
  who: Who,
) {
  var model = play(setup, steps)
  model.machine.has_readlink = false
  process = with Host = copy model.machine { inspect.inspect(who.pid) }
  expect process.findings.verdict() == model.verdict(who.pid)
  expect_honest_total(process, model.held_bytes([who.pid], false))
}

fn expect_honest_total(process: Process, held_bytes: Int) {
  counted = space.total(process.findings.deleted).disk_bytes
  expect counted <= held_bytes
  expect counted == held_bytes or report.render([process]).contains("at least")
}
