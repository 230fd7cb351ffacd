// A machine in memory, with just enough of /proc. It starts with one process, `pid`, which runs
// /bin/app and has /lib/libc.so loaded.
import system { FileKind, FsError }
import ./host { FileStat, Host, StatAnswer }
import ./identity { Device, FileId }

pub const pid = 7
pub const app = 1  // These are inode numbers.
pub const libc = 2

pub const disk = Device { major: 8, minor: 1 }
pub const tmpfs = Device { major: 0, minor: 27 }
pub const nfs = Device { major: 0, minor: 52 }
pub const kernel_memory = Device { major: 0, minor: 1 }

const longest_path = 4095

const mount_table = "1 0 8:1 / / rw - ext4 /dev/sda1 rw\n2 1 0:27 / /run rw - tmpfs tmpfs rw\n"
  + "3 1 0:52 / /srv rw - nfs4 server:/srv rw\n"

// `id` is what `stat` gives, and `mapped_device` what a memory map does.
pub data File {
  id: FileId,
  mapped_device: Device,
  name: Text,
  is_unlinked: Bool = false,
  kind: FileKind = :file,
  is_executable: Bool = false,
  target: Text = "",  // Only a symbolic link has one.
  blocks: Int = 8,
  changed: Moment = Moment.epoch(),
  modified: Moment = Moment.epoch(),
}

pub data FakeProcess {
  program: Int,
  command: Text = "app",
  mappings: List<(Int, Text)> = [],  // Each is an inode and its permissions.
  descriptors: List<Int> = [],
  opened_by: Map<Text, Text> = Map(),  // The path behind an entry such as fd/0, if it matters.
  state: Text = "S",
  start_ticks: Int = 500,
  parent: Int = 1,
  is_forked: Bool = false,  // It hasn't called exec since it was forked.
  stack: Int = 0,           // Each exec puts the stack at a new address.
  container: Text? = none,  // The folder that it has as its root, in a mount namespace.
}

pub data FakeThread { process: Int, start_ticks: Int }

// Those that happen to a process happen to `pid`.
pub type Event =
  | exit
  | turn_zombie
  | reuse_pid
  | swap_addresses  // The same files stay mapped, in the opposite order.
  | fail_once       // The call fails, as on a disk that's failing.
  | exec(path: Text)
  | replace(path: Text)

pub data FakeHost {
  files: Map<Int, File> = Map(),
  paths: Map<Text, Int> = Map(),
  bind_mounts: Map<Text, Int> = Map(),  // These lead to a file without being links to it.
  processes: Map<Int, FakeProcess> = Map(),
  threads: Map<Int, FakeThread> = Map(),
  is_root: Bool = true,
  has_readlink: Bool = true,
  fleeting: Set<Text> = Set(),  // These descriptors are closed whenever readlink looks.
  failures: Map<Text, FsError> = Map(),
  texts: Map<Text, Text> = Map(),  // These files read as given, and not as the processes are.

  // Each event happens just before the call with that number.
  events: Map<Int, Event> = Map(),
  call_count: Int = 0,
  exec_count: Int = 0,
  now: Moment = Moment.epoch(),  // The ctime that was set last. A new file gets it too.
}

pub fn FakeHost.new(device: Device = disk, mapped_device: Device = disk) -> FakeHost {
  var fake = FakeHost {}
  fake.processes[pid] = FakeProcess { program: app }
  for path in ["/bin/app", "/lib/libc.so"] {
    inode = fake.create(path, device)
    fake.files[inode].mapped_device = mapped_device
    fake.processes[pid].mappings.push((inode, "r-xp"))
  }

  fake
}

// Puts a new file at the path, in place of any that's there, and returns its inode.
pub fn FakeHost.create(edit self, path: Str, device: Device = disk) -> Int {
  @remove(path)
  inode = @files.size + 1
  @files[inode] = File {
    id: FileId { device, inode },
    mapped_device: device,
    name: path,
    changed: @now,
  }

  @paths[path] = inode
  inode
}

// Creates the files, and each folder above them that's missing.
pub fn FakeHost.install(edit self, paths: [Text]) {
  for path in paths {
    for end, byte in path.bytes {
      if byte != '/' { continue }
      folder = path[..max(end, 1)]
      if @paths.has(folder) { continue }
      inode = @create(folder)
      @files[inode].kind = :folder
    }

    _ = @create(path)
  }
}

pub fn FakeHost.link(edit self, path: Str, to: Str) {
  inode = @create(path)
  @files[inode].kind = :link
  @files[inode].target = to
}

pub fn FakeHost.remove(edit self, path: Str) {
  inode = @paths.swap_remove(path) else return
  if @files[inode].name == path { @files[inode].is_unlinked = true }
}

// Leaves the modification time alone, as a chmod, a rename or `cp -p` may. The machine boots at the
// epoch, and the process starts 5 s later.
pub fn FakeHost.set_ctime(edit self, path: Str, after_boot: Duration = 1m) {
  @now = Moment.epoch() + after_boot
  @files[@paths[path]].changed = @now
}

// Sets both the ctime and the modification time.
pub fn FakeHost.write(edit self, path: Str, after_boot: Duration = 1m) {
  @set_ctime(path, after_boot)
  @files[@paths[path]].modified = @now
}

pub fn FakeHost.rename(edit self, from: Str, to: Str) {
  @set_ctime(from)
  @remove(to)
  inode = @paths.swap_remove(from) else panic("there's no such file")
  @paths[to] = inode
  @files[inode].name = to
}

// The files in it keep their times.
pub fn FakeHost.rename_folder(edit self, from: Str, to: Str) {
  for path in @paths.keys() {
    if path.starts_with("{to}/") { @remove(path) }
  }

  for path in @paths.keys() {
    below = path.strip_prefix("{from}/") else continue
    inode = @paths.swap_remove(path) else panic("it was just listed")
    @paths["{to}/{below}"] = inode
    @files[inode].name = "{to}/{below}"
  }

  @rename(from, to)
}

// Creates a file and maps it.
pub fn FakeHost.load(edit self, path: Str, permissions: Str = "r-xp", device: Device = disk) {
  inode = @create(path, device)
  @processes[pid].mappings.push((inode, permissions))
}

// Creates a file and opens it.
pub fn FakeHost.open(edit self, path: Str, device: Device = disk) {
  inode = @create(path, device)
  @processes[pid].descriptors.push(inode)
}

// Opens a file that may have several names. The kernel remembers which one was used.
pub fn FakeHost.open_by_name(edit self, path: Str) {
  edit process = @processes[pid]
  process.opened_by["fd/{process.descriptors.size}"] = path
  process.descriptors.push(@paths[path])
}

// Has a process run the file at the path, and starts that process if there's none.
pub fn FakeHost.exec(edit self, path: Str, process_id: Int = pid) {
  program = @paths[path]
  edit process = @processes.get_or_insert(process_id, FakeProcess { program })
  process.program = program
  process.mappings = [(program, "r-xp")]
  process.is_forked = false
  @exec_count += 1
  process.stack = @exec_count
}

pub fn FakeHost.fork(edit self, parent: Int, child: Int, start_ticks: Int) {
  @processes[child] = FakeProcess { ..@processes[parent], parent, is_forked: true, start_ticks }
}

// Its children pass to its own parent, as they would to a service manager.
pub fn FakeHost.exit(edit self, process_id: Int) {
  gone = @processes.swap_remove(process_id) else return
  for _, edit process in @processes {
    if process.parent == process_id { process.parent = gone.parent }
  }
}

// Begins a call, and returns the reason if it's to fail.
fn FakeHost.begin_call(edit self, asked: Str) -> FsError? {
  @call_count += 1
  match @events.swap_remove(@call_count) else return @failures.get(asked) {
    :fail_once => return :other
    :exit => @exit(pid)
    :turn_zombie => @processes[pid].state = "Z"
    :reuse_pid => @processes[pid].start_ticks += 1
    :swap_addresses => @processes[pid].mappings.reverse()
    :replace(path) => _ = @create(path)
    :exec(path) => @exec(path)
  }

  @failures.get(asked)
}

// Splits /proc/ID/ENTRY, if there's such a process. A thread shows its process's entries, with a
// name and a start of its own.
fn FakeHost.find_entry(self, path: Str) -> (FakeProcess, Text)? {
  (number, entry) = (try path.strip_prefix("/proc/")).cut('/')
  id = try number.to_int()
  thread = @threads.get(id) else return (try @processes.get(id), try entry)
  process = try @processes.get(thread.process)
  (FakeProcess { ..process, command: "thread", start_ticks: thread.start_ticks }, try entry)
}

// The start of /proc/ID/status.
fn FakeHost.ids_text(self, path: Str) -> Text {
  id = path.trim_prefix("/proc/").cut('/').0.to_int() else panic("it's in a process's folder")
  "Name:\tapp\nTgid:\t{@threads.get(id)?.process else id}\nNgid:\t0\nPid:\t{id}\n"
}

fn FakeHost.kernel_name(self, process: FakeProcess, inode: Int) -> Text {
  file = @files[inode]
  name = file.name.trim_prefix(process.container else "")
  if file.is_unlinked { "{name} (deleted)" } else { name }
}

fn FakeHost.read_link(self, link: Str) -> Text? {
  if @fleeting.has(link) { return none }
  (process, entry) = try @find_entry(link)
  inode = try @resolve(link)
  path = process.opened_by.get(entry) else return @kernel_name(process, inode)
  name = path.trim_prefix(process.container else "")
  if @paths.get(path) == inode { name } else { "{name} (deleted)" }
}

fn FakeProcess.status_text(self) -> Text {
  flags = if @is_forked { 0x40 } else { 0 }
  "7 ({@command}) {@state} {@parent} 7 7 0 -1 {flags} 0 0 0 0 0 0 0 0 20 0 1 0 {@start_ticks} "
    + "0 0 0 0 0 {@stack} 0\n"
}

fn FakeHost.maps_text(self, process: FakeProcess) -> Text {
  var text = ""
  for index, (inode, permissions) in process.mappings {
    device = @files[inode].mapped_device
    text.add("{index + 1}000-{index + 2}000 {permissions} 0 ")
    text.add("{device.major.hex(2)}:{device.minor.hex(2)} {@files[inode].id.inode}    ")
    text.add("{@kernel_name(process, inode).replace("\n", `\012`)}\n")
  }

  text
}

fn FakeHost.resolve(self, path: Str) -> Int? {
  (process, entry) = @find_entry(path) else return (@bind_mounts.get(path) else @paths.get(path))
  if process.state != "S" { return none }
  if entry.strip_prefix("root") is some(inside) {
    return @paths.get("{process.container else ""}{inside}")
  }

  if entry == "exe" { return process.program }
  if entry.strip_prefix("fd/") is some(number) {
    return process.descriptors.get(try number.to_int())
  }

  (start, _) = (try entry.strip_prefix("map_files/")).cut('-')
  (try process.mappings.get((try start.to_int()) / 1000 - 1)).0
}

// Resolves the symbolic links in a path, and its dots.
fn FakeHost.follow(self, path: Str, from: Str = "") -> Text {
  var here = if path.starts_with("/") { "" } else { "{from}" }
  for name in path.split('/') {
    if name is "" | "." { continue }
    next = if name == ".." { "{here.cut_last('/').0}" } else { "{here}/{name}" }
    here = if @paths.get(next) is some(inode) and @files[inode].kind is :link {
      @follow(@files[inode].target, from: here).trim_suffix("/")
    } else {
      next
    }
  }

  if here.is_empty() { "/" } else { here }
}

fn FakeHost.describe(self, inode: Int) -> FileStat {
  file = @files[inode]
  FileStat {
    id: file.id,
    kind: file.kind,
    is_executable: file.is_executable,
    links: @paths.count((_, linked) => linked == inode),
    blocks: file.blocks,
    changed: file.changed,
    modified: file.modified,
  }
}

pub FakeHost is Host {
  fn read(edit self, path: Str) -> Host.read {
    if @begin_call(path) is some(reason) { return :failed(reason) }
    if @texts.get(path) is some(text) { return :ok(text) }
    if path.ends_with("/mountinfo") { return :ok(mount_table) }
    (process, entry) = @find_entry(path) else return :failed(:missing)
    match entry[..] {
      "stat" => :ok(process.status_text())
      "status" => :ok(@ids_text(path))
      "maps" => :ok(if process.state == "S" { @maps_text(process) } else { "" })
      else => :failed(:missing)
    }
  }

  fn boot_time(self) -> Moment { Moment.epoch() }

  fn list(edit self, folder: Str) -> Host.list {
    if @begin_call(folder) is some(reason) { return :failed(reason) }
    if @paths.has(folder) {
      below = @paths.keys().filter_map(path => "{try path.strip_prefix("{folder}/")}")
      return :ok(below.filter(name => not name.has('/')).sorted())
    }

    (process, _) = @find_entry(folder) else return :failed(:missing)
    :ok(List.filled_by(process.descriptors.size, number => "{number}"))
  }

  fn descriptor_names(edit self, links: [Text]) -> Host.descriptor_names {
    if @begin_call("readlink") is not none { return :failed }
    if @has_readlink { :ok(links.map(link => @read_link(link))) } else { :failed }
  }

  fn link_target(edit self, path: Str) -> Host.link_target {
    if @begin_call(path) is some(reason) { return :failed(reason) }
    :ok(@files[@paths.get(path) else return :failed(:missing)].target)
  }

  fn working_folder(self) -> Host.working_folder { :ok("/") }

  fn stat(edit self, path: Str) -> StatAnswer {
    if @begin_call(path) is some(reason) { return :failed(reason) }
    if path.contains("/map_files/") and not @is_root { return :failed(:denied) }
    if path.ends_with("/ns/mnt") {
      is_contained = @find_entry(path) is some((process, _)) and process.container is not none
      id = FileId { device: Device { major: 0, minor: 4 }, inode: if is_contained { 2 } else { 1 } }
      return :ok(FileStat {
        id,
        kind: :file,
        is_executable: false,
        links: 1,
        blocks: 0,
        changed: @now,
        modified: @now,
      })
    }

    if path.size > longest_path { return :failed(:invalid) }
    if @failures.get(@follow(path)) is some(reason) { return :failed(reason) }
    inode = @resolve(@follow(path)) else return :failed(:missing)

    // The runtime reads a link before it follows it, and calls any failure of that a denial.
    if @find_entry(path) is some((process, _))
        and @kernel_name(process, inode).size > longest_path {
      return :failed(:denied)
    }

    :ok(@describe(inode))
  }

  fn stat_unfollowed(edit self, path: Str) -> StatAnswer {
    if @resolve(path) is some(inode) and @files[inode].kind is :link {
      return if @begin_call(path) is some(reason) { :failed(reason) } else { :ok(@describe(inode)) }
    }

    @stat(path)
  }
}
