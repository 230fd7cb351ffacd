// All that the tool asks of the machine. Tests stand a fake in for it, since no fake disk has
// /proc's links to files that have lost their names.
import exec
import file_details
import io
import system { FileKind, FsError }
import unix { Process }
import ./findings { Gap }
import ./identity { Device, FileId }

const links_per_command = 1000  // This keeps well within the kernel's limit on arguments.
const execute_bits = 0o111

// readlink prints nothing for a link that it can't read, so each is followed by this one, to show
// which those were. Its target is a number, which a descriptor's never is.
const separator_link = "/proc/self"

// `changed` is the ctime, which a write or a rename moves on, and which nobody can put back.
// A rename leaves `modified` alone.
pub data FileStat {
  id: FileId,
  kind: FileKind,
  is_executable: Bool,
  links: Int,
  blocks: Int,
  changed: Moment,
  modified: Moment,
}

pub fn FileStat.is_regular(self) -> Bool { @kind is :file }

pub type StatAnswer = ok(FileStat) | failed(FsError)

// Text is decoded as file names are, so bytes that aren't UTF-8 survive.
pub port Host {
  read(path: Str) within forever -> ok(Text) | failed(FsError)
  boot_time() -> Moment
  list(folder: Str) within forever -> ok(List<Text>) | failed(FsError)
  working_folder() -> ok(Text) | failed(FsError)

  // Gives the kernel's name for the file behind each of these links in /proc/PID/fd.
  descriptor_names(links: [Text]) within forever -> ok(List<Text?>) | failed

  // Reads an ordinary symbolic link. For one of /proc's own, this is denied.
  link_target(path: Str) -> ok(Text) | failed(FsError)

  stat(path: Str) -> StatAnswer             // This describes what a link leads to.
  stat_unfollowed(path: Str) -> StatAnswer  // This describes the link itself.
}

pub fn read(path: Str) -> Text {
  match Host.read(path) {
    :ok(text) => text
    :failed(reason) => fail Gap.unreadable(path, reason)
    :timed_out | :canceled | :malformed => fail Gap.unreadable(path, :canceled)
  }
}

pub fn list(folder: Str) -> List<Text> {
  match Host.list(folder) {
    :ok(names) => names
    :failed(reason) => fail Gap.unreadable(folder, reason)
    :timed_out | :canceled | :malformed => fail Gap.unreadable(folder, :canceled)
  }
}

// Returns none in place of each name that can't be read.
pub fn descriptor_names(links: [Text]) -> List<Text?> {
  var targets = List<Text?>()
  for batch in links.chunks(links_per_command) {
    if Host.descriptor_names(batch) is :ok(names) {
      targets.append(names)
    } else {
      // It didn't finish. That shouldn't cost every descriptor its name.
      for link in batch {
        targets.push(if Host.descriptor_names([link]) is :ok([name]) { name } else { none })
      }
    }
  }

  targets
}

// Returns none if there's nothing at the path.
pub fn stat(path: Str) -> FileStat? {
  claim succeeds == last Host.stat(path) returned :ok(_) | :failed(:missing)

  match Host.stat(path) {
    :ok(found) => found
    :failed(:missing) => none
    :failed(reason) => fail Gap.unreadable(path, reason)
  }
}

// Returns none if there's nothing at the path, or if it can't be looked up.
pub fn identify(path: Str) -> FileId? {
  if Host.stat(path) is :ok(found) { found.id } else { none }
}

// Examines the file that a link in /proc stands for. If its path is too long for the kernel to
// give, the runtime says that access is denied, just as it does for a real refusal.
pub fn stat_held(link: Str) -> FileStat? {
  stat(link) catch gap {
    fail if gap is :unreadable(_, :denied) { Gap.too_long_or_denied(link) } else { gap }
  }
}

pub data Linux {}

pub Linux is Host {
  fn read(self, path: Str) -> Host.read {
    claim (result is :ok(_)) == last io.read returned _

    :ok(system.decode_file_name(io.read(to_path(path)) catch e { return :failed(e.reason) }))
  }

  fn boot_time(self) -> Moment {
    uptime = 1us * (Process.read_clock(:since_boot) / 1000)
    Clock.now() - uptime
  }

  fn list(self, folder: Str) -> Host.list {
    claim if result is :ok(names) { last io.list_names returned listed and listed == names }

    :ok(io.list_names(to_path(folder)) catch e { return :failed(e.reason) })
  }

  fn descriptor_names(self, links: [Text]) -> Host.descriptor_names {
    output = run_readlink(links.flat_map(link => [link, separator_link])) else return :failed
    targets = parse_targets(output)
    if targets.size == links.size { :ok(targets) } else { :failed }
  }

  fn link_target(self, path: Str) -> Host.link_target {
    target = file_details.link_target(to_path(path)) catch e { return :failed(e.reason) }
    :ok(system.decode_file_name(target))
  }

  fn working_folder(self) -> Host.working_folder {
    :ok(io.real_path(".") catch e { return :failed(e.reason) })
  }

  fn stat(self, path: Str) -> StatAnswer {
    claim if result is :failed(reason) { is_real_reason(reason) }

    read_metadata(path, follow: true)
  }

  fn stat_unfollowed(self, path: Str) -> StatAnswer {
    claim if result is :failed(reason) { is_real_reason(reason) }

    read_metadata(path, follow: false)
  }
}

// A failure is passed on as it came, and isn't taken to mean that there's no file.
spec fn is_real_reason(reason: FsError) -> Bool {
  (reason is :missing and last file_details.metadata returned none)
    or any file_details.metadata failed e { e.reason == reason }
}

fn read_metadata(path: Str, follow: Bool) -> StatAnswer {
  metadata = file_details.metadata(to_path(path), follow) catch e { return :failed(e.reason) }
  :ok(describe(metadata else return :failed(:missing)))
}

fn describe(metadata: unix.Metadata) -> FileStat {
  FileStat {
    id: FileId { device: Device.from_stat(metadata.device), inode: metadata.inode },
    kind: metadata.kind,
    is_executable: (metadata.mode & execute_bits) != 0,
    links: metadata.links,
    blocks: metadata.blocks,
    changed: metadata.changed.moment(),
    modified: metadata.modified.moment(),
  }
}

// `file_details.link_target` doesn't work in /proc, so every open file's name comes from here.
// The tool still runs on a machine that has no readlink. It then can't name a deleted open file,
// tell whether NFS keeps one, or see that an app file has replaced one.
fn run_readlink(links: [Text]) -> List<u8>? {
  result = exec.run("readlink -z -- {exec.any_argument(links)}") catch _ { return none }
  result.unchecked_output  // It exits with 1 if any link was unreadable.
}

// Returns what came before each separator. Each target ends in a zero byte.
fn parse_targets(output: [u8]) -> List<Text?> {
  var targets = List<Text?>(), latest: Text? = none
  for target in output.split(0) {
    if target.parse_digits(10) is none {
      latest = system.decode_file_name(target)
    } else {
      targets.push(latest.take())
    }
  }

  targets
}

expect parse_targets("9\0/1\09\09\0pipe:[2]\09\09\0") == [none, "/1", none, "pipe:[2]", none]
expect parse_targets("/a\09\0/cut sho") == ["/a"]

// A process or an app may have a file anywhere. Such a file is only examined, and never opened.
fn to_path(path: Str) -> Path { system.any_path(path) }
