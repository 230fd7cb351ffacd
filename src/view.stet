// The file system as one process sees it, which in a container isn't as we do.
import system
import ./findings { Gap, Pid }
import ./freshness { Evidence, Sighting }
import ./host { FileStat, Host }
import ./maps { MappedFile }
import ./mounts { Mounts }
import ./names

const max_name_bytes = 255  // NAME_MAX

// `root` is the way into the process's mount namespace, or none if that's ours. The kernel's names
// start at our own root then, even if the process has changed its root with chroot.
pub type View { root: Text?, started: Moment, pub readonly mounts: Mounts }

pub fn View.read(pid: Pid, started: Moment) -> View {
  // A kernel without mount namespaces gives none for both.
  shares_mounts = host.stat("/proc/{pid}/ns/mnt")?.id == host.stat("/proc/self/ns/mnt")?.id

  // A process's own table leaves out whatever is outside its root, where it may still hold files.
  path = "/proc/{pid}/mountinfo"
  both_tables = host.read(path) + host.read("/proc/self/mountinfo")

  View {
    root: if shares_mounts { none } else { "/proc/{pid}/root" },
    started,
    mounts: mounts.parse(both_tables) else fail Gap.malformed(path),
  }
}

// `held` describes the mapped file itself, if that could be examined.
pub fn View.gather_evidence(self, file: MappedFile, held: FileStat?) -> Evidence {
  path = names.likely_path(file.name)
  is_marked_deleted = names.is_marked_deleted(file.name)
  var elsewhere = names.other_paths(file.name).map(other => @look_at(other))

  // A service with private mounts may also have changed its root after it loaded our libraries.
  if @root is not none and not is_marked_deleted and sight(path) is :found(id) {
    elsewhere.push(:found(id))
  }

  Evidence {
    id: held?.id else file.id,
    links: held?.links,
    is_marked_deleted,
    at_path: @look_at(path),
    elsewhere,
    has_changed: (held else @stat_by_name(file)) is some(stat) and stat.changed > @started,
    at_former_path: names.path_before_backup(file.name).map(former => @look_at(former))
      else :missing,
  }
}

// Without root, a mapped file can only be examined while it has its name.
fn View.stat_by_name(self, file: MappedFile) -> FileStat? {
  for path in [names.likely_path(file.name)] + names.other_paths(file.name) {
    if Host.stat(@locate(path)) is :ok(found) and found.id.inode == file.id.inode { return found }
  }

  none
}

fn View.look_at(self, path: Str) -> Sighting { sight(@locate(path)) }

fn View.locate(self, path: Str) -> Text { "{@root else ""}{path}" }

fn sight(path: Str) -> Sighting {
  // A path is only said to be missing if the kernel said so, or if no file can have its name.
  claim match result {
    :found(id) => last Host.stat(path) returned :ok(found) and found.id == id
    :missing => last Host.stat(path) returned :failed(:missing)
      or (last Host.stat(path) returned :failed(:invalid) and has_overlong_name(path))
    :unreadable => last Host.stat(path) returned :failed(reason) and reason is not :missing
  }

  match Host.stat(path) {
    :ok(found) => :found(found.id)
    :failed(:missing) => :missing
    :failed(:invalid) if has_overlong_name(path) => :missing
    :failed(_) => :unreadable
  }
}

// The kernel's " (deleted)" can make a name longer than any real file's.
fn has_overlong_name(path: Str) -> Bool {
  system.raw_name_bytes(path).split('/').any(name => name.size > max_name_bytes)
}
