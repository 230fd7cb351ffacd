// Finds the deleted files that a process has open. They hold space, and only call for a restart if
// an app's code has taken their place.
import ./findings { Findings, Gap, Pid }
import ./host { FileStat, Host }
import ./identity { FileId }
import ./mounts { Mounts }
import ./names
import ./space { DeletedFile }

const max_retries = 8

// A regular file that's open. `link` is the descriptor's path in /proc, and `name` is the link's
// target, if that has been read.
pub data Descriptor { link: Text, stat: FileStat, name: Text? = none }

fn Descriptor.is_unlinked(self) -> Bool { @stat.links == 0 }

// Its only link may be a .nfs name, and it takes the descriptor's name to tell.
fn Descriptor.may_be_kept_by_nfs(self, mounts: Mounts) -> Bool {
  @stat.links == 1 and mounts.is_nfs(@stat.id.device)
}

// A name without the mark belongs to another file, which has been given the same descriptor.
fn Descriptor.unlinked_path(self) -> Text? {
  name = try @name
  if @is_unlinked() and names.is_marked_deleted(name) { names.without_mark(name) } else { none }
}

// Returns none unless it's still open, under the name that NFS keeps a deleted file by.
fn Descriptor.nfs_path(self) -> Text? {
  name = try @name
  if names.is_nfs_name(name) and may_be_still_open(self) { name } else { none }
}

// Returns every regular file that a process has open, and reads all their names, which is slow.
// What can't be examined at the first try is left out.
pub fn list_named(pid: Pid) -> List<Descriptor> {
  var ignored = List<Gap>()
  with_names(list_regular(pid, retries: 0, edit ignored))
}

pub fn add_deleted(pid: Pid, mounts: Mounts, edit found: Findings) {
  claim found.code == old found.code
  claim every earlier in old found.deleted { found.deleted.has(earlier) }
  claim is_all_counted(found.deleted, mounts)
  claim if found.gaps.is_empty() { were_all_examined(pid) and (old found.gaps).is_empty() }

  // A file that's open by several names has each of them noted.
  claim last with_names(_) returned named and every descriptor in named {
    if descriptor.unlinked_path() is some(path) { found.unlinked.has(path) }
  }

  suspects = with_names(find_suspects(pid, mounts, edit found.gaps))
  found.unlinked = suspects.filter_map(suspect => suspect.unlinked_path())

  on_nfs = suspects.filter(suspect => suspect.may_be_kept_by_nfs(mounts))
  descriptors = one_for_each_unlinked(suspects) + on_nfs
  for index, descriptor in descriptors {
    invariant every done in descriptors[..index] { is_counted(done.stat, found.deleted) }

    if describe(descriptor, mounts) is some(file) { found.deleted.push(file) }
  }

  found.has_nameless_nfs_file = on_nfs.any(file => file.name is none and may_be_still_open(file))
}

// The descriptors were listed, and each one was examined or found to be closed.
pub spec fn were_all_examined(pid: Pid) -> Bool {
  stat_descriptor never failed
    and last Host.list("/proc/{pid}/fd") returned :ok(numbers)
    and every number in numbers { stat_descriptor("/proc/{pid}/fd/{number}") returned _ }
}

// Every open file that may be deleted is listed, unless `describe` rules it out.
pub spec fn is_all_counted(deleted: [DeletedFile], mounts: Mounts) -> Bool {
  not any stat_descriptor(_) returned some(stat) {
    is_suspect(stat, mounts) and not is_counted(stat, deleted)
  }
}

spec fn is_suspect(stat: FileStat, mounts: Mounts) -> Bool {
  stat.is_regular() and (stat.links == 0 or (stat.links == 1 and mounts.is_nfs(stat.id.device)))
}

spec fn is_counted(stat: FileStat, deleted: [DeletedFile]) -> Bool {
  any describe(descriptor, _) returned described {
    descriptor.stat.id == stat.id
      and descriptor.stat.links == stat.links
      and if described is some(file) { deleted.has(file) }
  }
}

// Returns each descriptor whose file has no links left, and each one on NFS whose only link
// may be a .nfs name. Names are slow to read, so they play no part in this.
fn find_suspects(pid: Pid, mounts: Mounts, edit gaps: List<Gap>) -> List<Descriptor> {
  claim if gaps.is_empty() { were_all_examined(pid) and (old gaps).is_empty() }
  claim every stat_descriptor(_) returned open_file {
    if open_file is some(stat) and is_suspect(stat, mounts) { has_file(result, stat) }
  }

  claim every descriptor in result { is_suspect(descriptor.stat, mounts) }

  list_regular(pid, retries: max_retries, edit gaps)
    .filter(descriptor => descriptor.is_unlinked() or descriptor.may_be_kept_by_nfs(mounts))
}

fn list_regular(pid: Pid, retries: Int, edit gaps: List<Gap>) -> List<Descriptor> {
  claim if gaps.is_empty() { were_all_examined(pid) and (old gaps).is_empty() }
  claim every stat_descriptor(_) returned open_file {
    if open_file is some(stat) and stat.is_regular() { has_file(result, stat) }
  }

  claim every descriptor in result { descriptor.stat.is_regular() }

  folder = "/proc/{pid}/fd"
  numbers = host.list(folder) catch gap {
    gaps.push(gap)
    return []
  }

  var descriptors = List<Descriptor>()
  for number in numbers {
    link = "{folder}/{number}"
    open_file = stat_descriptor(link, retries) catch gap {
      gaps.push(gap)
      continue
    }

    stat = open_file else continue  // It has been closed since it was listed.
    if stat.is_regular() { descriptors.push(Descriptor { link, stat }) }
  }

  descriptors
}

spec fn has_file(descriptors: [Descriptor], stat: FileStat) -> Bool {
  any descriptor in descriptors {
    descriptor.stat.id == stat.id and descriptor.stat.links == stat.links
  }
}

fn with_names(descriptors: [Descriptor]) -> List<Descriptor> {
  claim every descriptor in descriptors { has_file(result, descriptor.stat) }

  targets = host.descriptor_names(descriptors.map(descriptor => descriptor.link))
  List.filled_by(descriptors.size, at => Descriptor { ..descriptors[at], name: targets[at] })
}

// Keeps one descriptor for each file that has no links, which is one that names it if any does.
fn one_for_each_unlinked(descriptors: [Descriptor]) -> List<Descriptor> {
  claim every descriptor in descriptors {
    if descriptor.stat.links == 0 { has_file(result, descriptor.stat) }
  }

  var chosen = Map<FileId, Descriptor>()
  for descriptor in descriptors {
    invariant every id, kept in chosen { kept.stat.id == id and kept.stat.links == 0 }

    if not descriptor.is_unlinked() { continue }
    if descriptor.unlinked_path() is not none or not chosen.has(descriptor.stat.id) {
      chosen[descriptor.stat.id] = descriptor
    }
  }

  chosen.values()
}

// A name is read later than the rest, when the descriptor may be closed or lead to another file.
fn may_be_still_open(descriptor: Descriptor) -> Bool {
  match Host.stat(descriptor.link) {
    :ok(now) => now.id == descriptor.stat.id
    :failed(reason) => reason is not :missing
  }
}

// If a descriptor is closed while its link is being followed, the runtime says that access is
// denied. A busy server does that all the time, so only a refusal that lasts counts.
fn stat_descriptor(link: Str, retries: Int = max_retries) -> FileStat? {
  // A descriptor is only taken to be closed if the kernel said so.
  claim if succeeds {
    match result {
      some(stat) => last Host.stat(link) returned :ok(answer) and answer == stat
      none => last Host.stat(link) returned :failed(:missing)
    }
  }

  for _ in 0..retries {
    return host.stat_held(link) catch _ { continue }
  }

  host.stat_held(link)
}

// Returns none for shared memory, and for a file that has a name of its own.
fn describe(descriptor: Descriptor, mounts: Mounts) -> DeletedFile? {
  claim if descriptor.stat.links == 0 {
    match result {
      some(file) => file.id == descriptor.stat.id
        and (file.space == space.measure(0, descriptor.stat.blocks)
          or (file.space is :unknown and mounts.may_be_internal(file.id.device)))
      none =>
        descriptor.name is some(name) and mounts.is_shared_memory(descriptor.stat.id.device, name)
    }
  }

  // A file that has a link is listed just if that's a .nfs name, and it's still open.
  claim if descriptor.stat.links == 1 {
    is_kept = descriptor.name is some(name) and names.is_nfs_name(name)
    match result {
      some(file) => is_kept
        and file.id == descriptor.stat.id
        and file.path == descriptor.name
        and file.space == space.measure(0, descriptor.stat.blocks)
      none => not is_kept or last may_be_still_open(descriptor) returned false
    }
  }

  stat = descriptor.stat
  device = stat.id.device
  var file = DeletedFile {
    id: stat.id,
    path: descriptor.link,
    medium: mounts.medium(device),
    space: space.measure(stat.links, stat.blocks),
  }

  if descriptor.nfs_path() is some(path) {
    file.path = path
    file.space = space.measure(stat.links, stat.blocks, is_kept_by_nfs: true)
    file.is_kept_by_nfs = true
    return file
  }

  if not descriptor.is_unlinked() { return none }

  if descriptor.name is some(name) and descriptor.unlinked_path() is some(path) {
    if mounts.is_shared_memory(device, name) { return none }
    file.path = path
  } else if mounts.may_be_internal(device) {
    file.space = :unknown  // It may take no disk space at all.
  }

  file
}
