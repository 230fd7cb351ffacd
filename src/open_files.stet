// Finds the deleted files that a process has open. They hold space, and never call for a restart.
import ./findings { Findings, Gap, Pid }
import ./host { FileStat }
import ./identity { FileId }
import ./mounts { Mounts }
import ./names
import ./space { DeletedFile }

const max_retries = 8

// `link` is the descriptor's path in /proc.
type Descriptor { link: Text, stat: FileStat }

pub fn examine(pid: Pid, mounts: Mounts, edit found: Findings) {
  claim found.code == old found.code

  descriptors = find_deleted(pid, edit found.gaps)
  targets = host.link_targets(descriptors.map(descriptor => descriptor.link))
  for index, descriptor in descriptors {
    if describe(descriptor, targets[index], mounts) is some(file) { found.deleted.push(file) }
  }
}

// Returns one descriptor for each file that has no links left. Names play no part in that.
fn find_deleted(pid: Pid, edit gaps: List<Gap>) -> List<Descriptor> {
  folder = "/proc/{pid}/fd"
  numbers = host.list(folder) catch gap {
    gaps.push(gap)
    return []
  }

  var deleted = Map<FileId, Descriptor>()
  for number in numbers {
    link = "{folder}/{number}"
    open_file = stat_descriptor(link) catch gap {
      gaps.push(gap)
      continue
    }

    stat = open_file else continue  // It has been closed since it was listed.
    if stat.is_regular and stat.links == 0 { deleted[stat.id] = Descriptor { link, stat } }
  }

  deleted.values()
}

// If a descriptor is closed while its link is being followed, the runtime says that access is
// denied. A busy server does that all the time, so only a refusal that lasts counts.
fn stat_descriptor(link: Str) -> FileStat? {
  for _ in 0..max_retries {
    return host.stat(link) catch _ { continue }
  }

  host.stat(link)
}

// Returns none for shared memory.
fn describe(descriptor: Descriptor, target: Text?, mounts: Mounts) -> DeletedFile? {
  stat = descriptor.stat
  device = stat.id.device
  var file = DeletedFile {
    id: stat.id,
    path: descriptor.link,
    medium: mounts.medium(device),
    space: space.measure(stat.links, stat.blocks),
  }

  // A name without the mark belongs to another file, which has been given the same descriptor.
  if target is some(name) and names.is_marked_deleted(name) {
    if mounts.is_shared_memory(device, name) { return none }
    file.path = names.without_mark(name)
  } else if mounts.may_be_internal(device) {
    file.space = :unknown  // It may take no disk space at all.
  }

  file
}
