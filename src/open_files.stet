// Finds the deleted files that a process has open. They hold space, and never call for a restart.
import ./findings { Findings, Gap, Pid }
import ./host { FileStat, Host }
import ./identity { FileId }
import ./mounts { Mounts }
import ./names
import ./space { DeletedFile }

const max_retries = 8

// `link` is the descriptor's path in /proc.
type Descriptor { link: Text, stat: FileStat }

pub fn examine(pid: Pid, mounts: Mounts, edit found: Findings) {
  claim found.code == old found.code
  claim every earlier in old found.deleted { found.deleted.has(earlier) }
  claim is_all_counted(found.deleted)
  claim if found.gaps.is_empty() { were_all_examined(pid) and (old found.gaps).is_empty() }

  descriptors = find_deleted(pid, edit found.gaps)
  targets = host.link_targets(descriptors.map(descriptor => descriptor.link))
  for index, descriptor in descriptors {
    invariant every done in descriptors[..index] { is_counted(done.stat, found.deleted) }

    if describe(descriptor, targets[index], mounts) is some(file) { found.deleted.push(file) }
  }
}

// The descriptors were listed, and each one was examined or found to be closed.
pub spec fn were_all_examined(pid: Pid) -> Bool {
  stat_descriptor never failed
    and last Host.list("/proc/{pid}/fd") returned :ok(numbers)
    and every number in numbers { stat_descriptor("/proc/{pid}/fd/{number}") returned _ }
}

// Every open file that was seen to have no links is listed, unless it's shared memory.
pub spec fn is_all_counted(deleted: [DeletedFile]) -> Bool {
  not any stat_descriptor(_) returned some(stat) {
    is_deleted(stat) and not is_counted(stat, deleted)
  }
}

spec fn is_deleted(stat: FileStat) -> Bool { stat.is_regular and stat.links == 0 }

spec fn is_counted(stat: FileStat, deleted: [DeletedFile]) -> Bool {
  any describe(descriptor, _, _) returned described {
    descriptor.stat.id == stat.id and if described is some(file) { deleted.has(file) }
  }
}

// Returns one descriptor for each file that has no links left. Names play no part in that.
fn find_deleted(pid: Pid, edit gaps: List<Gap>) -> List<Descriptor> {
  claim if gaps.is_empty() { were_all_examined(pid) and (old gaps).is_empty() }
  claim every stat_descriptor(_) returned open_file {
    if open_file is some(stat) and is_deleted(stat) {
      any descriptor in result { descriptor.stat.id == stat.id }
    }
  }

  claim every descriptor in result { is_deleted(descriptor.stat) }

  folder = "/proc/{pid}/fd"
  numbers = host.list(folder) catch gap {
    gaps.push(gap)
    return []
  }

  var deleted = Map<FileId, Descriptor>()
  for number in numbers {
    invariant every id, kept in deleted { kept.stat.id == id }

    link = "{folder}/{number}"
    open_file = stat_descriptor(link) catch gap {
      gaps.push(gap)
      continue
    }

    stat = open_file else continue  // It has been closed since it was listed.
    if stat.is_regular and stat.links == 0 { deleted[stat.id] = Descriptor { link, stat } }
  }

  deleted.values()
}

// If a descriptor is closed while its link is being followed, the runtime says that access is
// denied. A busy server does that all the time, so only a refusal that lasts counts.
fn stat_descriptor(link: Str) -> FileStat? {
  // A descriptor is only taken to be closed if the kernel said so.
  claim if succeeds {
    match result {
      some(stat) => last Host.stat(link) returned :ok(answer) and answer == stat
      none => last Host.stat(link) returned :failed(:missing)
    }
  }

  for _ in 0..max_retries {
    return host.stat(link) catch _ { continue }
  }

  host.stat(link)
}

// Returns none for shared memory.
fn describe(descriptor: Descriptor, target: Text?, mounts: Mounts) -> DeletedFile? {
  claim match result {
    some(file) => file.id == descriptor.stat.id
      and (file.space == space.measure(descriptor.stat.links, descriptor.stat.blocks)
        or (file.space is :unknown and mounts.may_be_internal(file.id.device)))
    none => target is some(name) and mounts.is_shared_memory(descriptor.stat.id.device, name)
  }

  stat = descriptor.stat
  device = stat.id.device
  var file = DeletedFile {
    id: stat.id,
    path: descriptor.link,
    medium: mounts.medium(device),
    space: space.measure(stat.links, stat.blocks),
  }

  // A name without the mark belongs to another file, which has been given the same descriptor.
  if target is some(name) and names.is_marked_deleted(name) {
    if mounts.is_shared_memory(device, name) { return none }
    file.path = names.without_mark(name)
  } else if mounts.may_be_internal(device) {
    file.space = :unknown  // It may take no disk space at all.
  }

  file
}
