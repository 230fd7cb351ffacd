// Decides whether a file that a process holds is still the one on disk.
import ./host { FileStat }
import ./identity { FileId }

// What a path leads to now.
pub type Sighting = found(FileId) | missing | unreadable

// What's now at a path that a file may have been moved from, as from X to X.old. `is_certain` is
// false if the file may just as well have been loaded from where it is.
pub data FormerPath { sighting: Sighting, is_certain: Bool }

// What's known about one held file.
//
// - `path` is where it was found, or else what its name most likely means.
// - `links` is none if the file itself couldn't be examined, which takes root for a library. Its
//   `id` is then the memory map's.
// - `at_path` is what's at its likely path, and `elsewhere` at any that its name may mean.
// - `is_known_deleted` is true if it has lost its name and all its links, or if NFS keeps it. A
//   path may still lead to it then, through a bind mount or by its .nfs name.
// - `stat` describes the file, as it was seen through its mapping or else where it was found.
// - `has_changed` is true if its inode has changed since the process started.
pub data Evidence {
  id: FileId,
  path: Text,
  links: Int?,
  is_marked_deleted: Bool,
  at_path: Sighting,
  elsewhere: List<Sighting> = [],
  is_known_deleted: Bool = false,
  stat: FileStat? = none,
  has_changed: Bool = false,
  former_paths: List<FormerPath> = [],
}

pub table Freshness | is_outdated: Bool {
  current           | false
  replaced          | true
  deleted           | true
  moved_aside       | true
  unverified        | false
}

pub fn Evidence.freshness(self) -> Freshness {
  // Whatever its name says, a file that's on disk is called deleted only if it's known to be.
  claim if is_intact(self) { result is not :replaced and result is not :deleted }
  claim if was_found(self) and @is_known_deleted { result is :deleted }

  // A file is current only if each of its former paths could be looked up, and leads to no other.
  claim (result is :current)
    == (is_intact(self) and every former in @former_paths { is_not_taken(self, former.sighting) })

  // A backup's name alone isn't held against a file. Another has to have taken its place.
  claim (result is :moved_aside)
    == (is_intact(self) and any former in @former_paths {
      former.is_certain and former.sighting is :found(_) and not shows(self, former.sighting)
    })

  // A file with no links left is out of date, even if its folder can't be searched.
  claim if not was_found(self) and @links == 0 { result is :replaced | :deleted }

  // So is one that lost its name to another file, even if it's still linked elsewhere.
  claim if not was_found(self) and @is_marked_deleted and @at_path is :found(_) {
    result is :replaced or @elsewhere.has(:unreadable)
  }

  // A name that ends in "(deleted)" isn't believed while a file of that name may exist.
  claim if not was_found(self) and @links != 0 and @elsewhere.has(:unreadable) {
    result is not :replaced and result is not :deleted
  }

  if @is_on_disk() {
    if @is_known_deleted { return :deleted }

    rivals = @former_paths.filter(
      former => former.sighting is not :missing and not @is_same_file(former.sighting)
    )
    if rivals.any(rival => rival.is_certain and rival.sighting is :found(_)) { return :moved_aside }
    return if rivals.is_empty() { :current } else { :unverified }
  }

  is_taken = @at_path is :found(_)
  if @links == 0 {
    return if is_taken { :replaced } else { :deleted }
  }

  if @at_path is :unreadable or @elsewhere.has(:unreadable) { return :unverified }
  if @is_marked_deleted {
    return if is_taken { :replaced } else { :deleted }
  }

  // The kernel says that the name is intact, yet it leads somewhere else. Another file has been
  // mounted over it, unless the map's numbers are misleading or we can't see the process's disk.
  if is_taken and @links is not none { :replaced } else { :unverified }
}

pub fn Evidence.is_on_disk(self) -> Bool {
  @is_same_file(@at_path) or @elsewhere.any(other => @is_same_file(other))
}

// On btrfs and overlayfs, a memory map and `stat` give different devices for one file. Those have
// no hardware behind them, so their major number is 0, and only the inodes can be compared.
pub fn Evidence.is_same_file(self, sighting: Sighting) -> Bool {
  :found(other) = sighting else return false
  other == @id or (@links is none and other.device.major == 0 and other.inode == @id.inode)
}

spec fn was_found(evidence: Evidence) -> Bool {
  shows(evidence, evidence.at_path) or any other in evidence.elsewhere { shows(evidence, other) }
}

spec fn is_intact(evidence: Evidence) -> Bool {
  was_found(evidence) and not evidence.is_known_deleted
}

spec fn is_not_taken(evidence: Evidence, sighting: Sighting) -> Bool {
  sighting is :missing or shows(evidence, sighting)
}

spec fn shows(evidence: Evidence, sighting: Sighting) -> Bool {
  :found(id) = sighting else return false
  can_compare_devices = evidence.links is not none or id.device.major != 0
  id.inode == evidence.id.inode and (id.device == evidence.id.device or not can_compare_devices)
}
