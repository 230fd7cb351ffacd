// The file system as one process sees it, which in a container isn't as we do.
import system
import ./findings { Gap, Pid }
import ./freshness { Evidence, FormerPath, Sighting }
import ./host { FileStat, Host }
import ./maps { MappedFile }
import ./mounts { Mounts }
import ./names { Move }
import ./origin { Origin }
import ./root { Root }

const max_name_bytes = 255  // NAME_MAX

pub type View { root: Root, pub readonly loaded: Origin, pub readonly mounts: Mounts }

// What's at a path.
type Lookup { path: Text, sighting: Sighting, stat: FileStat? = none }

pub fn View.read(pid: Pid, loaded: Origin) -> View {
  claim if succeeds { host.stat never failed }

  root = Root.find(pid)

  // A process's own table leaves out whatever is outside its root, where it may still hold files.
  path = "/proc/{pid}/mountinfo"
  both_tables = host.read(path) + host.read("/proc/self/mountinfo")

  View { root, loaded, mounts: mounts.parse(both_tables) else fail Gap.malformed(path) }
}

// `held` describes the mapped file itself, if that could be examined.
pub fn View.gather_evidence(self, file: MappedFile, held: FileStat?) -> Evidence {
  claim is_about(result, file, held)
  claim if result.is_on_disk() { was_seen(result.id.inode) }
  claim if result.is_on_disk() and not result.has_changed { was_unchanged(file, held, @loaded) }

  // A file that has lost its name and has no links is out of date, whatever path leads to it.
  claim if result.is_marked_deleted and result.links == 0 { result.freshness().is_outdated }

  inside = @search_below(@root, file, held)
  if @root is :ours or inside.is_on_disk() { return inside }

  // A service with private mounts may also have changed its root after it loaded our libraries.
  // But if a file has lost its name in a container, a link of ours by that name doesn't count.
  outside = @search_below(:ours, file, held)
  is_only_linked = outside.is_marked_deleted and outside.is_same_file(outside.at_path)
  if outside.is_on_disk() and not is_only_linked { outside } else { inside }
}

fn View.search_below(self, root: Root, file: MappedFile, held: FileStat?) -> Evidence {
  claim is_about(result, file, held)
  claim if result.is_on_disk() { was_seen(result.id.inode) }
  claim if result.is_on_disk() and not result.has_changed { was_unchanged(file, held, @loaded) }

  // A lookup that failed is kept in the evidence.
  claim every sight(_) returned lookup {
    if lookup.sighting is :unreadable {
      result.elsewhere.has(:unreadable)
        or any former in result.former_paths { former.sighting is :unreadable }
    }
  }

  is_marked_deleted = names.is_marked_deleted(file.name)
  var lookups = sight_spellings(root, names.without_mark(file.name))
  occupant = lookups.first_where(lookup => lookup.sighting is not :missing)
  if is_marked_deleted { lookups.append(sight_spellings(root, file.name)) }

  var elsewhere = lookups.map(lookup => lookup.sighting)
  if names.has_too_many_spellings(file.name) { elsewhere.push(:unreadable) }
  evidence = Evidence {
    id: held?.id else file.id,
    path: if occupant is some(other) {
      root.inner_path(other.path)
    } else {
      names.likely_path(file.name)
    },
    links: held?.links,
    is_marked_deleted,
    at_path: occupant?.sighting else :missing,
    elsewhere,
  }

  // Without root, a mapped file can only be examined where it's found.
  home = lookups.first_where(lookup => evidence.is_same_file(lookup.sighting))
  stat = held else home?.stat
  moves = if home is some(found) { names.possible_moves(found.path) } else { [] }
  Evidence {
    ..evidence,
    path: if home is some(found) { root.inner_path(found.path) } else { evidence.path },
    // A bind mount or a .nfs name still leads to a file that has been deleted.
    is_known_deleted: (is_marked_deleted and stat?.links == 0) or file.is_kept_by_nfs,
    stat,
    has_changed: stat?.changed is some(changed) and changed > @loaded.latest,
    former_paths: moves.filter_map(move => @sight_former_path(move)),
  }
}

// Returns none if the move can't have happened since the code was loaded.
fn View.sight_former_path(self, move: Move) -> FormerPath? {
  // It would have changed both what was moved and what took its place.
  moved = stat_unfollowed(move.to)
  times = [moved?.changed, stat_unfollowed(move.from)?.changed]
  since = if move.is_backup { @loaded.earliest } else { @loaded.latest }
  if times.any(time => time is some(changed) and changed <= since) { return none }

  // Adding a file to a folder changes that too, and hides whether it had been renamed.
  is_folder_written = not move.below.is_empty() and moved?.changed == moved?.modified
  are_both_recent = times.all(time => time is some(changed) and changed > @loaded.latest)
  FormerPath {
    sighting: sight("{move.from}{move.below}").sighting,
    is_certain: move.is_backup and are_both_recent and not is_folder_written,
  }
}

fn stat_unfollowed(path: Str) -> FileStat? {
  if Host.stat_unfollowed(path) is :ok(found) { found } else { none }
}

spec fn is_about(evidence: Evidence, file: MappedFile, held: FileStat?) -> Bool {
  evidence.id == (held?.id else file.id)
    and evidence.links == held?.links
    and evidence.is_marked_deleted == file.name.ends_with(" (deleted)")
    and (evidence.is_known_deleted or not evidence.is_marked_deleted or evidence.links != 0)
    and (evidence.is_known_deleted or not file.is_kept_by_nfs)
    and (held is none or evidence.stat == held)
}

// Some path was looked up, and led to this inode.
pub spec fn was_seen(inode: Int) -> Bool {
  any sight(_) returned lookup { lookup.sighting is :found(id) and id.inode == inode }
}

// The file was examined, through its mapping or else at a path, and is no newer than the process.
pub spec fn was_unchanged(file: MappedFile, held: FileStat?, loaded: Origin) -> Bool {
  match held {
    some(stat) => stat.changed <= loaded.latest
    none => any sight(_) returned lookup {
      lookup.stat is some(stat) and stat.id.inode == file.id.inode and stat.changed <= loaded.latest
    }
  }
}

fn sight_spellings(root: Root, name: Str) -> List<Lookup> {
  claim every lookup in result {
    if lookup.sighting is :found(id) { lookup.stat is some(stat) and stat.id == id }
  }

  claim every lookup in result {
    any sight(_) returned seen {
      seen.sighting == lookup.sighting and seen.stat == lookup.stat
    }
  }

  claim every sight(_) returned seen {
    any lookup in result { lookup.sighting == seen.sighting }
  }

  names.spellings(name).map(path => sight(root.outer_path(path)))
}

pub fn look_up(path: Str) -> Sighting { sight(path).sighting }

fn sight(path: Str) -> Lookup {
  // A path is only said to be missing if the kernel said so, or if no file can have its name.
  claim match result.sighting {
    :found(id) => last Host.stat(path) returned :ok(found) and found.id == id
    :missing => last Host.stat(path) returned :failed(:missing)
      or (last Host.stat(path) returned :failed(:invalid) and has_overlong_name(path))
    :unreadable => last Host.stat(path) returned :failed(reason) and reason is not :missing
  }

  match Host.stat(path) {
    :ok(found) => Lookup { path, sighting: :found(found.id), stat: found }
    :failed(:missing) => Lookup { path, sighting: :missing }
    :failed(:invalid) if has_overlong_name(path) => Lookup { path, sighting: :missing }
    :failed(_) => Lookup { path, sighting: :unreadable }
  }
}

// The kernel's " (deleted)" can make a name longer than any real file's.
fn has_overlong_name(path: Str) -> Bool {
  system.raw_name_bytes(path).split('/').any(name => name.size > max_name_bytes)
}
