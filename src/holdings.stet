// What a process holds that bears on how a change to its app is judged. Whatever can't be read here
// is left out, which is no gap, since the change is reported either way.
import ./app_part { Part }
import ./findings { CodeFile, Pid }
import ./host { Host }
import ./identity { FileId }
import ./names
import ./open_files
import ./root { Root }
import ./view

// Returns the process's program and libraries, its working folder if that's one of the app's, and
// each folder above those.
pub fn surroundings(pid: Pid, code: [CodeFile], parts: [Part]) -> Set<FileId> {
  var paths = Set<Text>()
  for file in code {
    id = file.id else continue

    // The path may be ours or a container's. Code that has lost it isn't inside any folder.
    for root in [Root.ours, Root.container(pid)] {
      if identify(root.outer_path(file.path)) == id {
        add_with_folders(root, file.path, edit paths)
      }
    }
  }

  // The runtime won't go up from a link in /proc, but the app's folders have paths of their own.
  working = identify("/proc/{pid}/cwd")
  for part in parts {
    if part.seen is :folder(stat) and stat.id == working {
      add_with_folders(:ours, part.path, edit paths)
    }
  }

  Set.of(paths.filter_map(path => identify(path)))
}

fn add_with_folders(root: Root, path: Str, edit paths: Set<Text>) {
  paths.add(root.outer_path(path))
  for end, byte in path.bytes {
    if byte == '/' { paths.add(root.outer_path(path[..=end])) }
  }
}

// Returns the paths in `unlinked` as the app's parts would spell them. A container's paths aren't
// ours, and a link in /proc isn't resolved, so there it takes identity to match the two. Where that
// can't be read, a path is taken as it stands.
pub fn vacated_paths(pid: Pid, unlinked: [Text], parts: [Part]) -> Set<Text> {
  claim if not Root.find(pid) returned :container(_) {
    every part in parts {
      if unlinked.has(part.path) { result.has(part.path) }
    }
  }

  if unlinked.is_empty() or parts.is_empty() { return Set() }
  root = Root.find(pid) catch _ { Root.ours }
  if root is :ours and not parts.any(part => part.is_through_proc()) { return Set.of(unlinked) }

  var paths = Set<Text>(), places = Map<FileId, List<Text>>()
  for path in unlinked {
    place = root.outer_path(path)
    answer = Host.stat_unfollowed(place)
    if answer is :ok(occupant) { places.get_or_insert(occupant.id, []).push(place) }
    if root is :ours or answer is not :ok(_) | :failed(:missing) { paths.add(path) }
  }

  for part in parts {
    if root is :ours and not part.is_through_proc() { continue }
    candidates = places.get(part.code_id() else continue) else continue
    if candidates.any(place => not are_separate_links(place, part.path)) { paths.add(part.path) }
  }

  paths
}

// Two paths to one file are separate hard links if their names or their folders differ.
fn are_separate_links(first: Str, second: Str) -> Bool {
  (first_folder, first_name) = first.cut_last('/')
  (second_folder, second_name) = second.cut_last('/')
  first_name != second_name
    or (identify("{first_folder}/") is some(one)
      and identify("{second_folder}/") is some(other)
      and one != other)
}

// The files that now have the paths of deleted ones that the process has open, even if those are
// still linked elsewhere. Unlike `vacated_paths`, that takes every open file's name, which is slow.
// A container's paths aren't ours, so there the file alone tells.
pub type Successors { paths: Map<FileId, List<Text>>, is_contained: Bool }

pub fn Successors.empty() -> Successors { Successors { paths: Map(), is_contained: false } }

pub fn Successors.has(self, path: Str, id: FileId) -> Bool {
  @paths.get(id) is some(paths) and (@is_contained or paths.has(path))
}

pub fn Successors.find(pid: Pid) -> Successors {
  root = Root.find(pid) catch _ { return Successors.empty() }
  var paths = Map<FileId, List<Text>>()
  for descriptor in open_files.list_named(pid) {
    name = descriptor.name else continue
    held = descriptor.stat.id
    if not names.is_marked_deleted(name) { continue }
    path = names.without_mark(name)
    :found(id) = view.look_up(root.outer_path(path)) else continue
    if id != held and is_gone(root.outer_path(name), held) {
      paths.get_or_insert(id, []).push(path)
    }
  }

  Successors { paths, is_contained: root is :container(_) }
}

// A real name may end in "(deleted)" too.
fn is_gone(marked_path: Str, held: FileId) -> Bool {
  match view.look_up(marked_path) {
    :missing => true
    :found(id) => id != held
    :unreadable => false
  }
}

fn identify(path: Str) -> FileId? {
  if Host.stat(path) is :ok(found) { found.id } else { none }
}
