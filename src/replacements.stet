// Tells which parts of an app have replaced a file that a process has open, by taking its path.
// There are two rules, which differ in dates and in cost.
//
// 1. If the old file is unlinked, with no links left, whatever code has its path has replaced it.
//    Dates play no part, since a release may have been staged long before the start. This is cheap,
//    because those files' names have already been read for the table of deleted files.
// 2. Otherwise it may be linked elsewhere, and only an app file that has changed since the start
//    has replaced it. This takes every open file's name, which is slow, so those are only read if
//    such a file exists and isn't skipped.
//
// What can't be read for the second rule is left out. That's no gap, since the file's change is
// reported either way.
import ./app_part { Part }
import ./findings { Pid }
import ./host { Host }
import ./identity { FileId }
import ./names
import ./open_files
import ./root { Root }
import ./view

// `of_unlinked` has the first rule's paths, as the parts spell them. `of_linked` is for the second.
pub type Replacements { pub readonly of_unlinked: Set<Text>, of_linked: Occupants }

// The files that are now at a process's old paths, each with the paths by which we reach it there.
// A container's paths aren't ours, and a link in /proc isn't resolved, so it takes identity to
// match them with the app.
type Occupants { root: Root, paths: Map<FileId, List<Text>> = Map() }

// `unlinked` has the paths of the process's open files that have no links left, as it sees them.
pub fn Replacements.find(
  pid: Pid,
  started: Moment,
  unlinked: [Text],
  parts: [Part],
) -> Replacements {
  claim if not Root.find(pid) returned :container(_) {
    every part in parts {
      if unlinked.has(part.path) { result.of_unlinked.has(part.path) }
    }
  }

  has_new_file =
    parts.any(part => not part.is_skipped and part.seen is :file(stat) and stat.changed > started)
  Replacements {
    of_unlinked: match_unlinked(pid, unlinked, parts),
    of_linked: if has_new_file { find_occupants(pid) } else { Occupants { root: :ours } },
  }
}

pub fn Replacements.has(self, part: Part, started: Moment) -> Bool {
  // This is asked of every part for every process, and usually nothing has been replaced.
  if @of_unlinked.is_empty() and @of_linked.paths.is_empty() { return false }

  match part.seen {
    :file(stat) => @of_unlinked.has(part.path)
      or (stat.changed > started and @replaces_linked(part.path, stat.id))
    :code_link(_, _) => @of_unlinked.has(part.path)
    :folder(_) | :link(_, _) | :unexamined(_) => false
  }
}

// The first rule. It tells a new file's hard links apart, since dates can't rule any of them out.
// If a container's path can't be looked up, it's compared as it stands.
fn match_unlinked(pid: Pid, unlinked: [Text], parts: [Part]) -> Set<Text> {
  claim if not Root.find(pid) returned :container(_) {
    every part in parts {
      if unlinked.has(part.path) { result.has(part.path) }
    }
  }

  if unlinked.is_empty() or parts.is_empty() { return Set() }
  root = Root.find(pid) catch _ { Root.ours }
  if root is :ours and not parts.any(part => part.is_through_proc()) { return Set.of(unlinked) }

  var paths = Set<Text>(), occupants = Occupants { root }
  for path in unlinked {
    answer = Host.stat_unfollowed(root.outer_path(path))
    if answer is :ok(occupant) { occupants.add(path, occupant.id) }
    if root is :ours or answer is not :ok(_) | :failed(:missing) { paths.add(path) }
  }

  for part in parts {
    if root is :ours and not part.is_through_proc() { continue }
    id = part.code_id() else continue
    if occupants.has(id, path => not are_separate_links(path, part.path)) { paths.add(part.path) }
  }

  paths
}

// The second rule. In a container, it takes each of a new file's hard links for the replacement.
fn Replacements.replaces_linked(self, part_path: Str, id: FileId) -> Bool {
  @of_linked.has(id, path => @of_linked.root is :container(_) or path == part_path)
}

// Finds what has taken the path of each open file that has lost it, whatever links that has left.
fn find_occupants(pid: Pid) -> Occupants {
  root = Root.find(pid) catch _ { return Occupants { root: :ours } }
  var occupants = Occupants { root }
  for descriptor in open_files.list_named(pid) {
    name = descriptor.name else continue
    if not names.is_marked_deleted(name) { continue }
    path = names.without_mark(name)
    :found(id) = view.look_up(root.outer_path(path)) else continue
    held = descriptor.stat.id
    if id != held and is_gone(root.outer_path(name), held) { occupants.add(path, id) }
  }

  occupants
}

// `path` is as the process sees it.
fn Occupants.add(edit self, path: Str, id: FileId) {
  @paths.get_or_insert(id, []).push(@root.outer_path(path))
}

// Whether the file was found at a path that `is_same_place` accepts.
fn Occupants.has(self, id: FileId, is_same_place: fn(Str) -> Bool) -> Bool {
  @paths.get(id) is some(paths) and paths.any(path => is_same_place(path))
}

// Two paths to one file are separate hard links if their names or their folders differ.
fn are_separate_links(first: Str, second: Str) -> Bool {
  (first_folder, first_name) = first.cut_last('/')
  (second_folder, second_name) = second.cut_last('/')
  first_name != second_name
    or (host.identify("{first_folder}/") is some(one)
      and host.identify("{second_folder}/") is some(other)
      and one != other)
}

// A real name may end in "(deleted)" too.
fn is_gone(marked_path: Str, held: FileId) -> Bool {
  match view.look_up(marked_path) {
    :missing => true
    :found(id) => id != held
    :unreadable => false
  }
}
