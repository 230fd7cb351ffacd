// Follows a path one name at a time, as the kernel does, to see the links and folders on the way.
import system { FsError }
import ./app_part { Part, has_part }
import ./host { FileStat, Host }
import ./identity { FileId }

const max_links = 40  // The kernel follows no more in one path.

// Where a path couldn't be followed any further.
pub data DeadEnd { path: Text, reason: FsError }

// A path that's partly followed. `pending` has the names that are left, with the next one last.
type Walk { here: Text = "/", pending: List<Text>, link_count: Int = 0 }

// What's at one name on the way. Only a link that's to be followed has a `target`.
type Step { path: Text, stat: FileStat, target: Text? }

// Returns the path from /, with its links resolved.
pub fn resolve(given: Str) -> Text {
  var walk = Walk(given)
  while walk.next_step() is some(step) { walk.advance(step) }
  walk.here
}

// Resolves a path that has just been seen to lead to `destination`, and adds each link and folder
// on the way to `parts`.
pub fn add_parts(given: Str, destination: FileId, edit parts: List<Part>) -> Text {
  claim has_all_links(parts)

  var walk = Walk(given)
  while walk.next_step() is some(step) {
    if step.target is not none {
      parts.push(Part { path: step.path, seen: :link(step.stat.changed, destination) })
    } else if step.stat.kind is :folder {
      parts.push(Part { path: step.path, seen: :folder(step.stat) })
    }

    walk.advance(step)
  }

  // A deployment that's under way may have sent us to another place than the kernel found.
  if Host.stat(walk.here) is :ok(end) and end.id == destination { return walk.here }
  fail DeadEnd { path: walk.here, reason: :changed }
}

// Each link that was followed is among the parts, with the time that was read for it.
pub spec fn has_all_links(parts: [Part]) -> Bool {
  not any link_target(path) returned some(_) {
    not any part in parts {
      part.path == path
        and part.seen is :link(changed, _)
        and any stat_step(asked) returned stat { asked == path and stat.changed == changed }
    }
  }
}

// Each path that couldn't be followed has left a part that says why.
pub spec fn has_all_dead_ends(parts: [Part]) -> Bool {
  not any add_parts(_, _, _) failed stop {
    not has_part(parts, stop.path, :unexamined(stop.reason))
  }
}

// The first name is empty, so that the first step is / itself.
fn Walk.new(given: Str) -> Walk { Walk { pending: names_in_reverse(absolute(given)) + [""] } }

// Takes the next name, and looks at what's there. Returns none at the end of the path.
fn Walk.next_step(edit self) -> Step? {
  while @pending.pop() is some(name) {
    if name == ".." {
      @here = parent(@here)
      continue
    }

    path = join(@here, name)
    stat = stat_step(path)
    target = if stat.kind is :link { link_target(path) } else { none }
    return Step { path, stat, target }
  }

  none
}

fn Walk.advance(edit self, step: Step) {
  target = step.target else {
    @here = step.path
    return
  }

  @link_count += 1
  if @link_count > max_links { fail DeadEnd { path: step.path, reason: :invalid } }
  if target.starts_with("/") { @here = "/" }
  @pending.append(names_in_reverse(target))
}

fn absolute(given: Str) -> Text {
  if given.starts_with("/") { return given }
  match Host.working_folder() {
    :ok(folder) => join(folder, given)
    :failed(reason) => fail DeadEnd { path: given, reason }
  }
}

fn stat_step(path: Str) -> FileStat {
  match Host.stat_unfollowed(path) {
    :ok(stat) => stat
    :failed(reason) => fail DeadEnd { path, reason }
  }
}

// Returns none for one of /proc's own links, such as /proc/PID/root. It may lead where no other
// path does, and its times mean nothing, so it's passed through like a folder.
fn link_target(path: Str) -> Text? {
  match Host.link_target(path) {
    :ok(target) => target
    :failed(:denied) if path.starts_with("/proc/") => none
    :failed(reason) => fail DeadEnd { path, reason }
  }
}

fn names_in_reverse(path: Str) -> List<Text> {
  path.split('/').filter(name => name is not "" | ".").map(name => "{name}").reversed()
}

pub fn join(folder: Str, name: Str) -> Text { "{folder.trim_suffix("/")}/{name}" }

fn parent(path: Str) -> Text {
  (above, _) = path.cut_last('/')
  if above.is_empty() { "/" } else { above }
}
