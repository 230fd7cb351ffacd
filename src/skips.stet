// Marks the parts of an app that the application writes for itself.
import ./app_part { Part }
import ./host { Host }
import ./identity { FileId }
import ./route

// A `--skip` as it was `given`, and where it leads. The links in `path` are resolved.
pub data Skip { given: Text, path: Text, id: FileId }

// A path that leads nowhere skips nothing, since a cache may not exist yet.
pub fn find(paths: [Text]) -> List<Skip> { paths.filter_map(given => look_up(given)) }

// Unlike an app's, a skip's file may be replaced while its path is being followed.
fn look_up(given: Str) -> Skip? {
  if given.is_empty() { return none }
  :ok(found) = Host.stat(given) else return none
  path = route.resolve(given) catch _ { return none }
  Skip { given, path, id: found.id }
}

// Marks what's skipped among the parts of the app that's at `top`. If that would be the whole app,
// it fails with the first skip that covers it.
pub fn apply(top: Str, edit parts: List<Part>, skips: [Skip]) {
  if covering(top, parts, skips) is some(skip) { fail skip }
  mark(edit parts, skips)
}

fn covering(top: Str, parts: [Part], skips: [Skip]) -> Skip? {
  claim (result is not none) == is_skipped_path(top, parts, skips)

  skips.first_where(skip => {
    is_within(top, skip.path)
      or parts.any(part => skip.has_alias(part) and is_within(top, part.path))
  })
}

fn mark(edit parts: List<Part>, skips: [Skip]) {
  // Only the marks change.
  claim is_same_but_for_marks(parts, old parts)

  // Nothing outside every skipped path is marked, and all that's inside one is, apart from links.
  claim every part in parts {
    if part.is_skipped { is_skipped_path(part.path, old parts, skips) }
  }

  claim every part in parts {
    if part.seen is not :link(_, _) and any skip in skips { lies_in(part.path, skip.path) } {
      part.is_skipped
    }
  }

  // No link on the way to an app is hidden.
  claim every part in parts {
    if part.seen is :link(_, _) { not part.is_skipped }
  }

  roots = skips.map(skip => skip.path) + aliases(parts, skips)
  for edit part in parts {
    // Wherever a link is, it chooses which code the app has.
    part.is_skipped = covers(roots, part.path) and part.seen is not :link(_, _)
  }
}

pub spec fn is_same_but_for_marks(parts: [Part], others: [Part]) -> Bool {
  parts.size == others.size and every at in 0..parts.size {
    parts[at].path == others[at].path and parts[at].seen == others[at].seen
  }
}

spec fn is_skipped_path(path: Str, parts: [Part], skips: [Skip]) -> Bool {
  any skip in skips {
    lies_in(path, skip.path)
      or any part in parts { skip.has_alias(part) and lies_in(path, part.path) }
  }
}

spec fn lies_in(path: Str, root: Str) -> Bool {
  path.starts_with(root)
    and (root == "/" or path.size == root.size or path.bytes.get(root.size) == '/')
}

fn aliases(parts: [Part], skips: [Skip]) -> List<Text> {
  parts.filter(part => skips.any(skip => skip.has_alias(part))).map(part => part.path)
}

// A link in /proc isn't resolved, so only identity tells that a path through one leads to the same
// place as another. It can't tell a file's hard links apart.
fn Skip.has_alias(self, part: Part) -> Bool {
  is_same = match part.seen {
    :folder(stat) => stat.id == @id
    :file(stat) => stat.id == @id and stat.links == 1
    :link(_, _) | :code_link(_, _) | :unexamined(_) => false
  }

  is_same and (@path.starts_with("/proc/") or part.is_through_proc())
}

fn covers(roots: [Text], path: Str) -> Bool { roots.any(root => is_within(path, root)) }

fn is_within(path: Str, root: Str) -> Bool {
  path.starts_with(root) and (path.size == root.size or root == "/" or path[root.size] == '/')
}
