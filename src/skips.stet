// Marks the parts of an app that the application writes for itself.
import ./app { Part }

// Where a `--skip` leads. The links in `path` are resolved.
pub data Skip { path: Text }

// A path that leads nowhere skips nothing, since a cache may not exist yet.
pub fn find(paths: [Text]) -> List<Skip> {
  paths.filter_map(given => Skip { path: try app.resolve(given) })
}

// `parts` are those of the one app that's at `top`.
pub fn mark(edit parts: List<Part>, top: Str, skips: [Skip]) {
  is_app_skipped = covers(skips, top)
  for edit part in parts {
    // Wherever a link is, it chooses which code the app has.
    part.is_skipped = covers(skips, part.path) and (is_app_skipped or part.seen is not :link(_, _))
  }
}

fn covers(skips: [Skip], path: Str) -> Bool { skips.any(skip => is_within(path, skip.path)) }

fn is_within(path: Str, top: Str) -> Bool {
  path.starts_with(top) and (path.size == top.size or top == "/" or path[top.size] == '/')
}
