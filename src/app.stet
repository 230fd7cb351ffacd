// Takes stock of the application that the operator names. That's done once, for all the processes.
import system { FsError }
import ./app_part { Part, Seen, has_part }
import ./host { Host }
import ./identity { FileId }
import ./route { has_all_dead_ends, has_all_links, join }
import ./skips { Skip }

const code_suffixes: List<Text> = [
  ".so", ".py", ".js", ".mjs", ".cjs", ".rb", ".pl", ".pm", ".php", ".sh", ".jar", ".war", ".class",
]

// A path that leads to no regular file or folder.
pub data NoApp { path: Text, reason: FsError }

// An app of which nothing would be judged. Both paths are as they were given.
pub data AllSkipped { path: Text, skip: Text }

// Returns the parts in the order of their paths. One that was reached twice comes twice.
pub fn read(paths: [Text], skipped: [Skip] = []) -> List<Part> {
  claim if succeeds {
    every path in paths { read_one(path, skipped) returned _ }
  }

  // Nothing that was found in a folder is dropped, and nor is a failure to list one.
  claim if succeeds { has_all_found(result) }

  // Nor is a link that was followed on the way, or a failure to get there.
  claim if succeeds { has_all_links(result) and has_all_dead_ends(result) }

  var parts = List<Part>()
  for path in paths {
    invariant has_all_found(parts) and has_all_links(parts) and has_all_dead_ends(parts)

    parts.append(read_one(path, skipped))
  }

  parts.sort_by(part => part.path[..])
  parts
}

spec fn has_all_found(parts: [Part]) -> Bool {
  (not any classify(path) returned some(seen) { not has_part(parts, path, seen) })
    and (not any list(folder) failed reason {
      reason is not :missing | :not_folder and not has_part(parts, folder, :unexamined(reason))
    })
}

fn read_one(given: Str, skipped: [Skip]) -> List<Part> {
  claim if succeeds {
    has_all_found(result) and has_all_links(result) and has_all_dead_ends(result)
  }

  claim if fails NoApp(_) {
    classify never called and list never called and route.add_parts never called
  }

  // What the path leads to is among the parts, or else the reason why it couldn't be reached.
  claim if succeeds {
    any part in result {
      match part.seen {
        :file(stat) => any Host.stat(asked) returned :ok(top) { asked == given and stat == top }
        :folder(_) => last route.add_parts(_, _, _) returned path
          and part.path == path
          and read_tree(path) called
        :link(_, _) | :code_link(_, _) => false
        :unexamined(_) => true
      }
    }
  }

  // An app is refused if what it leads to would be skipped, and only for a skip that covers that.
  claim if succeeds {
    not any route.add_parts(_, _, _) returned end {
      any part in result { part.path == end and part.is_skipped }
    }
  }

  claim if fails AllSkipped(_) {
    last route.add_parts(_, _, _) returned end
      and last skips.covering(end, _, skipped) returned some(_)
  }

  top = match Host.stat(given) {
    :ok(found) if found.kind is :file | :folder => found
    :ok(_) => fail NoApp { path: given, reason: :not_file }
    :failed(reason) => fail NoApp { path: given, reason }
  }

  var parts = List<Part>()
  path = route.add_parts(given, top.id, edit parts) catch stop {
    parts.push(Part { path: stop.path, seen: :unexamined(stop.reason) })
    return parts
  }

  if top.is_regular() {
    parts.append(code_links(parts))
    parts.push(Part { path, seen: :file(top) })
  } else {
    parts.push(Part { path, seen: :folder(top) })
    parts.append(read_tree(path))
  }

  if skips.covering(path, parts, skipped) is some(skip) {
    fail AllSkipped { path: given, skip: skip.given }
  }

  skips.mark(edit parts, skipped)
  parts
}

// A link that leads to an app of one file may have taken an open file's place too.
fn code_links(way: [Part]) -> List<Part> {
  claim has_all_found(result)

  var parts = List<Part>()
  for step in way {
    if step.seen is :link(_, _) and classify(step.path) is some(seen) {
      parts.push(Part { path: step.path, seen })
    }
  }

  parts
}

// Links to folders aren't entered, and whatever vanishes below `top` is passed over.
fn read_tree(top: Str) -> List<Part> {
  claim has_all_found(result)

  // No folder is left unlisted, and no name in one unexamined.
  claim list(top) called
  claim is_listed_or_pending([])
  claim not any list(folder) returned names { not were_examined(folder, names) }

  var parts = List<Part>(), pending: List<Text> = [top]
  while pending.pop() is some(folder) {
    invariant has_all_found(parts) and is_listed_or_pending(pending)

    names = list(folder) catch reason {
      has_vanished = reason is :missing | :not_folder and folder != top
      if not has_vanished { parts.push(Part { path: folder, seen: :unexamined(reason) }) }
      continue
    }

    for at, name in names {
      invariant were_examined(folder, names[..at])

      path = join(folder, name)
      seen = classify(path) else continue
      if seen is :folder(_) { pending.push(path) }
      parts.push(Part { path, seen })
    }
  }

  parts
}

spec fn is_listed_or_pending(pending: [Text]) -> Bool {
  not any classify(path) returned some(:folder(_)) {
    list(path) never called and not pending.has(path)
  }
}

spec fn were_examined(folder: Str, names: [Text]) -> Bool {
  every name in names {
    any join(above, below) returned path {
      above == folder and below == name and classify(path) called
    }
  }
}

fn list(folder: Str) -> List<Text> {
  claim if succeeds {
    last Host.list(folder) returned :ok(names) and names == result
  }

  match Host.list(folder) {
    :ok(names) => names
    :failed(reason) => fail reason
    :timed_out | :canceled | :malformed => fail FsError.canceled
  }
}

// Returns none for what has no bearing on the code.
fn classify(path: Str) -> Seen? {
  // A failure isn't taken to mean that there's no file.
  claim last Host.stat_unfollowed(path) returned answer and match answer {
    :ok(stat) if stat.kind is :folder => result == :folder(stat)
    :ok(stat) if stat.kind is :file and (stat.is_executable or has_code_name(path)) =>
      result == :file(stat)
    :ok(stat) if stat.kind is :link and has_code_name(path) =>
      last classify_link(path, _) returned seen and result == seen
    :ok(_) | :failed(:missing) => result is none
    :failed(reason) => result == :unexamined(reason)
  }

  match Host.stat_unfollowed(path) {
    :ok(stat) if stat.kind is :folder => :folder(stat)
    :ok(stat) if stat.is_regular() and (stat.is_executable or has_code_name(path)) => :file(stat)
    :ok(stat) if stat.kind is :link and has_code_name(path) => classify_link(path, stat.id)
    :ok(_) | :failed(:missing) => none
    :failed(reason) => :unexamined(reason)
  }
}

fn classify_link(path: Str, id: FileId) -> Seen? {
  match Host.stat(path) {
    :ok(target) if target.is_regular() => :code_link(id, none)
    :ok(_) | :failed(:missing | :invalid) => none  // A loop is invalid.
    :failed(reason) => :code_link(id, reason)
  }
}

fn has_code_name(path: Str) -> Bool {
  name = path.cut_last('/').1 else path
  name.contains(".so.") or code_suffixes.any(suffix => name.ends_with(suffix))
}
