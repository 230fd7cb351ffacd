// Takes stock of the application that the operator names. That's done once, for all the processes.
import system { FsError }
import ./host { FileStat, Host }

const code_suffixes: List<Text> = [
  ".so", ".py", ".js", ".mjs", ".cjs", ".rb", ".pl", ".pm", ".php", ".sh", ".jar", ".war", ".class",
]

// Something that bears on the app's code. The links above `path` are resolved.
pub data Part { path: Text, seen: Seen }

pub type Seen = file(FileStat) | folder(FileStat) | unexamined(FsError)

// A path that leads to no regular file or folder.
pub data NoApp { path: Text, reason: FsError }

// Returns the parts in the order of their paths. One that two of `paths` share comes twice.
pub fn read(paths: [Text]) -> List<Part> {
  var parts = List<Part>()
  for path in paths { add_app(path, edit parts) }
  parts.sort_by(part => part.path[..])
  parts
}

fn add_app(given: Str, edit parts: List<Part>) {
  top = match Host.stat(given) {
    :ok(found) if found.kind is :file | :folder => found
    :ok(_) => fail NoApp { path: given, reason: :not_file }
    :failed(reason) => fail NoApp { path: given, reason }
  }

  path = match Host.real_path(given) {
    :ok(found) => found
    :failed(reason) => fail NoApp { path: given, reason }
  }

  if top.is_regular() {
    parts.push(Part { path, seen: :file(top) })
  } else {
    parts.push(Part { path, seen: :folder(top) })
    add_tree(path, edit parts)
  }
}

// Links aren't followed, and whatever vanishes below `top` is passed over.
fn add_tree(top: Str, edit parts: List<Part>) {
  var pending: List<Text> = [top]
  while pending.pop() is some(folder) {
    names = list(folder) catch reason {
      has_vanished = reason is :missing | :not_folder and folder != top
      if not has_vanished { parts.push(Part { path: folder, seen: :unexamined(reason) }) }
      continue
    }

    for name in names {
      path = join(folder, name)
      seen = examine(path) else continue
      if seen is :folder(_) { pending.push(path) }
      parts.push(Part { path, seen })
    }
  }
}

fn list(folder: Str) -> List<Text> {
  match Host.list(folder) {
    :ok(names) => names
    :failed(reason) => fail reason
    :timed_out | :canceled | :malformed => fail FsError.canceled
  }
}

// Returns none for what has no bearing on the code.
fn examine(path: Str) -> Seen? {
  match Host.stat_entry(path) {
    :ok(stat) if stat.kind is :folder => :folder(stat)
    :ok(stat) if stat.is_regular() and (stat.is_executable or has_code_name(path)) => :file(stat)
    :ok(_) | :failed(:missing) => none
    :failed(reason) => :unexamined(reason)
  }
}

fn has_code_name(path: Str) -> Bool {
  name = path.cut_last('/').1 else path
  name.contains(".so.") or code_suffixes.any(suffix => name.ends_with(suffix))
}

fn join(folder: Str, name: Str) -> Text { "{folder.trim_suffix("/")}/{name}" }
