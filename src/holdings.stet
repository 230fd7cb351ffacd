// What a process holds that bears on how a change to its app is judged. Whatever can't be read here
// is left out, which is no gap, since the change is reported either way.
import ./app { Part }
import ./findings { CodeFile, Pid }
import ./host { Host }
import ./identity { FileId }

// Returns the process's program and libraries, its working folder if that's one of the app's, and
// each folder above those.
pub fn surroundings(pid: Pid, code: [CodeFile], parts: [Part]) -> Set<FileId> {
  var paths = Set<Text>()
  for file in code {
    id = file.id else continue

    // The path may be ours or a container's. Code that has lost it isn't inside any folder.
    for root in ["", "/proc/{pid}/root"] {
      if identify("{root}{file.path}") == id { add_with_folders(root, file.path, edit paths) }
    }
  }

  // The runtime won't go up from a link in /proc, but the app's folders have paths of their own.
  working = identify("/proc/{pid}/cwd")
  for part in parts {
    if part.seen is :folder(stat) and stat.id == working {
      add_with_folders("", part.path, edit paths)
    }
  }

  Set.of(paths.filter_map(path => identify(path)))
}

fn add_with_folders(root: Str, path: Str, edit paths: Set<Text>) {
  paths.add("{root}{path}")
  for end, byte in path.bytes {
    if byte == '/' { paths.add("{root}{path[..=end]}") }
  }
}

fn identify(path: Str) -> FileId? {
  if Host.stat(path) is :ok(found) { found.id } else { none }
}
