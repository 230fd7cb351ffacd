// Finds the places that a process is inside, to tell whether it already uses what a switched link
// leads to. What can't be read is left out, which is no gap, since the link is reported either way.
import ./app_part { Part }
import ./findings { CodeFile, Pid }
import ./host
import ./identity { FileId }
import ./root { Root }

// Returns the process's program and libraries, its working folder if that's one of the app's, and
// each folder above those.
pub fn find(pid: Pid, code: [CodeFile], parts: [Part]) -> Set<FileId> {
  var paths = Set<Text>()
  for file in code {
    id = file.id else continue

    // The path may be ours or a container's. Code that has lost it isn't inside any folder.
    for root in [Root.ours, Root.container(pid)] {
      if host.identify(root.outer_path(file.path)) == id {
        add_with_folders(root, file.path, edit paths)
      }
    }
  }

  // The runtime won't go up from a link in /proc, but the app's folders have paths of their own.
  working = host.identify("/proc/{pid}/cwd")
  for part in parts {
    if part.seen is :folder(stat) and stat.id == working {
      add_with_folders(:ours, part.path, edit paths)
    }
  }

  Set.of(paths.filter_map(path => host.identify(path)))
}

fn add_with_folders(root: Root, path: Str, edit paths: Set<Text>) {
  paths.add(root.outer_path(path))
  for end, byte in path.bytes {
    if byte == '/' { paths.add(root.outer_path(path[..=end])) }
  }
}
