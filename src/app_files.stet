// Finds the parts of an app that may hold its code, once its path has been followed.
import system { FsError }
import ./app_part { Part, Seen, has_part }
import ./code_names { has_code_name }
import ./host { FileStat, Host }
import ./identity { FileId }
import ./route { join }

// An app of one file is that file, whatever it's called. The links on the `way` stand for it, so
// they're classified as those in an app's folder are.
pub fn of_file(path: Str, stat: FileStat, way: [Part]) -> List<Part> {
  claim has_all_found(result) and has_part(result, path, :file(stat))

  var parts = List<Part>()
  for step in way {
    if step.seen is :link(_, _) and classify(step.path) is some(seen) {
      parts.push(Part { path: step.path, seen })
    }
  }

  parts.push(Part { path, seen: :file(stat) })
  parts
}

// An app in a folder is that folder and what's below it. Links to folders aren't entered, and
// whatever vanishes below `top` is passed over.
pub fn of_folder(top: Str, stat: FileStat) -> List<Part> {
  claim has_all_found(result) and has_part(result, top, :folder(stat))

  // No folder is left unlisted, and no name in one unexamined.
  claim list(top) called
  claim is_listed_or_pending([])
  claim not any list(folder) returned names { not were_examined(folder, names) }

  var parts: List<Part> = [Part { path: top, seen: :folder(stat) }], pending: List<Text> = [top]
  while pending.pop() is some(folder) {
    invariant has_all_found(parts) and is_listed_or_pending(pending)

    names = list(folder) catch reason {
      has_vanished = reason is :missing | :not_folder and folder != top
      if not has_vanished { parts.push(Part { path: folder, seen: :unexamined(reason) }) }
      continue
    }

    for at, name in names {
      invariant were_examined(folder, names[..at])

      path = join(folder, name)
      seen = classify(path) else continue
      if seen is :folder(_) { pending.push(path) }
      parts.push(Part { path, seen })
    }
  }

  parts
}

// Whatever bears on the code is among the parts, and so is each folder that couldn't be listed,
// unless it had vanished.
pub spec fn has_all_found(parts: [Part]) -> Bool {
  (not any classify(path) returned some(seen) { not has_part(parts, path, seen) })
    and (not any list(folder) failed reason {
      reason is not :missing | :not_folder and not has_part(parts, folder, :unexamined(reason))
    })
}

spec fn is_listed_or_pending(pending: [Text]) -> Bool {
  not any classify(path) returned some(:folder(_)) {
    list(path) never called and not pending.has(path)
  }
}

spec fn were_examined(folder: Str, names: [Text]) -> Bool {
  every name in names {
    any join(above, below) returned path {
      above == folder and below == name and classify(path) called
    }
  }
}

fn list(folder: Str) -> List<Text> {
  claim if succeeds {
    last Host.list(folder) returned :ok(names) and names == result
  }

  match Host.list(folder) {
    :ok(names) => names
    :failed(reason) => fail reason
    :timed_out | :canceled | :malformed => fail FsError.canceled
  }
}

// Returns none for what has no bearing on the code.
fn classify(path: Str) -> Seen? {
  // A failure isn't taken to mean that there's no file.
  claim last Host.stat_unfollowed(path) returned answer and match answer {
    :ok(stat) if stat.kind is :folder => result == :folder(stat)
    :ok(stat) if stat.kind is :file and (stat.is_executable or has_code_name(path)) =>
      result == :file(stat)
    :ok(stat) if stat.kind is :link and has_code_name(path) =>
      last classify_link(path, _) returned seen and result == seen
    :ok(_) | :failed(:missing) => result is none
    :failed(reason) => result == :unexamined(reason)
  }

  match Host.stat_unfollowed(path) {
    :ok(stat) if stat.kind is :folder => :folder(stat)
    :ok(stat) if stat.is_regular() and (stat.is_executable or has_code_name(path)) => :file(stat)
    :ok(stat) if stat.kind is :link and has_code_name(path) => classify_link(path, stat.id)
    :ok(_) | :failed(:missing) => none
    :failed(reason) => :unexamined(reason)
  }
}

fn classify_link(path: Str, id: FileId) -> Seen? {
  match Host.stat(path) {
    :ok(target) if target.is_regular() => :code_link(id, none)
    :ok(_) | :failed(:missing | :invalid) => none  // A loop is invalid.
    :failed(reason) => :code_link(id, reason)
  }
}
