// What an app is made of, once its files have been found.
import system { FsError }
import ./host { FileStat }
import ./identity { FileId }

// Something that bears on the app's code. The links above `path` are resolved. One that's skipped
// isn't judged. It's kept because it may be a process's working folder, which bears on a link.
pub data Part { path: Text, seen: Seen, is_skipped: Bool = false }

// - A `link` is on the way to the app, and its `destination` is what the operator's whole path
//   leads to.
// - A `code_link` has a name like code's. It leads to a regular file, or else `failure` says why it
//   couldn't be followed. It only matters if it has taken an open file's place. `id` is its own.
pub type Seen =
  | file(FileStat)
  | folder(FileStat)
  | link(changed: Moment, destination: FileId)
  | code_link(id: FileId, failure: FsError?)
  | unexamined(FsError)

// Returns none unless it's an app file, or a link that may stand for one.
pub fn Part.code_id(self) -> FileId? {
  match @seen {
    :file(stat) => stat.id
    :code_link(id, _) => id
    :folder(_) | :link(_, _) | :unexamined(_) => none
  }
}

pub fn Part.is_through_proc(self) -> Bool { @path.starts_with("/proc/") }

pub spec fn has_part(parts: [Part], path: Str, seen: Seen) -> Bool {
  any part in parts { part.path == path and part.seen == seen }
}
