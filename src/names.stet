// The kernel's names for the files that a process holds are ambiguous. It adds " (deleted)" to a
// name that's gone, though a real name may end that way. A memory map also writes a line feed as
// \012, and leaves a real backslash alone. So a name only says where to look.

const deleted_mark = " (deleted)"
const escaped_line_feed = `\012`
const backup_suffixes: List<Text> = [".old", ".bak", ".orig", ".prev", "~"]

pub fn is_marked_deleted(name: Str) -> Bool { name.ends_with(deleted_mark) }

pub fn without_mark(name: Str) -> Str { name.trim_suffix(deleted_mark) }

// The path that a name in a memory map most likely stands for.
pub fn likely_path(name: Str) -> Text { without_mark(name).replace(escaped_line_feed, "\n") }

// The other paths that it may stand for.
pub fn other_paths(name: Str) -> List<Text> {
  var paths: List<Text> = [likely_path(name)]
  paths.push_unique(without_mark(name))
  paths.push_unique(name.replace(escaped_line_feed, "\n"))
  paths.push_unique(name)
  paths.split_off(1)
}

// The kernel follows a rename, and forgets the first name. A backup's name gives it away.
pub fn path_before_backup(name: Str) -> Text? {
  suffix = try backup_suffixes.first_where(ending => name.ends_with(ending))
  path = name.trim_suffix(suffix)
  if path.ends_with("/") { none } else { path }
}

expect likely_path("/lib/a.so") == "/lib/a.so"
expect likely_path("/lib/a.so (deleted)") == "/lib/a.so"
expect likely_path("/a (deleted) (deleted)") == "/a (deleted)"
expect likely_path(`/a\012b`) == "/a\nb"

expect other_paths("/lib/a.so").is_empty()
expect other_paths("/a (deleted)") == ["/a (deleted)"]
expect other_paths(`/a\012b (deleted)`) == [`/a\012b`, "/a\nb (deleted)", `/a\012b (deleted)`]

expect path_before_backup("/lib/a.so.old") == "/lib/a.so"
expect path_before_backup("/lib/a.so") is none
expect path_before_backup("/lib/.old") is none
