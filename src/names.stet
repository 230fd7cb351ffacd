// The kernel's names for the files that a process holds are ambiguous. It adds " (deleted)" to a
// name that's gone, though a real name may end that way. A memory map also writes a line feed as
// \012, and leaves a real backslash alone. So a name only says where to look.
import system

const deleted_mark = " (deleted)"
const escaped_line_feed = `\012`
const max_escapes = 6        // Each one doubles the paths to look at.
const max_path_bytes = 4095  // PATH_MAX, less the zero byte at the end.
const nfs_prefix = "/.nfs"
const nfs_digits = 24
const backup_suffixes: List<Text> = [".old", ".bak", ".orig", ".prev", "~"]

pub fn is_marked_deleted(name: Str) -> Bool { name.ends_with(deleted_mark) }

pub fn without_mark(name: Str) -> Str { name.trim_suffix(deleted_mark) }

pub fn is_too_long(path: Str) -> Bool { system.raw_name_bytes(path).size > max_path_bytes }

// In place of deleting a file that's in use, an NFS client renames it to .nfs and 24 hex digits.
// Every changed file of an app is asked about, so this looks just where that name would begin.
pub fn is_nfs_name(name: Str) -> Bool {
  start = name.size - nfs_prefix.size - nfs_digits
  if start < 0 or name[start] != '/' { return false }
  digits = name.bytes[start..].strip_prefix(nfs_prefix) else return false
  digits.all(digit => digit.to_digit(16) is not none)
}

// The path that a name in a memory map most likely stands for.
pub fn likely_path(name: Str) -> Text { without_mark(name).replace(escaped_line_feed, "\n") }

// The paths that a memory map would write this way, with the likeliest first.
pub fn spellings(name: Str) -> List<Text> {
  if has_too_many_spellings(name) { return [name.replace(escaped_line_feed, "\n"), name] }

  (before, some(after)) = name.cut_text(escaped_line_feed) else return [name]
  spellings(after).flat_map(rest => ["{before}\n{rest}", "{before}{escaped_line_feed}{rest}"])
}

// If so, `spellings` leaves out the paths that have both line feeds and real backslashes.
pub fn has_too_many_spellings(name: Str) -> Bool { name.count(escaped_line_feed) > max_escapes }

// A way that a file may have come by its path. If a folder was moved, `below` leads from that to
// the file. `is_backup` is false for a move from X to "X (deleted)", which can't be told from a
// file that always had that name.
pub data Move { from: Text, to: Text, below: Text = "", is_backup: Bool = true }

// The kernel follows a rename, and forgets the first name. A backup's name gives it away.
pub fn possible_moves(path: Str) -> List<Move> {
  var moves = List<Move>()
  for end in 1..=path.size {
    if end < path.size and path[end] != '/' { continue }
    from = path_before_backup(path[..end]) else continue
    moves.push(Move { from, to: path[..end], below: path[end..] })
  }

  if is_marked_deleted(path) {
    moves.push(Move { from: without_mark(path), to: path, is_backup: false })
  }

  moves
}

fn path_before_backup(name: Str) -> Text? {
  suffix = try backup_suffixes.first_where(ending => name.ends_with(ending))
  path = without_backup_number(name) else name.trim_suffix(suffix)
  if path.ends_with("/") { none } else { path }
}

// GNU cp, mv and install number their backups as X.~1~.
fn without_backup_number(name: Str) -> Str? {
  (stem, number) = (try name.strip_suffix("~")).cut_last('~')
  _ = try (try number).parse_digits(10)
  stem.strip_suffix(".")
}

expect likely_path("/lib/a.so") == "/lib/a.so"
expect likely_path("/lib/a.so (deleted)") == "/lib/a.so"
expect likely_path("/a (deleted) (deleted)") == "/a (deleted)"
expect likely_path(`/a\012b`) == "/a\nb"

expect is_nfs_name("/lib/.nfs00000000009840e10000002a")
expect not is_nfs_name("/lib/.nfs00000000009840e10000002a/a.so")
expect not is_nfs_name("/lib/.nfs00000000009840e10000.so1")
expect not is_nfs_name("/lib/.nfs4")
expect is_nfs_name("/.nfs00000000009840e10000002a")
expect not is_nfs_name(".nfs00000000009840e10000002a")
expect not is_nfs_name("/lib/a.nfs00000000009840e10000002a")
expect not is_nfs_name("/lib/.nfs00000000009840e10000002a0")

expect spellings("/a (deleted)") == ["/a (deleted)"]
expect spellings(`/a\012b`) == ["/a\nb", `/a\012b`]
expect spellings(`/\012\012`) == ["/\n\n", `/\012` + "\n", "/\n" + `\012`, `/\012\012`]
expect spellings(`\012`.repeat(6)).size == 64
expect spellings(`\012`.repeat(1000)) == ["\n".repeat(1000), `\012`.repeat(1000)]

expect path_before_backup("/lib/a.so.old") == "/lib/a.so"
expect path_before_backup("/lib/a.so") is none
expect path_before_backup("/lib/.old") is none
expect path_before_backup("/lib/a.so.~12~") == "/lib/a.so"
expect path_before_backup("/lib/a.~b~") == "/lib/a.~b"

expect possible_moves("/opt/é/a.so").is_empty()

expect possible_moves("/a.old/b/c~") == [
  Move { from: "/a", to: "/a.old", below: "/b/c~" },
  Move { from: "/a.old/b/c", to: "/a.old/b/c~" },
]

test "each move ends at the path, whatever that's called" (first: Text, second: Text) {
  path = "/{first}.old/{second}~"
  expect possible_moves(path).all(move => "{move.to}{move.below}" == path and move.from != move.to)
}
