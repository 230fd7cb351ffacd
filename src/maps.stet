// Reads /proc/PID/maps.
import ./identity { Device, FileId }
import ./names

// How a file is mapped. The dynamic loader maps code privately, while a JIT compiler shares a
// scratch file between a writable mapping and an executable one.
pub type Access = not_executable | shared_code | private_code

// A file that's mapped at least once. `name` is as the kernel prints it, so it may end in
// " (deleted)". `link` is the name in /proc/PID/map_files of one of its mappings.
// `is_kept_by_nfs` is true if it has been deleted, and `name` is the one that NFS keeps it under.
pub type MappedFile {
  pub readonly id: FileId,
  pub readonly name: Text,
  pub readonly access: Access,
  pub readonly link: Text,
  pub readonly is_kept_by_nfs: Bool,
}
  claim @is_kept_by_nfs == names.is_nfs_name(@name)

// Only the disk can tell for sure, since a real name may end in " (deleted)".
pub fn MappedFile.may_be_deleted(self) -> Bool { names.is_marked_deleted(@name) or @is_kept_by_nfs }

// The kernel calls a file that was made with O_TMPFILE by its inode number. No upgrade can touch
// it.
pub fn MappedFile.is_unnamed(self) -> Bool { @name.ends_with("/#{@id.inode} (deleted)") }

pub data Malformed {}

// Returns each mapped file once for each of its names, with the most that any mapping allows.
pub fn parse(text: Str) -> List<MappedFile> {
  // No line is skipped, and code isn't passed off as data because it's also mapped as data.
  claim if succeeds {
    every line in text.split('\n') { line.is_empty() or parse_line(line) is not none }
  }

  claim if succeeds {
    every line in text.split('\n') {
      if parse_line(line) is some(mapping) and mapping.name.starts_with("/") {
        any file in result { covers(file, mapping) }
      }
    }
  }

  // Not `lines`, which would drop a carriage return from the end of a name.
  lines = text.split('\n').list()
  var mappings = List<MappedFile>()
  for at, line in lines {
    invariant every earlier in lines[..at] {
      if parse_line(earlier) is some(seen) and seen.name.starts_with("/") { mappings.has(seen) }
    }

    if line.is_empty() { continue }
    mapping = parse_line(line) else fail Malformed {}

    // Anonymous memory has no name, or one such as [heap].
    if mapping.name.starts_with("/") { mappings.push(mapping) }
  }

  merge(mappings)
}

fn merge(mappings: [MappedFile]) -> List<MappedFile> {
  claim every mapping in mappings {
    any file in result { covers(file, mapping) }
  }

  var files = Map<(FileId, Text), MappedFile>()
  for at, mapping in mappings {
    invariant every key, kept in files { key.0 == kept.id and key.1 == kept.name }
    invariant every seen in mappings[..at] {
      files.get((seen.id, seen.name)) is some(kept) and Int(kept.access) >= Int(seen.access)
    }

    edit file = files.get_or_insert((mapping.id, mapping.name), mapping)
    if Int(mapping.access) > Int(file.access) { file.access = mapping.access }
  }

  files.values()
}

spec fn covers(file: MappedFile, mapping: MappedFile) -> Bool {
  file.id == mapping.id and file.name == mapping.name and Int(file.access) >= Int(mapping.access)
}

// Reads "START-END PERMISSIONS OFFSET DEVICE INODE   NAME". Only the name may contain spaces.
fn parse_line(line: Str) -> MappedFile? {
  (range, some(after_range)) = line.cut(' ') else return none
  (permissions, some(after_permissions)) = after_range.cut(' ') else return none
  (_, some(after_offset)) = after_permissions.cut(' ') else return none
  (device, some(after_device)) = after_offset.cut(' ') else return none
  (inode, padded_name) = after_device.cut(' ')
  (start, some(end)) = range.cut('-') else return none
  name = (padded_name else "").trim_start()

  MappedFile {
    id: FileId { device: try Device.parse(device, 16), inode: try parse_inode(inode) },
    name,
    access: try parse_access(permissions),
    link: "{without_padding(start)}-{without_padding(end)}",
    is_kept_by_nfs: names.is_nfs_name(name),
  }
}

// An inode number may use all 64 bits, and `stat` gives those same bits in an Int.
fn parse_inode(digits: Str) -> Int? { Int.wrap(try digits.to_u64()) }

fn parse_access(permissions: Str) -> Access? {
  match permissions.bytes {
    [_, _, 'x', 'p'] => :private_code
    [_, _, 'x', 's'] => :shared_code
    [_, _, '-', _] => :not_executable
    else => none
  }
}

// Addresses are padded to eight digits here, but map_files only accepts them without the zeros.
fn without_padding(address: Str) -> Str {
  digits = address[address.skip(0, "0")..]
  if digits.is_empty() { "0" } else { digits }
}
