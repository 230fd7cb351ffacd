// Works out how much space deleted files hold.
import ./identity { FileId }

const block_bytes = 512  // `stat` counts in these on every file system.

// What closing a deleted file would free.
pub type Space = unknown | bytes(Size) | still_linked

// A file on a tmpfs takes memory, and no disk space.
pub type Medium = disk | memory

// `is_kept_by_nfs` is true if it was seen under its .nfs name.
pub data DeletedFile {
  id: FileId,
  path: Text,
  medium: Medium,
  space: Space,
  is_kept_by_nfs: Bool = false,
}

// `unknown_files` have sizes that couldn't be read, so the sums may be too low.
pub data Total { disk_bytes: Int, memory_bytes: Int, unknown_files: Int }

// Holes have no blocks, which is why this isn't given the file's length. The name that NFS keeps a
// deleted file under doesn't count as a link.
pub fn measure(links: Int, blocks: Int, is_kept_by_nfs: Bool = false) -> Space {
  claim (result is :still_linked) == (links != 0 and (links != 1 or not is_kept_by_nfs))
  claim if result is :bytes(bytes) { bytes == blocks * 512 }
  claim if result is :unknown { blocks < 0 or blocks > 1 << 40 }

  is_linked = links != 0 and not (is_kept_by_nfs and links == 1)
  if is_linked { return :still_linked }
  product = blocks.checked_mul(block_bytes) else return :unknown
  :bytes(Size.of(product) else return :unknown)
}

// Keeps the most telling sighting of each file. One process may show a size that another hides.
pub fn distinct(sightings: [DeletedFile]) -> Map<FileId, DeletedFile> {
  // Nothing is made up, and each file is under its own id, so none can appear twice.
  claim every id, file in result { file.id == id and sightings.has(file) }

  // Nothing is left out.
  claim every seen in sightings { result.has(seen.id) }

  // A size is unknown only if nobody could read it.
  claim every seen in sightings {
    seen.space is :unknown or result[seen.id].space is not :unknown
  }

  // A link that anyone saw takes away the credit, unless another found that to be the .nfs name.
  claim every seen in sightings {
    if seen.space is :still_linked and result[seen.id].space is not :still_linked {
      result[seen.id].is_kept_by_nfs and not seen.is_kept_by_nfs
    }
  }

  var files = Map<FileId, DeletedFile>()
  for at, seen in sightings {
    invariant every earlier in sightings[..at] {
      files.get(earlier.id) is some(best) and weight(best) >= weight(earlier)
    }

    if files.get(seen.id) is some(kept) and weight(kept) >= weight(seen) { continue }
    files[seen.id] = seen
  }

  files
}

// How far a sighting is believed, from least to most. A link outweighs a size. But a process that
// holds a file by a name that's gone takes its .nfs name for a link, so one that saw that name
// knows better.
type Weight = unmeasured | measured | linked | measured_by_nfs_name | linked_besides_nfs_name

fn weight(file: DeletedFile) -> Int {
  Int(match file.space {
    :unknown => Weight.unmeasured
    :bytes(_) if file.is_kept_by_nfs => Weight.measured_by_nfs_name
    :bytes(_) => Weight.measured
    :still_linked if file.is_kept_by_nfs => Weight.linked_besides_nfs_name
    :still_linked => Weight.linked
  })
}

pub fn total(sightings: [DeletedFile]) -> Total {
  claim result.disk_bytes == distinct(sightings).values().sum(file => freed(file, :disk))
  claim result.memory_bytes == distinct(sightings).values().sum(file => freed(file, :memory))
  claim result.unknown_files == distinct(sightings).values().count(file => file.space is :unknown)

  files = distinct(sightings).values()
  Total {
    disk_bytes: files.sum(file => if file.medium is :disk { file.known_bytes() } else { 0 }),
    memory_bytes: files.sum(file => if file.medium is :memory { file.known_bytes() } else { 0 }),
    unknown_files: files.count(file => file.space is :unknown),
  }
}

pub fn DeletedFile.known_bytes(self) -> Int {
  if @space is :bytes(bytes) { bytes } else { 0 }
}

spec fn freed(file: DeletedFile, medium: Medium) -> Int {
  if file.medium == medium and file.space is :bytes(bytes) { bytes } else { 0 }
}
