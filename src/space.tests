import ./identity { Device }

fn file(inode: Int, space: Space, minor: Int = 1, medium: Medium = :disk) -> DeletedFile {
  id = FileId { device: Device { major: 8, minor }, inode }
  DeletedFile { id, path: "/tmp/same-name", medium, space }
}

fn on_disk(bytes: Int, unknown_files: Int = 0) -> Total {
  Total { disk_bytes: bytes, memory_bytes: 0, unknown_files }
}

expect measure(0, 8) == :bytes(4096)
expect measure(0, 0) == :bytes(0)
expect measure(1, 8) == :still_linked
expect measure(1, 8, is_kept_by_nfs: true) == :bytes(4096)
expect measure(2, 8, is_kept_by_nfs: true) == :still_linked
expect measure(0, -1) == :unknown
expect measure(0, Int.max_value()) == :unknown

expect total([]) == on_disk(0)

test "a file counts once, and files with one name count separately" {
  expect total([file(1, :bytes(512)), file(1, :bytes(512))]) == on_disk(512)
  expect total([file(1, :bytes(512)), file(2, :bytes(512))]) == on_disk(1024)
  expect total([file(1, :bytes(512)), file(1, :bytes(512), minor: 2)]) == on_disk(1024)
}

test "a size that one process hides is taken from another" {
  expect total([file(1, :unknown), file(1, :unknown)]) == on_disk(0, unknown_files: 1)
  expect total([file(1, :unknown), file(1, :bytes(512))]) == on_disk(512)
  expect total([file(1, :bytes(512)), file(1, :unknown)]) == on_disk(512)
}

test "a file that's linked elsewhere frees nothing" {
  expect total([file(1, :bytes(512)), file(1, :still_linked)]) == on_disk(0)
}

test "memory isn't disk space" {
  expect total([file(1, :bytes(512), medium: :memory)])
    == Total { disk_bytes: 0, memory_bytes: 512, unknown_files: 0 }
}

test "sharing files with one more process adds nothing" (sightings: List<(u8, u16)>) {
  files = sightings.map(((inode, bytes)) => file(inode % 4, :bytes(bytes)))
  expect total(files + files.reversed()) == total(files)
}
