const table_text = """
  32 2 254:0 / / rw,relatime shared:1 - ext4 /dev/vda rw,discard
  30 32 0:27 / /dev/shm rw,relatime - tmpfs tmpfs rw,size=24679664k
  33 32 0:33 /home /my\\040-\\040tmpfs rw - btrfs tmpfs rw
  """

fn sample() -> Mounts { parse(table_text) else panic("the sample is valid") }

fn virtual(minor: Int) -> Device { Device { major: 0, minor } }

expect sample().medium(Device { major: 254, minor: 0 }) == :disk
expect sample().medium(virtual(27)) == :memory
expect sample().medium(virtual(33)) == :disk
expect sample().medium(virtual(41)) == :disk

test "each file system that lives in memory is known" {
  kind = each("tmpfs", "devtmpfs", "ramfs", "hugetlbfs")
  expect parse("30 32 0:27 / /m rw - {kind} none rw")?.medium(virtual(27)) == :memory
}

test "NFS is known by its type, in either version" {
  (kind, is_nfs) = each(("nfs", true), ("nfs4", true), ("nfsd", false), ("ext4", false))
  expect parse("30 32 0:52 / /nfs rw - {kind} nfs rw")?.is_nfs(virtual(52)) == is_nfs
}

test "shared memory takes both the name and the device" {
  name = each(
    "/memfd:jit",
    "/SYSV0000abcd",
    "/dev/zero",
    "/[aio]",
    "/anon_hugepage",
    "/secretmem",
    "/drm mm object",
    "/i915",
  )
  expect sample().is_shared_memory(virtual(1), "{name} (deleted)")
  expect not sample().is_shared_memory(virtual(33), "/memfd:jit (deleted)")
  expect not sample().is_shared_memory(Device { major: 8, minor: 9 }, "{name} (deleted)")
  expect not sample().is_shared_memory(virtual(41), "/big.log (deleted)")
}

expect parse("32 2 254:0 / / rw") is none
expect parse("32 2 - ext4") is none

test "no damage to a table brings a panic" (at: u8, cut: u8, noise: Text) {
  _ = parse("{table_text.first_bytes(at)}{noise}{table_text.last_bytes(cut)}")
}
