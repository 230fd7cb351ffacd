// Reads /proc/PID/mountinfo, to tell what kind of space a deleted file holds.
import ./identity { Device }
import ./names
import ./space { Medium }

const memory_file_systems: List<Text> = ["tmpfs", "devtmpfs", "ramfs", "hugetlbfs"]
const nfs_file_systems: List<Text> = ["nfs", "nfs4"]

// The kernel presents shared memory as deleted files with these names, or a memfd's or System V's.
const shared_memory_names: List<Text> = [
  "/dev/zero", "/[aio]", "/anon_hugepage", "/secretmem", "/drm mm object", "/i915",
]

pub type Mounts { media: Map<Device, Medium>, nfs_devices: Set<Device> }

// Each line is "ID PARENT MAJOR:MINOR ROOT PLACE OPTIONS [TAG...] - TYPE SOURCE OPTIONS".
pub fn parse(text: Str) -> Mounts? {
  var media = Map<Device, Medium>(), nfs_devices = Set<Device>()
  for line in text.split('\n') {
    if line.is_empty() { continue }
    (mount, some(source)) = line.cut_text(" - ") else return none
    device = try Device.parse(try mount.split(' ').get(2), 10)
    (file_system, _) = source.cut(' ')
    media[device] = if memory_file_systems.has(file_system) { :memory } else { :disk }
    if nfs_file_systems.has(file_system) { nfs_devices.add(device) }
  }

  Mounts { media, nfs_devices }
}

// A device that isn't listed may be a btrfs subvolume, or a disk that was unmounted while in use.
pub fn Mounts.medium(self, device: Device) -> Medium { @media.get(device) else :disk }

pub fn Mounts.is_nfs(self, device: Device) -> Bool { @nfs_devices.has(device) }

// Whether the device may be one that the kernel keeps for itself, and never mounts.
pub fn Mounts.may_be_internal(self, device: Device) -> Bool {
  device.major == 0 and not @media.has(device)
}

// Shared memory never was a file that anyone could upgrade or delete. The name alone isn't enough
// to go by, since a real file may have it too.
pub fn Mounts.is_shared_memory(self, device: Device, name: Str) -> Bool {
  // Nothing on a real disk or a mounted file system is passed over as shared memory.
  claim if result { device.major == 0 and not @media.has(device) }

  @may_be_internal(device) and is_shared_memory_name(names.without_mark(name))
}

fn is_shared_memory_name(name: Str) -> Bool {
  is_segment = name.strip_prefix("/SYSV") is some(key) and key.parse_digits(16) is not none
  is_segment or name.starts_with("/memfd:") or shared_memory_names.has(name)
}
