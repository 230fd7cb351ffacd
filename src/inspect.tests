import ./fake_host { FakeHost, app, kernel_memory, libc, pid, tmpfs }
import ./findings { CodeFile, Verdict }
import ./helpers { held_space }
import ./host { Host }
import ./identity { Device }
import ./report
import ./space

with Host = FakeHost.new()

fn verdict() -> Verdict { inspect(pid).findings.verdict() }

// The files that aren't current, as in "library replaced /lib/libc.so".
fn suspects() -> List<Text> {
  inspect(pid).findings.code
    .filter(file => file.freshness is not :current)
    .map(file => "{file.role.name} {file.freshness.name} {file.path}")
}

test "an untouched process is current" {
  Host.is_root = each(true, false)
  expect verdict() == :current
  expect inspect(pid).command == "app"
}

test "a replaced program and a deleted library are both shown" {
  Host.is_root = each(true, false)
  _ = Host.create("/bin/app")
  Host.remove("/lib/libc.so")
  expect verdict() == :restart
  expect suspects() == ["program replaced /bin/app", "library deleted /lib/libc.so"]
}

test "a process that starts after an upgrade is current, beside one that started before" {
  Host.is_root = each(true, false)
  _ = Host.create("/bin/app")
  Host.exec("/bin/app", 8)
  expect verdict() == :restart
  expect inspect(8).findings.verdict() == :current
}

test "a hard link elsewhere doesn't hide a replacement" {
  Host.is_root = each(true, false)
  Host.paths["/backup/libc.so"] = libc
  _ = Host.create("/lib/libc.so")
  expect suspects() == ["library replaced /lib/libc.so"]
}

test "a library is in doubt if its ctime is after the start" {
  Host.is_root = each(true, false)
  (after_boot, has_changed) = each((5009ms, false), (5011ms, true))
  Host.set_ctime("/lib/libc.so", after_boot)
  expect verdict() == if has_changed { :unknown } else { :current }
  expect inspect(pid).findings.code.map(file => file.has_changed) == [false, has_changed]
}

test "a library that's renamed to a backup is outdated once another takes its name" {
  Host.is_root = each(true, false)
  backup = "/lib/libc.so" + each(".old", ".bak", ".orig", ".prev", "~")
  Host.rename("/lib/libc.so", backup)
  expect verdict() == :unknown
  _ = Host.create("/lib/libc.so")
  expect suspects() == ["library moved_aside {backup}"]
  expect held_space().is_empty()
}

test "a library with an odd name is outdated once it's moved aside" {
  Host.is_root = each(true, false)
  path = each("/lib/a\nb", `/lib/a\012b`, "/lib/a (deleted)")
  Host.load(path)
  Host.rename(path, "{path}.old")
  _ = Host.create(path)
  expect verdict() == :restart
}

test "a library that's renamed to anything but a backup is in doubt" {
  Host.is_root = each(true, false)
  Host.rename("/lib/libc.so", "/lib/libc.so" + each(".1", ".older", "old", ".old.1"))
  _ = Host.create("/lib/libc.so")
  expect verdict() == :unknown
  expect inspect(pid).findings.code.map(file => file.has_changed) == [false, true]
}

test "a renamed library isn't current if its former name can't be looked up" {
  Host.is_root = each(true, false)
  Host.rename("/lib/libc.so", "/lib/libc.so" + each(".old", " (deleted)"))
  _ = Host.create("/lib/libc.so")
  Host.failures["/lib/libc.so"] = each(:denied, :other, :invalid)
  expect verdict() == :unknown
}

test "a backup that was loaded on purpose is current" {
  Host.load("/lib/libc.so.old")
  expect verdict() == :current
}

test "a forked worker gets its parent's caution" {
  Host.exec("/bin/app")
  Host.set_ctime("/bin/app")
  Host.fork(pid, 8, start_ticks: 7000)
  expect inspect(8).findings.code.map(file => file.has_changed) == [true]
}

test "a change to the program counts however it's mapped" {
  Host.is_root = each(true, false)
  permissions = each("r-xp", "r-xs", "r--p")
  Host.processes[pid].mappings[0] = (app, permissions)
  Host.set_ctime("/bin/app")
  expect verdict() == :unknown
}

test "a change to a shared file counts only if it's also mapped as private code" {
  Host.is_root = each(true, false)
  Host.load("/tmp/jit", "r-xs")
  Host.set_ctime("/tmp/jit")
  expect verdict() == :current
  Host.processes[pid].mappings.push((Host.paths["/tmp/jit"], "r-xp"))
  expect verdict() == :unknown
}

test "a daemon is current, though the process that loaded its code is gone" {
  Host.exec("/bin/app")
  Host.load("/lib/a (deleted)")
  _ = Host.create("/lib/a")
  for path in ["/bin/app", "/lib/a", "/lib/a (deleted)"] { Host.set_ctime(path, 1s) }
  Host.fork(pid, 8, start_ticks: 501)
  Host.exit(pid)
  found = inspect(8).findings
  expect found.verdict() == :current
  expect found.code.all(file => not file.has_changed)
}

test "odd names are current until their files are replaced" {
  Host.is_root = each(true, false)
  path = each(
    "/lib/a (deleted)",
    "/lib/a (deleted) (deleted)",
    "/lib/a\nb",
    `/lib/a\012b`,
    "/lib/a\nb\\012c",
    "/lib/a\\012b\nc (deleted)",
  )
  _ = Host.create("/lib/a")
  Host.load(path)
  expect verdict() == :current
  expect held_space().is_empty()
  _ = Host.create(path)
  expect verdict() == :restart
}

test "a library whose name has too many spellings to try is in doubt" {
  Host.is_root = each(true, false)
  Host.load("/lib/" + "\n".repeat(6) + `\012 (deleted)`)
  expect verdict() == :unknown
}

test "a real name that ends in (deleted) isn't believed just because it can't be looked up" {
  Host.is_root = each(true, false)
  Host.load("/lib/a (deleted)")
  Host.failures["/lib/a (deleted)"] = each(:denied, :other, :invalid)
  expect suspects() == ["library unverified /lib/a"]
}

test "a name that's too long with the kernel's mark is known to be missing" {
  Host.is_root = false
  (size, expected) = each((245, Verdict.unknown), (246, Verdict.restart))
  path = "/lib/" + "x".repeat(size)
  Host.load(path)
  Host.remove(path)
  Host.failures["{path} (deleted)"] = :invalid
  expect verdict() == expected
}

test "deleted data and a JIT compiler's scratch file need no restart" {
  Host.is_root = each(true, false)
  Host.load("/tmp/scratch", each("r--p", "rw-s", "r-xs"))
  Host.remove("/tmp/scratch")
  expect verdict() == :current
}

test "code that's mapped shared is outdated once it's replaced" {
  Host.load("/lib/plugin", "r-xs")
  _ = Host.create("/lib/plugin")
  expect suspects() == ["library replaced /lib/plugin"]
}

test "replaced shared code is outdated even if its name looks like it has a line feed" {
  Host.load(`/lib/a\012b`, "r-xs")
  _ = Host.create(`/lib/a\012b`)
  expect verdict() == :restart
}

test "shared code isn't taken for a scratch file if its name can't be looked up" {
  Host.is_root = each(true, false)
  Host.load("/lib/plugin", "r-xs")
  _ = Host.create("/lib/plugin")
  Host.failures["/lib/plugin"] = :other
  expect suspects() == ["library unverified /lib/plugin"]
}

test "btrfs's two device numbers don't look like a replacement"
    with Host = FakeHost.new(Device { major: 0, minor: 41 }, Device { major: 0, minor: 33 }) {
  Host.is_root = each(true, false)
  expect verdict() == :current
}

test "on btrfs, a scratch file with the program's inode number isn't taken for the program"
    with Host = FakeHost.new(Device { major: 0, minor: 41 }, Device { major: 0, minor: 33 }) {
  Host.is_root = each(true, false)
  Host.load("/run/scratch", "rw-s", tmpfs)
  Host.files[Host.paths["/run/scratch"]].id.inode = app
  Host.processes[pid].mappings.reverse()
  Host.remove("/run/scratch")
  expect verdict() == :current
}

test "a program whose code was moved to huge pages is still found" {
  Host.processes[pid].mappings[0] = (app, "r--p")
  expect verdict() == :current
  _ = Host.create("/bin/app")
  expect suspects() == ["program replaced /bin/app"]
}

test "a library on an unlisted device isn't shared memory because of how its name begins" {
  path = each("/i915-tools/a.so", "/SYSVtools/a.so", "/dev/zero.so", "/secretmem.so")
  Host.load(path, "r-xp", Device { major: 0, minor: 41 })
  Host.remove(path)
  expect suspects() == ["library deleted {path}"]
}

test "executable shared memory isn't a library" {
  Host.load("/memfd:jit", "r-xp", kernel_memory)
  Host.remove("/memfd:jit")
  expect verdict() == :current
  expect held_space().is_empty()
}

test "a program that runs from memory can't be compared with anything" {
  _ = Host.create("/memfd:app", kernel_memory)
  Host.exec("/memfd:app")
  Host.remove("/memfd:app")
  expect inspect(pid).findings == Findings { gaps: [:program_not_on_disk] }
}

test "a program that runs from an unnamed file can't be compared with anything" {
  _ = Host.create("/tmp/#3")
  Host.exec("/tmp/#3")
  Host.remove("/tmp/#3")
  expect inspect(pid).findings.gaps == [:program_not_on_disk]
  expect verdict() == :unknown
}

test "a library isn't unnamed unless it's called by its own inode number" {
  path = each("/lib/#4", "/lib/a#3", "/lib/#33")
  Host.load(path)
  Host.remove(path)
  expect suspects() == ["library deleted {path}"]
}

test "a container's files are compared with the container's, and not with ours" {
  Host.is_root = each(true, false)
  Host.processes[pid].container = "/box"
  _ = Host.create("/box/bin/app")
  Host.exec("/box/bin/app")
  Host.load("/box/lib/libc.so")
  _ = Host.create("/lib/libc.so")
  expect verdict() == :current
  _ = Host.create("/box/lib/libc.so")
  expect suspects() == ["library replaced /lib/libc.so"]
}

test "a link outside a container doesn't hide a replacement inside" {
  Host.processes[pid].container = "/box"
  Host.load("/box/lib/plugin.so")
  Host.paths["/lib/plugin.so"] = Host.paths["/box/lib/plugin.so"]
  _ = Host.create("/box/lib/plugin.so")
  expect suspects() == ["library replaced /lib/plugin.so"]
}

test "a service that loads our libraries, and then enters a jail, is current" {
  Host.processes[pid].container = "/jail"
  _ = Host.create("/jail/lib/libc.so")
  expect verdict() == :current
  Host.remove("/bin/app")
  expect suspects() == ["program deleted /bin/app"]
}

test "a jailed service's library is outdated once it's moved aside outside the jail" {
  Host.is_root = each(true, false)
  Host.processes[pid].container = "/jail"
  Host.rename("/lib/libc.so", "/lib/libc.so.old")
  _ = Host.create("/lib/libc.so")
  expect suspects() == ["library moved_aside /lib/libc.so.old"]
}

test "a real name that ends in (deleted) fools nobody when it's outside a service's jail" {
  Host.is_root = each(true, false)
  Host.processes[pid].container = "/jail"
  Host.load("/lib/a (deleted)")
  expect verdict() == :current
}

test "a process that can't be inspected isn't current" {
  path = each("/proc/7/stat", "/proc/7/maps", "/proc/7/exe", "/bin/app", "/lib/libc.so")
  Host.failures[path] = each(:denied, :other, :missing)
  expect verdict() == :unknown
}

test "a file in /proc that can't be read is named in a gap" {
  path = each(
    "/proc/7/stat",
    "/proc/7/maps",
    "/proc/7/fd",
    "/proc/7/mountinfo",
    "/proc/self/mountinfo",
    "/proc/7/ns/mnt",
    "/proc/self/ns/mnt",
  )
  Host.failures[path] = :denied
  expect inspect(pid).findings.gaps == [:unreadable(path, :denied)]
}

test "a program that can't be examined is a gap, and a denial may mean that its path is too long" {
  Host.failures["/proc/7/exe"] = :denied
  expect inspect(pid).findings.gaps == [:too_long_or_denied("/proc/7/exe")]
  Host.failures["/proc/7/exe"] = :other
  expect inspect(pid).findings.gaps == [:unreadable("/proc/7/exe", :other)]
}

test "a file in /proc that can't be understood is named in a gap" {
  path = each("/proc/7/stat", "/proc/7/maps", "/proc/7/mountinfo")
  Host.texts[path] = "7 (nonsense\n"
  expect inspect(pid).findings == Findings { gaps: [:malformed(path)] }
}

type Holding = program | library | shared_code | open_file

test "a path is said to be too long just when it is, however the file is held" {
  Host.is_root = each(true, false)
  (size, is_deleted) = each((4000, true), (4095, false), (4096, false), (6000, false), (6000, true))
  path = "/folder".repeat(1000).first_bytes(size - 2) + "so"
  match each(Holding.all) {
    :program => {
      _ = Host.create(path)
      Host.exec(path)
    }
    :library => Host.load(path)
    :shared_code => Host.load(path, "r-xs")
    :open_file => Host.open(path)
  }

  if is_deleted { Host.remove(path) }
  expect (verdict() is :unknown) == (size > 4095)
  expect report.render([inspect(pid)]).contains("too long") == (size > 4095)
}

test "a kernel thread has no program to judge" {
  Host.texts["/proc/7/stat"] =
    "7 (kworker) S 2 0 0 0 -1 2129984 0 0 0 0 0 0 0 0 20 0 1 0 3 0 0 0 0 0 0\n"
  expect inspect(pid).findings == Findings { gaps: [:kernel_thread] }
}

test "a missing process and a zombie each say why there's nothing to inspect" {
  expect inspect(8).findings.gaps == [:no_such_process]
  Host.processes[pid].state = "Z"
  expect inspect(pid).findings.gaps == [:zombie]
}

test "deleted mappings hold space, unless they're linked elsewhere" {
  Host.paths["/backup/libc.so"] = libc
  Host.load("/data", "r--p")
  for path in ["/bin/app", "/lib/libc.so", "/data"] { Host.remove(path) }
  expect held_space()
    == [("/bin/app", :bytes(4096)), ("/lib/libc.so", :still_linked), ("/data", :bytes(4096))]

  // Only the program can be measured without root.
  Host.is_root = false
  expect held_space()
    == [("/bin/app", :bytes(4096)), ("/lib/libc.so", :unknown), ("/data", :unknown)]
}

test "a file that's on disk isn't listed as deleted, even if its name is in doubt" {
  Host.is_root = each(true, false)
  Host.load("/lib/libc.so (deleted)", each("r--p", "r-xp"))
  Host.set_ctime("/lib/libc.so (deleted)")
  expect held_space().is_empty()
}

test "a deleted file holds space even if a bind mount still leads to it" {
  Host.load("/data", "r--p")
  Host.bind_mounts["/data"] = Host.paths["/data"]
  Host.remove("/data")
  expect held_space() == [("/data", :bytes(4096))]
}

test "deleted code is out of date even if a bind mount still leads to it" {
  Host.is_root = each(true, false)
  (role, path) = each(("program", "/bin/app"), ("library", "/lib/libc.so"))
  Host.bind_mounts[path] = Host.paths[path]
  Host.remove(path)
  expect suspects() == ["{role} deleted {path}"]
  expect held_space().map(((listed, _)) => listed) == [path]
}

test "code that never lost its name is current on a file system that doesn't count links" {
  Host.bind_mounts["/lib/libc.so"] = libc
  _ = Host.paths.swap_remove("/lib/libc.so")
  expect verdict() == :current
  expect held_space().is_empty()
}

const kept = "/lib/.nfs00000000009840e10000002a"

test "a mapped file that NFS keeps has an unknown size if it can't be reached" {
  Host.is_root = false
  Host.load(kept, "r--p")
  Host.failures[kept] = each(:denied, :missing)
  expect held_space() == [(kept, :unknown)]
  expect verdict() == :current
}

test "a mapped file that NFS keeps is measured inside its container" {
  Host.is_root = each(true, false)
  Host.processes[pid].container = "/box"
  Host.load("/box{kept}", "r--p")
  expect held_space() == [(kept, :bytes(4096))]
}

test "a file that NFS keeps counts once, though its map and `stat` give different devices"
    with Host = FakeHost.new(Device { major: 0, minor: 41 }, Device { major: 0, minor: 33 }) {
  Host.is_root = each(true, false)
  Host.exec("/lib/libc.so", 8)
  Host.rename("/lib/libc.so", kept)
  sightings = inspect(pid).findings.deleted + inspect(8).findings.deleted
  expect space.distinct(sightings).values().map(file => file.space) == [:bytes(4096)]
}

test "a .nfs name isn't a link, even for a process that loaded the file by another name" {
  Host.is_root = each(true, false)
  Host.rename("/lib/libc.so", kept)
  by_nfs_name = inspect(pid).findings.deleted

  // This is how it looks to a process that came through a hard link, which has been removed.
  Host.files[libc].name = "/lib/alias.so"
  Host.files[libc].is_unlinked = true
  by_alias = inspect(pid).findings.deleted

  files = space.distinct(each(by_nfs_name + by_alias, by_alias + by_nfs_name)).values()
  expect files.map(file => (file.path, file.space)) == [(kept, :bytes(4096))]
}

test "a device with a .nfs name holds no space" {
  Host.is_root = each(true, false)
  Host.load(kept, "rw-s")
  Host.files[Host.paths[kept]].kind = :char_device
  expect held_space().is_empty()
}

test "a deleted device holds no space" {
  Host.load("/dev/card", "rw-s")
  Host.files[Host.paths["/dev/card"]].kind = :char_device
  Host.remove("/dev/card")
  expect held_space().is_empty()
}

test "a deleted file on a tmpfs holds memory" {
  Host.load("/run/data", "rw-s", tmpfs)
  Host.remove("/run/data")
  expect inspect(pid).findings.deleted.map(file => file.medium) == [:memory]
}

// Each call that the next inspection will make, apart from its first and its last few.
fn each_later_call(spared_calls: Int = 0) -> Int {
  start = Host.call_count
  _ = inspect(pid)
  calls_per_inspection = Host.call_count - start
  Host.call_count + each(2..=calls_per_inspection - spared_calls)
}

test "a process that vanishes at any point is reported as vanished" {
  call = each_later_call()
  Host.events[call] = each(:exit, :turn_zombie, :reuse_pid)
  expect inspect(pid).findings == Findings { gaps: [:vanished] }
}

test "no single call that fails makes old code look current" {
  Host.is_root = each(true, false)
  Host.rename("/lib/libc.so", "/lib/libc.so.old")
  _ = Host.create("/lib/libc.so")
  call = each_later_call()
  Host.events[call] = :fail_once
  expect verdict() != :current
}

test "an upgrade partway through is noticed" {
  Host.is_root = each(true, false)
  call = each_later_call(spared_calls: 2)
  Host.events[call] = :replace("/lib/libc.so")
  expect suspects() == ["library replaced /lib/libc.so"]
}

test "a library isn't confused with a file that takes over its addresses" {
  call = each_later_call()
  Host.events[call] = :swap_addresses
  expect verdict() == :current
}

test "after an exec partway through, the new program is the one that's judged" {
  _ = Host.create("/bin/next")
  Host.remove("/bin/app")
  call = each_later_call(spared_calls: 1)
  Host.events[call] = :exec("/bin/next")
  id = copy Host.files[Host.paths["/bin/next"]].id
  expect inspect(pid).findings.code
    == [CodeFile { role: :program, path: "/bin/next", freshness: :current, id }]
}

test "a process that never holds still isn't current" {
  for call in 2..100 {
    _ = Host.create("/bin/{call}")
    Host.events[call] = :exec("/bin/{call}")
  }

  expect inspect(pid).findings == Findings { gaps: [:kept_changing] }
}

table Name     | path: Str {
  plain        | "/lib/a"
  marked       | "/lib/a (deleted)"
  marked_twice | "/lib/a (deleted) (deleted)"
  two_lines    | "/lib/a\nb"
}

type Step = load(Name) | open(Name) | install(Name) | remove(Name) | back_up(Name)

test "the verdict and the total match a model that remembers the path each library came from" (
  steps: List<Step>,
  is_root: Bool,
) {
  Host.is_root = is_root
  var libraries = List<(Text, Int)>(), held = List<Int>()
  for index, step in steps {
    match step {
      :load(name) => {
        Host.load(name.path)
        libraries.push((name.path, Host.paths[name.path]))
        if is_root { held.push(Host.paths[name.path]) }
      }
      :open(name) => {
        Host.open(name.path)
        held.push(Host.paths[name.path])
      }
      :install(name) => _ = Host.create(name.path)
      :remove(name) => Host.remove(name.path)
      :back_up(name) => if Host.paths.get(name.path) is some(inode) {
        Host.paths["/backup/{index}"] = inode
      }
    }
  }

  is_outdated = libraries.any(((path, inode)) => Host.paths.get(path) != inode)
  expect verdict() == if is_outdated { :restart } else { :current }
  unlinked = held.count(inode => not Host.paths.values().has(inode))
  expect space.total(inspect(pid).findings.deleted).disk_bytes == 4096 * unlinked
}
