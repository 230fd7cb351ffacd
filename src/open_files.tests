import ./fake_host { FakeHost, kernel_memory, nfs, pid }
import ./helpers { held_space }
import ./inspect
import ./report

with Host = FakeHost.new()

fn found() -> Findings { inspect.inspect(pid).findings }

test "a deleted open file holds space once, and needs no restart" {
  Host.is_root = each(true, false)
  Host.open("/tmp/scratch")
  Host.processes[pid].descriptors.push(Host.paths["/tmp/scratch"])
  Host.remove("/tmp/scratch")
  expect held_space() == [("/tmp/scratch", :bytes(4096))]
  expect found().verdict() == :current
}

test "a file with any name left holds nothing" {
  Host.open("/tmp/real (deleted)")
  Host.open("/tmp/linked")
  Host.paths["/tmp/kept"] = Host.paths["/tmp/linked"]
  Host.remove("/tmp/linked")
  expect held_space().is_empty()
}

test "without names, a file is shown by its descriptor, and shared memory isn't taken for disk" {
  Host.open("/tmp/scratch")
  Host.open("/memfd:buffer", kernel_memory)
  for path in ["/tmp/scratch", "/memfd:buffer"] { Host.remove(path) }
  expect held_space() == [("/tmp/scratch", :bytes(4096))]
  Host.has_readlink = false
  expect held_space() == [("/proc/7/fd/0", :bytes(4096)), ("/proc/7/fd/1", :unknown)]
}

test "a file isn't given the name of another that has taken its descriptor" {
  Host.open("/tmp/scratch")
  Host.remove("/tmp/scratch")
  Host.descriptor_names.answer_next(:ok(["/etc/passwd"]))
  expect held_space() == [("/proc/7/fd/0", :bytes(4096))]
}

test "a descriptor that's closed meanwhile is no gap" {
  Host.open("/tmp/scratch")
  Host.failures["/proc/7/fd/0"] = :missing
  expect found().verdict() == :current
}

test "a descriptor that's closed at the very moment that it's followed is no gap" {
  Host.stat.answer_next(:failed(:denied))
  expect stat_descriptor("/proc/7/fd/0") is none
}

test "descriptors that can't be read leave the verdict unknown, but don't hide old code" {
  Host.open("/tmp/scratch")
  (path, gap) = each(
    ("/proc/7/fd", Gap.unreadable("/proc/7/fd", :denied)),
    ("/proc/7/fd/0", Gap.too_long_or_denied("/proc/7/fd/0")),
  )
  Host.failures[path] = :denied
  expect found().gaps == [gap]
  expect found().verdict() == :unknown
  Host.remove("/lib/libc.so")
  expect found().verdict() == :restart
}

test "one link that can't be read doesn't shift the others' names" {
  Host.open("/tmp/scratch")
  expect host.descriptor_names(["/proc/7/fd/9", "/proc/7/fd/0"]) == [none, "/tmp/scratch"]
}

test "a run of readlink that doesn't finish costs no descriptor its name" {
  Host.open("/tmp/scratch")
  Host.descriptor_names.answer_next(:failed)
  expect host.descriptor_names(["/proc/7/fd/9", "/proc/7/fd/0"]) == [none, "/tmp/scratch"]
}

const kept = "/srv/.nfs00000000009840e10000002b"

test "a file that NFS keeps open is listed once, with its holders" {
  Host.is_root = each(true, false)
  Host.open(kept, nfs)
  Host.files[Host.paths[kept]].blocks = 2048
  Host.fork(pid, 8, start_ticks: 600)
  expect report.render([inspect.inspect(pid), inspect.inspect(8)]) == """
    CURRENT  7  app
    CURRENT  8  app

      SPACE  DELETED FILE                       HELD BY
    1.0 MiB  /srv/.nfs00000000009840e10000002b  7 8

    0 to restart, 0 unknown, 2 current.
    Deleted files hold 1.0 MiB (1,048,576 bytes) of disk space.

    """
}

test "what's open on NFS isn't listed if it has a second link or no .nfs name, or is a folder" {
  Host.is_root = each(true, false)
  Host.open(kept, nfs)
  Host.paths["/srv/linked"] = Host.paths[kept]
  Host.open("/srv/.nfs4", nfs)
  folder = "/srv/.nfs00000000009840e10000002c"
  Host.open(folder, nfs)
  Host.files[Host.paths[folder]].kind = :folder
  expect held_space().is_empty()
  expect found().verdict() == :current
}

test "off NFS, a linked file's name isn't even read" {
  Host.open("/tmp/.nfs00000000009840e10000002b")
  expect held_space().is_empty()
  expect Host.descriptor_names.calls.is_empty()
}

test "without names, a file on NFS isn't called deleted, but the total isn't exact" {
  Host.has_readlink = false
  Host.open(each(kept, "/srv/log"), nfs)
  expect report.render([inspect.inspect(pid)]) == """
    CURRENT  7  app

    0 to restart, 0 unknown, 1 current.
    Deleted files hold at least 0 B of disk space.
    Open files on NFS whose names couldn't be read may hold more.

    """
}

test "a file on NFS that's closed before its name is read leaves nothing to count" {
  Host.open("/srv/log", nfs)
  log = stat_descriptor("/proc/7/fd/0") else panic("it's open")
  Host.processes[pid].descriptors.clear()
  if each(true, false) { Host.open(kept, nfs) }  // Another file takes the descriptor.

  mounted = mounts.parse(host.read("/proc/7/mountinfo")) else panic("the fake's table is valid")
  Host.list.answer_next(:ok(["0"]))
  Host.stat.answer_next(:ok(log))
  var seen = Findings {}
  add_deleted(pid, mounted, edit seen)
  expect seen == Findings {}
}
