// Counts what a check asks of the machine, for a drawn worker that opens and closes files.
import ./app
import ./fake_host { FakeHost, nfs, pid }
import ./findings { Findings }
import ./host { Host }
import ./inspect
import ./skips

// The JAR files are replaced, and only the first is still linked elsewhere.
table Held     | path: Str {
  linked_jar   | "/app/lib/a.jar"
  unlinked_jar | "/app/lib/b.jar"
  ordinary     | "/var/data"
  scratch      | "/tmp/scratch"
  on_nfs       | "/srv/log"
}

// It has each file open, and then the `extra` descriptors.
fn worker(extra: [Held]) -> FakeHost {
  var machine = FakeHost.new()
  machine.install(Held.all.map(held => "{held.path}") + ["/app/lib/c.py"])
  _ = machine.create(Held.on_nfs.path, nfs)
  for held in Held.all { machine.open_by_name(held.path) }
  for held in extra { machine.open_by_name(held.path) }
  machine.paths["/kept"] = machine.paths[Held.linked_jar.path]
  machine.remove(Held.scratch.path)
  for jar in [Held.linked_jar, Held.unlinked_jar] { _ = machine.create(jar.path) }
  machine
}

// Returns the findings, and how many calls they took. Each run of readlink is one.
fn check(take machine: FakeHost, skipped: [Text] = []) -> (Findings, Int) {
  var counting = machine
  found = with Host = edit counting {
    inspect.inspect(pid, app.read(["/app"], skips.find(skipped))).findings
  }

  (found, counting.call_count)
}

test "descriptors that close cost no more runs of readlink, and no open file its name or finding" (
  extra: List<(Held, Bool)>,
) {
  var machine = worker(extra.map(((held, _)) => held))
  machine.set_ctime(Held.linked_jar.path)
  (steady, steady_calls) = check(machine)
  for at, (_, is_closed) in extra {
    if is_closed { machine.fleeting.add("/proc/{pid}/fd/{Held.all.size + at}") }
  }

  (busy, busy_calls) = check(machine)
  expect busy.app == steady.app
  expect busy.app.worst.map(finding => finding.problem) == [:file_replaced, :file_replaced]
  expect busy.deleted == steady.deleted

  // One on NFS that has no name is examined again, to see whether it's still open.
  expect busy_calls
    <= steady_calls + extra.count(((held, is_closed)) => is_closed and held is :on_nfs)
}

test "a change that's skipped costs no calls" (extra: List<Held>) {
  var machine = worker(extra)
  before = check(machine, skipped: ["/app/lib"])
  machine.write(each("/app/lib", "/app/lib/a.jar", "/app/lib/b.jar", "/app/lib/c.py"))
  expect check(machine, skipped: ["/app/lib"]) == before
}
