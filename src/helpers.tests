// What several files of tests share, besides the fake machine.
import ./app
import ./fake_host { FakeHost }
import ./findings { Pid, Process }
import ./host { Host }
import ./inspect
import ./space { Space }

// The processes of a drawn history.
pub table Who | pid: Pid {
  first       | 7
  second      | 8
  third       | 9
}

// The deleted files that the fake's own process holds.
pub fn held_space() -> List<(Text, Space)> {
  inspect.inspect(fake_host.pid).findings.deleted.map(file => (file.path, file.space))
}

// Inspects a process once for each call that it takes, with just that call failing, and returns
// each call's number with the result. The last number is past the end, so nothing fails there.
pub fn fail_each_call(
  machine: FakeHost,
  pid: Pid,
  apps: [Text] = [],
  first_call: Int = 1,
) -> List<(Int, Process)> {
  var results = List<(Int, Process)>()
  for call in first_call..1000 {
    var failing = copy machine
    failing.events[call] = :fail_once
    process = with Host = edit failing { inspect.inspect(pid, app.read(apps)) }
    results.push((call, process))
    if failing.call_count < call { break }
  }

  results
}
