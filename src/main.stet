// Tells which of the given processes are running old code.
import cli
import io
import unix { ProcessControl }
import ./app
import ./app_part { Part }
import ./findings { Pid, Process }
import ./host { Host, Linux }
import ./inspect
import ./report
import ./skips

// The tool only looks. It can't change a file or use the network, and it runs nothing but readlink.
claim never uses files except [files.read, host.run_readlink]
claim never uses programs except [host.run_readlink]
claim never uses network except [host.run_readlink]  // Its output comes through a pipe.
claim never uses ProcessControl  // Even `run_readlink` can't signal a process by its id.

// Tells which processes need a restart because their program or a library was replaced.
//
// Exits with 0 if all are current, 1 if any needs a restart, and 3 if none is known to but some are
// UNKNOWN. That covers a process that couldn't be inspected, and one whose program or library
// changed after it started.
//
// With --app, a process also needs a restart if that application was deployed after it started.
data Options {
  pids: Pids,
  apps: List<cli.File>,  // a file or folder that every process gets code from
  skips: List<Text>,     // a file or folder to leave out of the app, such as its cache
} where skips.is_empty() or not apps.is_empty(), "--skip needs --app"

type Pids = List<Pid> where it.size > 0, "name at least one process"

Options is cli.Cli { pids as "PID", apps as "--app PATH", skips as "--skip PATH" }

const app_refused: u8 = 2
const output_lost: u8 = 4

fn exit_code(processes: [Process]) -> u8 {
  // A script sees success only if every process is current, and never misses a restart.
  claim (result == 0) == every process in processes { process.findings.verdict() is :current }
  claim (result == 1) == any process in processes { process.findings.verdict() is :restart }

  if processes.any(process => process.findings.verdict() is :restart) { return 1 }
  if processes.any(process => process.findings.verdict() is :unknown) { 3 } else { 0 }
}

fn inspect_each(ids: [Pid], app_parts: [Part]) -> List<Process> {
  // No process is left out of the report or the exit code. Nor is an id whose process wasn't found.
  claim every id in ids { inspect.find_process(id) called }
  claim not any inspect.find_process(_) returned pid { not is_reported(pid, result) }
  claim not any inspect.find_process(id) failed _ { not is_reported(id, result) }

  // An id is never judged as it was given, since it may be a thread's.
  claim before inspect.inspect(pid, _) { inspect.find_process(_) returned pid }
  claim every process in result {
    process.findings.verdict() is :unknown or inspect.inspect(_, _) returned process
  }

  // Each one is checked against the whole app.
  claim before inspect.inspect(_, parts) { parts == app_parts }

  var pids = Set<Pid>(), unidentified = List<Process>()
  for id in Set.of(ids) {
    invariant not any inspect.find_process(_) returned found { not pids.has(found) }
    invariant not any inspect.find_process(asked) failed _ { not is_reported(asked, unidentified) }
    invariant every process in unidentified { process.findings.verdict() is :unknown }

    pid = inspect.find_process(id) catch e {
      unidentified.push(inspect.unidentified(id, e))
      continue
    }

    pids.add(pid)
  }

  pids.map(pid => inspect.inspect(pid, app_parts))
    + unidentified.filter(process => not pids.has(process.pid))
}

spec fn is_reported(pid: Pid, processes: [Process]) -> Bool {
  any process in processes { process.pid == pid }
}

fn main() -> u8 {
  claim before inspect_each(_, parts) { last app.read(_, _) returned parts }

  options = cli.read<Options>("what-needs-restarting") catch e { return cli.report(e) }
  with Host = Linux {} {
    skipped = skips.find(options.skips)
    app_parts = app.read(options.apps.map(path => "{path.text()}"), skipped) catch refusal {
      io.print_error("what-needs-restarting: {report.describe_refusal(refusal)}")
      return app_refused
    }

    processes = inspect_each(options.pids, app_parts)
    io.write_stdout(report.render(processes)) catch e {
      return io.report(output_lost, "what-needs-restarting: the report was lost: {e}")
    }

    exit_code(processes)
  }
}
