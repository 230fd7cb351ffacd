// Lists the files that a process has mapped.
import cli
import io
import system
import ./maps

// Lists the files that a process has mapped.
data Options { pid: Size }

Options is cli.Cli { pid as "PID" }

fn main() -> u8 {
  options = cli.read<Options>("what-needs-restarting") catch e { return cli.report(e) }
  text = system.decode_file_name(io.read("/proc/{options.pid}/maps"))
  for file in maps.parse(text) { Console.print(file.name) }
  0
}
