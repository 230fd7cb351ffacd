// Reads /proc/PID/stat and /proc/PID/status.
import ./findings { Pid }

const forked_flag = 0x40              // PF_FORKNOEXEC
const kernel_thread_flag = 0x20_0000  // PF_KTHREAD
const tick = 10ms                     // USER_HZ

// The positions of the fields that follow the command's name.
const state_field = 0
const parent_field = 1
const flags_field = 6
const start_field = 19
const stack_field = 25

// - `is_forked` is true if the process hasn't called exec since it was forked.
// - `start_ticks` counts from boot. It tells a process from a later one that's given the same id.
// - `stack` is an address that exec chooses and fork keeps. It's 0 if we may not see it.
pub data Status {
  command: Text,
  parent: Int,
  is_zombie: Bool,
  is_kernel_thread: Bool,
  is_forked: Bool,
  start_ticks: Int,
  stack: u64,
}

// The kernel rounds down, so this adds a tick. A file that's newer is surely newer than the
// process.
pub fn Status.started_by(self, boot_time: Moment) -> Moment {
  boot_time + tick * @start_ticks + tick
}

// A process chooses its own name, which may contain spaces, parentheses and line feeds.
pub fn parse(text: Str) -> Status? {
  (_, some(after_pid)) = text.cut('(') else return none
  (command, some(rest)) = after_pid.cut_last(')') else return none
  fields = rest.words().list()
  flags = try (try fields.get(flags_field)).parse_digits(10)

  Status {
    command,
    parent: try fields[parent_field].parse_digits(10),
    is_zombie: fields[state_field] is "Z" | "X",
    is_kernel_thread: (flags & kernel_thread_flag) != 0,
    is_forked: (flags & forked_flag) != 0,
    start_ticks: try (try fields.get(start_field)).parse_digits(10),
    stack: try (try fields.get(stack_field)).to_u64(),
  }
}

// Finds the id of a thread's process in its status file, where a line feed in a name is escaped.
pub fn parse_process_id(text: Str) -> Pid? {
  (_, some(rest)) = text.cut_text("\nTgid:") else return none
  Pid.of(try rest.cut('\n').0.trim().parse_digits(10))
}

test "a thread's name can't pose as its process's id" {
  name = each("a", "Tgid:\t1", `\nTgid:` + "\t1", "\rTgid:\t1")
  expect parse_process_id("Name:\t{name}\nUmask:\t0022\nTgid:\t7\nNgid:\t0\nPid:\t9\n") == 7
}

// The kernel says this of a thread that has just gone.
expect parse_process_id("Name:\ta\nTgid:\t0\n") is none

fn sample(command: Str = "a", state: Str = "S", flags: Int = 4_194_304) -> Status? {
  parse(
    "7 ({command}) {state} 3 7 7 0 -1 {flags} 90 0 0 0 0 0 0 0 20 0 1 0 5150 9 8 7 6 5 4096 0\n"
  )
}

test "a name can't pose as the fields that follow it" {
  command = each("sleep", "a) Z 1 (b", "two\nlines", "")
  expect sample(command) == Status {
    command,
    parent: 3,
    is_zombie: false,
    is_kernel_thread: false,
    is_forked: false,
    start_ticks: 5150,
    stack: 4096,
  }
}

test "a process that has exited is a zombie, even as it's being reaped" {
  expect sample(state: each("Z", "X"))?.is_zombie == true
}

expect sample(flags: 2_129_984)?.is_kernel_thread == true
expect sample(flags: 4_194_368)?.is_forked == true

expect parse("7 (a) S 1 7 7 0 -1 4194304") is none
expect parse("") is none

test "reads a real kernel's line, and no damage to it brings a panic" (
  at: u8,
  cut: u8,
  noise: Text,
) {
  line = "3977 (bash) S 3952 3952 1564 0 -1 4194368 83 0 0 0 0 0 0 0 20 0 1 0 51227 4726784 356 "
    + "18446744073709551615 94360201871360 94360202660765 140723517408272 0 0 0 65536 0 81922 1 0 "
    + "0 17 0 0 0 0 0 0 94360202894064 94360202942308 94361133314048 140723517414214 0\n"
  real = parse(line) else panic("the sample is valid")
  expect (real.parent, real.is_forked, real.start_ticks) == (3952, true, 51_227)
  expect real.stack == 140_723_517_408_272

  damaged = parse("{line.first_bytes(at)}{noise}{line.last_bytes(cut)}") else return
  _ = damaged.started_by(Moment.epoch())
}
