// Reads /proc/PID/stat.

const kernel_thread_flag = 0x20_0000  // PF_KTHREAD
const tick = 10ms                     // USER_HZ

// The positions of the fields that follow the command's name.
const state_field = 0
const flags_field = 6
const start_field = 19

// `start_ticks` counts from boot. It tells a process from a later one that's given the same id.
pub data Status { command: Text, is_zombie: Bool, is_kernel_thread: Bool, start_ticks: Int }

// The kernel rounds down, so this adds a tick. A file that's newer is surely newer than the
// process.
pub fn Status.started_by(self, boot_time: Moment) -> Moment {
  boot_time + tick * @start_ticks + tick
}

// A process chooses its own name, which may contain spaces, parentheses and line feeds.
pub fn parse(text: Str) -> Status? {
  (_, some(after_pid)) = text.cut('(') else return none
  (command, some(rest)) = after_pid.cut_last(')') else return none
  fields = rest.words().list()
  flags = try (try fields.get(flags_field)).parse_digits(10)

  Status {
    command,
    is_zombie: fields[state_field] is "Z" | "X",
    is_kernel_thread: (flags & kernel_thread_flag) != 0,
    start_ticks: try (try fields.get(start_field)).parse_digits(10),
  }
}

test "a name can't pose as the fields that follow it" {
  command = each("sleep", "a) Z 1 (b", "two\nlines", "")
  expect parse("7 ({command}) S 1 7 7 0 -1 4194304 90 0 0 0 0 0 0 0 20 0 1 0 5150 2990080 1\n")
    == Status { command, is_zombie: false, is_kernel_thread: false, start_ticks: 5150 }
}

test "a process that has exited is a zombie, even as it's being reaped" {
  state = each("Z", "X")
  expect parse("7 (a) {state} 1 7 7 0 -1 4227084 0 0 0 0 0 0 0 0 20 0 1 0 9 0")?.is_zombie == true
}

expect parse("2 (kthreadd) S 0 0 0 0 -1 2129984 0 0 0 0 0 0 0 0 20 0 1 0 3 0")?.is_kernel_thread
  == true

expect parse("7 (a) S 1 7 7 0 -1 4194304") is none
expect parse("") is none
