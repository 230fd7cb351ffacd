// What real processes can't easily show. test/app.py has the rest.
import ./app
import ./fake_host { FakeHost, libc, pid }
import ./helpers { fail_each_call }
import ./host { Host }
import ./inspect
import ./report
import ./skips

with Host = FakeHost.new()

// The process's section of the report.
fn section(paths: [Text] = ["/app"], skipped: [Text] = []) -> List<Text> {
  text = report.render([inspect.inspect(pid, app.read(paths, skips.find(skipped)))])
  text.cut_text("\n\n").0.lines().map(line => "{line.trim()}")
}

const current: List<Text> = ["CURRENT  7  app"]

fn restart(lines: [Text]) -> List<Text> { ["RESTART  7  app"] + lines }

fn unknown(lines: [Text]) -> List<Text> { ["UNKNOWN  7  app"] + lines }

fn changed(path: Str) -> Text { "app changed after the process started: {path}" }

test "an app file's change counts from the tick after the start" {
  Host.install(["/app/a.py"])
  Host.write("/app/a.py", 5010ms)
  expect section() == current
  Host.set_ctime("/app/a.py", 5011ms)
  expect section() == unknown([changed("/app/a.py")])
  Host.write("/app/a.py", 5011ms)
  expect section() == restart(["app file written: /app/a.py"])
}

test "a modification time in the future is no change" {
  Host.install(["/app/a.py"])
  Host.files[Host.paths["/app/a.py"]].modified = Moment.epoch() + 1000h
  expect section() == current
}

test "a worker dates from the server that it was forked from" {
  Host.install(["/app/a.py"])
  Host.exec("/bin/app", 8)
  Host.write("/app/a.py")
  Host.fork(8, pid, start_ticks: 9000)
  expect section() == restart(["app file written: /app/a.py"])
}

test "a folder that has changed and can't be listed comes once, under the worse finding" {
  Host.install(["/app/a.py"])
  Host.set_ctime("/app")
  Host.list.answer_next(:failed(:denied))
  expect section() == unknown([changed("/app")])
}

test "an app's worst three findings come first, and the rest are counted" {
  Host.install(["/app/a.py", "/app/b.py", "/app/c.py", "/app/d.py"])
  Host.failures["/app/a.py"] = :denied
  Host.set_ctime("/app/b.py")
  Host.write("/app/d.py")
  expect section() == restart([
    "app file written: /app/d.py",
    changed("/app/b.py"),
    "app couldn't be examined: /app/a.py: access is denied",
  ])

  Host.write("/app/c.py")
  expect section().last_items(2) == [changed("/app/b.py"), "and 1 more"]
}

test "what's skipped gets no line, and isn't counted" {
  code: List<Text> = ["/app/a.py", "/app/b.py", "/app/c.py", "/app/var/d.py"]
  Host.install(code + ["/app/var/private"])
  Host.failures["/app/var/private"] = :denied
  Host.set_ctime("/app/var")
  for path in code { Host.write(path) }
  expect section().last() == "and 3 more"
  expect section(skipped: ["/app/var"])
    == restart(code[..3].map(path => "app file written: {path}"))
  expect section(skipped: code[..3] + ["/app/var"]) == current
}

test "the app's lines follow the process's own, unless its code couldn't be read at all" {
  Host.install(["/app/a.py"])
  Host.write("/app/a.py")
  Host.failures["/proc/7/fd"] = :denied
  expect section()
    == restart(["couldn't read /proc/7/fd: access is denied", "app file written: /app/a.py"])

  Host.failures["/proc/7/maps"] = :denied
  expect section() == unknown(["couldn't read /proc/7/maps: access is denied"])
}

test "a library that's written through another of its links brings no restart" {
  Host.is_root = each(true, false)
  Host.install(["/app/log"])
  Host.paths["/app/libc.so"] = libc
  Host.write("/app/libc.so")
  expect section() == unknown([
    "library is the same file, but changed after the process started: /lib/libc.so",
    changed("/app/libc.so"),
  ])
}

test "an executable that NFS keeps brings no restart when it's written" {
  kept = "/app/.nfs00000000009840e10000002b"
  Host.install([kept])
  Host.files[Host.paths[kept]].is_executable = true
  Host.write(kept)
  expect section() == unknown([changed(kept)])
}

test "a container's library doesn't stand for our file at the same path" {
  Host.is_root = each(true, false)
  Host.processes[pid].container = "/box"
  Host.load("/box/app/lib.so")
  Host.install(["/app/lib.so"])
  expect section() == current
  Host.write("/app/lib.so")
  expect section() == restart(["app file written: /app/lib.so"])
}

test "a container's code is inside a release only if it's in that very folder" {
  Host.is_root = each(true, false)
  Host.install(["/box/release/log", "/release/log"])
  Host.processes[pid].container = "/box"
  Host.load("/box/release/lib.so")
  Host.now = Moment.epoch() + 1m
  Host.link("/app", to: "/release")
  expect section() == restart(["app link switched: /app"])
  Host.link("/app", to: "/box/release")
  expect section() == unknown([changed("/app")])
}

// Puts a new file, with an old modification time, at the path.
fn FakeHost.redeploy(edit self, path: Str) {
  @now = Moment.epoch() + 1m
  _ = @create(path)
}

test "an open file is replaced in a container's volume, and not in its own folder of that name" {
  Host.install(["/app/a.jar", "/box/app/a.jar"])
  Host.processes[pid].container = "/box"
  Host.open("/box/app/a.jar")
  Host.redeploy("/app/a.jar")
  Host.redeploy("/box/app/a.jar")
  expect section(["/app", "/box/app"])
    == restart(["app file replaced: /box/app/a.jar", changed("/app/a.jar")])
}

test "without its name, an open file that was replaced still isn't current" {
  Host.install(["/app/a.jar"])
  Host.open("/app/a.jar")
  Host.redeploy("/app/a.jar")
  Host.has_readlink = false
  expect section() == unknown([changed("/app/a.jar")])
}

// Puts a link in place of a file that the process has open. Both are older than the process.
fn FakeHost.replace_with_link(edit self, path: Str) {
  @install([path, "/store/new"])
  @open(path)
  @link(path, to: "/store/new")
}

test "a link that has taken an open file's place counts if it's named itself" {
  Host.replace_with_link("/app/a.jar")
  expect section(["/app/a.jar"]) == restart(["app file replaced: /app/a.jar"])
}

test "a link in an open file's place that can't be followed leaves only the holder in doubt" {
  Host.replace_with_link("/app/a.jar")
  Host.failures["/store/new"] = :denied
  expect section() == unknown(["app couldn't be examined: /app/a.jar: access is denied"])
  Host.processes[pid].descriptors.clear()
  expect section() == current
}

test "a link in an open file's place is skipped with its folder, and not with what it leads to" {
  Host.replace_with_link("/app/var/a.jar")
  expect section(skipped: ["/app/var"]) == current
  expect section(skipped: [each("/store", "/app/var/a.jar")])
    == restart(["app file replaced: /app/var/a.jar"])
}

test "a library that's also open keeps its own rules when it's replaced" {
  Host.install(["/app/lib.so", "/store/new"])
  Host.load("/app/lib.so")
  Host.open_by_name("/app/lib.so")
  if each(true, false) {
    Host.link("/app/lib.so", to: "/store/new")
  } else {
    _ = Host.create("/app/lib.so")
  }

  expect section() == restart(["library replaced: /app/lib.so"])
}

test "a container's deleted file isn't ours, unless its path can't be looked up there" {
  Host.install(["/app/a.jar"])
  Host.processes[pid].container = "/box"
  Host.open("/box/app/a.jar")
  Host.remove("/box/app/a.jar")
  expect section() == current
  Host.failures["/proc/7/root/app/a.jar"] = :other
  expect section() == restart(["app file replaced: /app/a.jar"])
}

test "the other hard links of what has replaced a container's file aren't replacements" {
  Host.install(["/box/app/a.jar", "/box/app/lib/log"])
  Host.processes[pid].container = "/box"
  Host.open("/box/app/a.jar")
  replacement = Host.create("/box/app/a.jar")
  for path in ["/box/app/b.jar", "/box/app/lib/a.jar"] { Host.paths[path] = replacement }
  expect section(["/box/app"]) == restart(["app file replaced: /box/app/a.jar"])
}

test "if a container's old file is still linked, each link of the new one is a replacement" {
  Host.install(["/box/app/a.jar"])
  Host.processes[pid].container = "/box"
  Host.open("/box/app/a.jar")
  Host.paths["/kept"] = Host.paths["/box/app/a.jar"]
  Host.redeploy("/box/app/a.jar")
  Host.paths["/box/app/b.jar"] = Host.paths["/box/app/a.jar"]
  expect section(["/box/app"])
    == restart(["app file replaced: /box/app/a.jar", "app file replaced: /box/app/b.jar"])
}

test "whichever call fails, a process whose app has changed isn't current" {
  var machine = FakeHost.new()
  machine.install(["/releases/1/sub/a.jar"])
  machine.open("/releases/1/sub/a.jar")
  machine.link("/app", to: "releases/1")
  machine.now = Moment.epoch() + 1m
  match each("link", "file", "folder") {
    "link" => machine.link("/app", to: "releases/1")
    "file" => machine.redeploy("/releases/1/sub/a.jar")
    else => machine.set_ctime("/releases")
  }

  // The first call looks the path up, and if that fails there's no report.
  for (_, process) in fail_each_call(machine, pid, ["/app"], first_call: 2) {
    expect process.findings.verdict() is not :current
  }
}
