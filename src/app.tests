import ./fake_host { FakeHost }

with Host = FakeHost.new()

fn stock(paths: [Text]) -> List<Text> {
  lines = read(paths).map(part => match part.seen {
    :file(_) => "file {part.path}"
    :folder(_) => "folder {part.path}"
    :link(_, _) => "link {part.path}"
    :code_link(_, _) => "code link {part.path}"
    :unexamined(reason) => "{reason.name} {part.path}"
  })

  Set.of(lines).keys()
}

fn files(paths: [Text]) -> List<Text> {
  read(paths).filter(part => part.seen is :file(_)).map(part => part.path)
}

test "a file with a code name is found at any depth" {
  name = each("a.so", "a.so.1.2", "a.py", "a.js", "a.mjs", "a.cjs", "a.rb", "a.pl", "a.pm", "a.php")
  Host.install(["/app/{name}", "/app/x/y/{name}"])
  expect files(["/app"]) == ["/app/{name}", "/app/x/y/{name}"].sorted()
}

test "Java's files, shell scripts and executables are code" {
  Host.install(["/app/a.class", "/app/a.jar", "/app/a.sh", "/app/a.war", "/app/run"])
  Host.files[Host.paths["/app/run"]].is_executable = true
  expect files(["/app"]) == ["/app/a.class", "/app/a.jar", "/app/a.sh", "/app/a.war", "/app/run"]
}

test "a file that doesn't look like code counts only if --app names it" {
  path = "/app/" + each("log", "a.pyc", "a.json", "a.sock", "py", "a.PY", "a.so.d/notes")
  Host.install([path])
  expect files(["/app"]).is_empty()
  expect files([path]) == [path]
}

test "only a regular file is code" {
  Host.install(["/app/a.py"])
  kind: system.FileKind = each(:link, :pipe, :socket, :char_device)
  Host.files[Host.paths["/app/a.py"]].kind = kind
  expect files(["/app"]).is_empty()
}

test "a path that leads to no regular file or folder is refused" {
  Host.install(["/app/pipe", "/app/private"])
  Host.files[Host.paths["/app/pipe"]].kind = :pipe
  Host.failures["/app/private"] = :denied
  expect read(["/app", "/none"]) fails :not_found("/none", :missing)
  expect read(["/app/pipe"]) fails :not_found(_, :not_file)
  expect read(["/app/private"]) fails :not_found(_, :denied)
}

test "what can't be examined is noted, and what vanishes is passed over" {
  Host.install(["/app/a.py", "/app/notes", "/app/z.py"])
  Host.failures["/app/a.py"] = :missing
  Host.failures["/app/notes"] = :denied
  expect stock(["/app"]).last_items(3) == ["folder /app", "denied /app/notes", "file /app/z.py"]
}

test "a folder that vanishes before it's listed is passed over, unless it's the app" {
  Host.install(["/app/sub/a.py"])
  reason = each(FsError.missing, FsError.not_folder)
  Host.list.answer_next(:ok(["sub"]))
  Host.list.answer_next(:failed(reason))
  expect stock(["/app"]).last_items(2) == ["folder /app", "folder /app/sub"]

  Host.list.answer_next(:failed(reason))
  expect stock(["/app"]).last_items(2) == ["folder /app", "{reason.name} /app"]
}

test "each link and folder on the way is noted, under its resolved path" {
  Host.install(["/opt/releases/1/a.py", "/srv/log"])
  Host.link("/srv/app", to: "../opt/./current/")
  Host.link("/opt/current", to: "/opt/releases/1")
  expect stock([each("/srv/app", "srv//app/../1/.", "/../srv/app")]) == [
    "folder /",
    "folder /opt",
    "link /opt/current",
    "folder /opt/releases",
    "folder /opt/releases/1",
    "file /opt/releases/1/a.py",
    "folder /srv",
    "link /srv/app",
  ]
}

test "a link that's switched while it's followed leaves the app unexamined" {
  Host.install(["/1/a.py", "/2/a.py"])
  Host.link("/app", to: "1")
  (target, last) = each(("2", "changed /2"), ("3", "missing /3"))
  Host.link_target.answer_next(:ok(target))
  expect stock(["/app"]).has(last)
}

test "a loop that appears on the way isn't followed forever" {
  Host.install(["/1/a.py"])
  Host.link("/app", to: "1")
  Host.link("/loop", to: "loop")
  Host.link_target.answer_next(:ok("loop"))
  expect stock(["/app"]).has("invalid /loop")
}
