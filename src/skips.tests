import ./app
import ./fake_host { FakeHost }

with Host = FakeHost.new()

fn skipped(paths: [Text], apps: [Text] = ["/app"]) -> List<Text> {
  Set.of(app.read(apps, find(paths)).filter(part => part.is_skipped).map(part => part.path)).keys()
}

test "a skip covers whole names, however it's spelled" {
  Host.install(["/app/var/a.py", "/app/var.py", "/app/various/b.py", "/app/lib/var/c.py"])
  Host.link("/cache", to: "app/var")
  path = each("/app/var", "app//var/", "/app/lib/../var/.", "/cache")
  expect skipped([path]) == ["/app/var", "/app/var/a.py"]
}

test "a skip that covers the whole app is refused, but one for its only file isn't" {
  Host.install(["/app/a.py"])
  expect skipped(["app/"]) fails :all_skipped("/app", "app/")
  expect skipped(["/app/a.py", "/"]) fails :all_skipped("/app", "/")
  expect skipped(["/app/a.py"]) == ["/app/a.py"]
}

test "a path that leads nowhere, or can't be looked up, skips nothing" {
  Host.install(["/app/var/a.py"])
  Host.link("/private", to: "app")
  Host.link("/dangling", to: "app/none")
  Host.failures["/private"] = :denied
  expect skipped([each("", "/app/none", "/app/*", "/none/../app", "/dangling", "/private")]) == []
}

test "a skipped file doesn't stand for its other links" {
  Host.install(["/app/a.py"])
  Host.paths["/app/b.py"] = Host.paths["/app/a.py"]
  expect skipped(["/app/b.py"]) == ["/app/b.py"]
}

test "a skipped folder doesn't stand for a bind mount of it" {
  Host.install(["/app/lib/a.py", "/app/var/a.py"])
  Host.bind_mounts["/app/lib"] = Host.paths["/app/var"]
  expect skipped(["/app/var"]) == ["/app/var", "/app/var/a.py"]
}

test "a link that leads to the app is never skipped" {
  Host.install(["/deploy/1/a.py", "/2/a.py"])
  Host.link("/deploy/inner", to: "1")
  Host.link("/deploy/outer", to: "../2")
  expect skipped(["/deploy"], ["/deploy/outer"]) == ["/deploy"]

  both: List<Text> = ["/deploy/outer", "/deploy/inner"]
  expect skipped(["/deploy"], both) fails :all_skipped("/deploy/inner", _)
  expect skipped(["/deploy/outer"], ["/deploy/outer"]) fails :all_skipped(_, _)
}

test "an app that couldn't be reached isn't skipped, since it may be anywhere" {
  Host.install(["/deploy/log", "/2/a.py"])
  Host.link("/deploy/current", to: "../2")
  Host.link_target.answer_next(:failed(:other))
  expect skipped(["/deploy"], ["/deploy/current"]) == []
}

test "a file is skipped even if it's replaced while it's looked up" {
  Host.install(["/app/settings.php"])
  Host.events[each(1..12)] = :replace("/app/settings.php")
  expect skipped(["/app/settings.php"]) == ["/app/settings.php"]
}
