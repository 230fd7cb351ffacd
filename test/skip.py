#!/usr/bin/env -S python3 -B
"""Writes below an application's folder under real processes, and checks what --skip leaves out."""
import os
import re
import unittest

from harness import CHANGED, LIBRARY, AppCase, all_skipped, check, outlast_clock_tick, refusal, replace, without


def written(*names):
    return [f"app file written: D/app/{name}" for name in names]


class Skip(AppCase):
    def assert_refused(self, pid, app, skip, *others):
        app, skip = os.path.join(self.folder, app), os.path.join(self.folder, skip)
        self.assertEqual(refusal(*others, "--app", app, "--skip", skip, pid), all_skipped(app, skip))

    def test_whole_app(self):
        self.shell("touch app/main.py; ln -s app alias")
        pid = self.launch(cwd=self.app)
        for change in "true", "echo new > app/main.py":
            self.shell(change)
            for path in "app", "app/", self.folder, "/", "alias", f"/proc/{pid}/cwd", f"/proc/{pid}/root":
                self.assert_refused(pid, "app", path)
            self.assert_refused(pid, f"/proc/{pid}/cwd", "app")
            self.assert_refused(pid, "app/main.py", "alias/main.py")
            self.assert_app(pid, ["app"], "CURRENT", skip=["app/main.py"])

    def test_one_whole_app_among_others(self):
        self.shell("mkdir app/var; touch app/main.py app/var/b.py")
        self.assert_refused(self.launch(), "app/var/b.py", "app/var", "--app", self.app, "--skip", self.app / "main.py")

    def test_first_refused_app_is_named_with_the_first_skip_that_covers_it(self):
        self.shell("mkdir a b")
        pid = self.launch()
        a, b, top = self.folder / "a", self.folder / "b", f"{self.folder}/"
        self.assertEqual(refusal("--app", b, "--app", a, "--skip", a, "--skip", top, "--skip", b, pid),
                         all_skipped(b, top))
        self.assertEqual(refusal("--app", a, "--app", self.folder / "none", "--skip", a, pid), all_skipped(a, a))

    def test_whole_app_behind_a_switched_link(self):
        self.shell("mkdir -p var r/1 r/2; ln -s ../r/1 var/current")
        pid = self.launch()
        self.shell("ln -sfn ../r/2 var/current")
        self.assert_app(pid, ["var/current"], "RESTART", "app link switched: D/var/current", skip=["var"])
        for path in "r", "var/current":
            self.assert_refused(pid, "var/current", path)

    def test_cache_and_uploads(self):
        self.shell("mkdir -p app/var/cache app/uploads")
        pid = self.launch()
        self.shell("cd app; echo new > var/cache/t.php; echo new > uploads/cat.jpg; chmod +x uploads/cat.jpg")
        self.assert_app(pid, ["app"], "RESTART", *written("uploads/cat.jpg", "var/cache/t.php"))
        self.assert_app(pid, ["app"], "RESTART", *written("uploads/cat.jpg"), skip=["app/var"])
        self.assert_app(pid, ["app"], "CURRENT", skip=["app/var", "app/uploads"])
        self.assertEqual(self.report([pid], "app", skip=["app/var", "app/uploads"]), self.report([pid]))

    def test_whole_names(self):
        names = "main.py shop.py var.py var/a.php var/b.php various/c.php"
        self.shell(f"cd app; mkdir var various; touch {names}")
        pid = self.launch()
        self.shell(f"cd app; for name in {names}; do echo new > $name; done")
        self.assert_app(pid, ["app"], "RESTART", *written("main.py", "shop.py", "var.py"), "and 1 more",
                        skip=["app/var"])

    def test_renamed_folder_and_single_file(self):
        self.shell("mkdir -p app/uploads/t; touch app/settings.php")
        pid = self.launch()
        self.shell("mv app/uploads/t app/uploads/u; sleep 0.05; chmod 700 app/uploads")
        self.assert_app(pid, ["app"], "UNKNOWN", f"{CHANGED}: D/app/uploads", f"{CHANGED}: D/app/uploads/u")
        self.assert_app(pid, ["app"], "CURRENT", skip=["app/uploads"])
        self.shell("echo new > app/settings.php")
        self.assert_app(pid, ["app"], "CURRENT", skip=["app/uploads", "app/settings.php"])

    def test_links_and_relative_paths(self):
        self.shell("mkdir -p releases/1/var; ln -s releases/1 current")
        pid = self.launch()
        self.shell("echo new > releases/1/var/t.php")
        self.assert_app(pid, ["current"], "RESTART", "app file written: D/releases/1/var/t.php")
        for path in "current/var", "releases/1/var/":
            self.assert_app(pid, ["current"], "CURRENT", skip=[path])
        current = self.folder / "current"
        code, _ = check("--app", current, "--skip", "var", pid, prefix=["env", "-C", current])
        self.assertEqual(code, 0)

    def test_paths_through_proc(self):
        self.shell("mkdir app/var")
        pid = self.launch(cwd=self.app)
        self.shell("touch app/var/t.php app/settings.php")
        spellings = [self.app, f"/proc/{pid}/cwd", f"/proc/{pid}/root{self.app}"]
        for app in spellings:
            for other in spellings:
                self.assert_app(pid, [app], "CURRENT", skip=[f"{other}/var", f"{other}/settings.php"])
        self.shell("ln app/settings.php app/main.py")
        self.assert_app(pid, ["app"], "RESTART", *written("main.py", "settings.php"),
                        skip=["app/var", f"/proc/{pid}/cwd/settings.php"])

    def test_folder_that_cannot_be_listed(self):
        (self.app / "private").mkdir(0)
        self.addCleanup((self.app / "private").chmod, 0o700)
        ordinary = without("dac_override", "dac_read_search")
        pid = self.launch()
        for skip in [], ["app/private/below"]:
            self.assert_app(pid, ["app"], "UNKNOWN", "app couldn't be examined: D/app/private: access is denied",
                            skip=skip, prefix=ordinary)
        for path in "app/private", "app/private/":
            self.assert_app(pid, ["app"], "CURRENT", skip=[path], prefix=ordinary)

    def test_replaced_jar_still_holds_space(self):
        self.shell("mkdir app/var")
        jar = self.scratch("app/var/a.jar", 8192)
        pid = self.launch("open", jar)
        replace(jar)
        code, report = self.report([pid], "app", skip=["app/var"])
        self.assertEqual((code, [re.sub(" +", " ", line) for line in report]), (0, [
            f"CURRENT {pid} holder",
            "",
            " SPACE DELETED FILE HELD BY",
            f"8.0 KiB D/app/var/a.jar {pid}",
            "",
            "0 to restart, 0 unknown, 1 current.",
            "Deleted files hold 8.0 KiB (8,192 bytes) of disk space.",
        ]))

    def test_path_that_leads_nowhere(self):
        self.shell("touch app/main.py; ln -s loop app/loop")
        pid = self.launch()
        self.shell("echo new > app/main.py")
        plain = check("--app", self.app, pid)
        self.assertEqual(plain[0], 1)
        for path in f"{self.app}/none", f"{self.app}/*.py", "", "-", "loop", "none/..", "main.py/", "main.py/..":
            self.assertEqual(check("--app", self.app, "--skip", path, pid, prefix=["env", "-C", self.app]), plain, path)

    def test_no_app(self):
        self.assertIn("--skip needs --app", refusal("--skip", self.app / "var", self.launch()))

    def test_daemon(self):
        self.shell("mkdir app/var; touch app/main.py")
        parent = self.launch()
        pid = self.fork(parent)
        self.processes[parent].kill()
        self.processes[parent].wait()
        outlast_clock_tick()
        self.assert_app(pid, ["app"], "CURRENT")
        self.shell("echo new > app/var/t.php")
        self.assert_app(pid, ["app"], "CURRENT", skip=["app/var"])
        self.shell("echo new > app/main.py")
        self.assert_app(pid, ["app"], "RESTART", *written("main.py"), skip=["app/var"])

    def test_skipped_working_folder_is_still_inside_the_app(self):
        self.shell("mkdir -p releases/1/var/cache; ln -s releases/1 current")
        pid = self.launch(cwd=self.folder / "current/var/cache")
        self.shell("ln -s releases/1 t; mv -T t current")
        for skip in [], ["current/var"]:
            self.assert_app(pid, ["current"], "UNKNOWN", f"{CHANGED}: D/current", skip=skip)
        self.assert_refused(pid, "current", "current")

    def test_link_out_of_a_skipped_folder_is_still_judged(self):
        self.shell("mkdir deploy")
        pid = self.launch()
        self.shell("ln -s ../app deploy/current")
        self.assert_app(pid, ["deploy/current"], "RESTART", "app link switched: D/deploy/current", skip=["deploy"])
        self.assert_refused(pid, "deploy/current", "app", "--skip", self.folder / "deploy")

    def test_library_keeps_its_own_rules(self):
        self.shell("mkdir app/var")
        library = self.install(LIBRARY, "app/var/lib.so")
        pid = self.launch("load", library)
        replace(library)
        self.assert_app(pid, ["app"], "RESTART", "library replaced: D/app/var/lib.so", skip=["app/var"])

    def test_name_that_is_not_utf8(self):
        folder = os.fsdecode(b"app/\xff\n")
        (self.folder / folder).mkdir()
        pid = self.launch()
        (self.folder / folder / "a.py").touch()
        self.assert_app(pid, ["app"], "CURRENT", skip=[folder])


unittest.main()
