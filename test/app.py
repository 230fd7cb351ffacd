#!/usr/bin/env -S python3 -B
"""Deploys applications under real processes, and checks what --app says."""
import ctypes
import os
import re
import sys
import unittest

from harness import CHANGED, HOLDER, LIBRARY, UNPRIVILEGED, AppCase, check, refusal, replace, without

PR_SET_CHILD_SUBREAPER = 36

MAIN = """
import os, sys, shop
log = open(os.path.dirname(__file__) + "/log", "w")
print("ready", flush=True)
sys.stdin.read()
"""


class App(AppCase):
    def test_python_module_rewritten(self):
        (self.app / "main.py").write_text(MAIN)
        self.shell("echo 'price = 1' > app/shop.py")
        first = self.launch("-E", self.app / "main.py", program=sys.executable)
        self.assertTrue((self.app / "__pycache__").is_dir())
        self.shell("echo line >> app/log; rm app/log; echo line > app/log")
        self.assert_app(first, ["app"], "CURRENT")
        self.assertEqual(self.report([first], "app"), self.report([first]))

        self.shell("echo 'price = 2' > app/shop.py")
        self.assert_app(first, ["app"], "RESTART", "app file written: D/app/shop.py")
        second = self.launch("-E", self.app / "main.py", program=sys.executable)
        code, report = self.report([first, second], "app")
        self.assertEqual((code, report[0].split()[:2], report[2].split()[:2]),
                         (1, ["RESTART", str(first)], ["CURRENT", str(second)]))
        self.assertEqual(self.report([first, second])[0], 0)

    def lay_out_releases(self):
        self.shell("mkdir -p releases/1/work releases/2; ln -s releases/1 current;"
                   "cp $HOLDER releases/1/server; cp $HOLDER releases/2/server")

    def assert_switch_and_back(self, pid, *apps):
        self.shell("ln -s releases/2 t; mv -T t current")
        for app in apps:
            self.assert_app(pid, [app], "RESTART", "app link switched: D/current")
        self.shell("ln -s releases/1 t; mv -T t current")
        for app in apps:
            self.assert_app(pid, [app], "UNKNOWN", f"{CHANGED}: D/current")

    def test_link_switched_under_the_program(self):
        self.lay_out_releases()
        pid = self.launch(program=self.folder / "current/server")
        self.assert_app(pid, ["current"], "CURRENT")
        self.assert_switch_and_back(pid, "current", "current/server")

    def test_link_switched_under_the_working_folder(self):
        self.lay_out_releases()
        for folder in "current", "current/work":
            self.assert_switch_and_back(self.launch(cwd=self.folder / folder), "current")

    def test_link_switched_between_releases_that_share_the_program(self):
        self.lay_out_releases()
        self.shell("ln -f releases/1/server releases/2/server")
        self.assert_switch_and_back(self.launch(program=self.folder / "current/server"), "current")

    def test_link_that_two_paths_share_comes_under_its_worse_finding(self):
        self.lay_out_releases()
        pid = self.launch(program=self.folder / "current/server")
        self.shell("ln -s releases/1 t; mv -T t current")
        for apps in ["current", "current/work"], ["current/work", "current"]:
            self.assert_app(pid, apps, "RESTART", "app link switched: D/current")

    def test_link_switched_below_the_app_counts_only_if_it_is_named(self):
        self.shell("mkdir app/1 app/2; ln -s 2 app/current")
        pid = self.launch()
        self.shell("ln -sfn 1 app/current")
        self.assert_app(pid, ["app"], "CURRENT")
        self.assert_app(pid, ["app", "app/current"], "RESTART", "app link switched: D/app/current")

    def test_library_link_switched(self):
        self.shell("cp $LIBRARY libfoo.so.1.2; ln -s libfoo.so.1.2 libfoo.so.1")
        pid = self.launch("load", self.folder / "libfoo.so.1")
        self.shell("cp $LIBRARY libfoo.so.1.3; ln -sf libfoo.so.1.3 libfoo.so.1")
        self.assert_app(pid, ["libfoo.so.1"], "RESTART",
                        "app link switched: D/libfoo.so.1", "app file written: D/libfoo.so.1.3")

    def install_old_jar(self):
        self.shell("echo new > staged; touch -d '1 year ago' staged; mv staged app/a.jar")

    def test_jar_replaced(self):
        jar = self.scratch("app/a.jar", 8192)
        holder, other = self.launch("open", jar), self.launch()
        self.install_old_jar()
        code, report = self.report([other, holder], "app")
        self.assertEqual(code, 1)
        self.assertEqual([re.sub(" +", " ", line) for line in report], [
            f"RESTART {holder} holder",
            " app file replaced: D/app/a.jar",
            f"UNKNOWN {other} holder",
            f" {CHANGED}: D/app/a.jar",
            "",
            " SPACE DELETED FILE HELD BY",
            f"8.0 KiB D/app/a.jar {holder}",
            "",
            "1 to restart, 1 unknown, 0 current.",
            "Deleted files hold 8.0 KiB (8,192 bytes) of disk space.",
        ])

    def test_jar_replaced_while_it_is_linked_elsewhere(self):
        self.shell("echo old > app/a.jar; ln app/a.jar kept")
        pid = self.launch("open", self.app / "a.jar")
        self.install_old_jar()
        self.shell("ln app/a.jar app/b.jar")
        self.assert_app(pid, ["app"], "RESTART", "app file replaced: D/app/a.jar", f"{CHANGED}: D/app/b.jar")
        self.shell("rm app/b.jar; ln -f kept app/a.jar")
        self.assert_app(pid, ["app"], "UNKNOWN", f"{CHANGED}: D/app/a.jar")

    def test_unlinked_and_linked_jars_replaced_with_readlink_and_without(self):
        jars = [self.scratch(f"app/{name}", 8192) for name in ("a.jar", "b.jar")]
        self.shell("ln app/b.jar kept")
        pid = self.launch("open", jars[0], "open", jars[1])
        self.shell("for jar in app/*.jar; do echo new > staged; touch -d 2020-01-01 staged; mv staged $jar; done")
        for prefix, verdict, finding, listed in [
            ([], "RESTART", "app file replaced", "D/app/a.jar"),
            (["env", f"PATH={self.folder}"], "UNKNOWN", CHANGED, f"/proc/{pid}/fd/3"),
        ]:
            self.assert_app(pid, ["app"], verdict, f"{finding}: D/app/a.jar", f"{finding}: D/app/b.jar", prefix=prefix)
            _, report = self.report([pid], "app", prefix=prefix)
            self.assertEqual([row.split() for row in report[5:-3]], [["8.0", "KiB", listed, str(pid)]])
            self.assertEqual(report[-1], "Deleted files hold 8.0 KiB (8,192 bytes) of disk space.")

    def test_jar_that_was_moved_away_before_it_was_deleted(self):
        self.shell("mkdir new; touch app/a.jar new/a.jar")
        pid = self.launch("open", self.app / "a.jar")
        self.shell("mv app app.old; mv new app; rm -r app.old")
        self.assert_app(pid, ["app"], "UNKNOWN", f"{CHANGED}: D/app")
        self.shell("mkdir app/logs")
        self.assert_app(pid, ["app"], "CURRENT")

    def test_jar_replaced_by_a_release_that_was_staged_before_the_start(self):
        self.shell("mkdir new; touch new/a.jar app/log")
        jar = self.scratch("app/a.jar", 8192)
        holder, logger = pids = self.launch("open", jar), self.launch("open", self.app / "log")
        self.shell("rm -r app; mv new app; mkdir app/logs; touch app/log")
        self.assert_app(holder, ["app"], "RESTART", "app file replaced: D/app/a.jar")
        self.assert_app(logger, ["app"], "CURRENT")

        report, plain = self.report(pids, "app")[1], self.report(pids)[1]
        self.assertEqual(report[3:-2] + report[-1:], plain[2:-2] + plain[-1:])
        self.assertIn("(8,192 bytes)", report[-1])
        for pid in pids:
            self.assert_app(pid, ["app"], "CURRENT", skip=["app/a.jar"])
        self.assert_app(self.launch("open", jar), ["app"], "CURRENT")

    def test_jar_replaced_by_a_link(self):
        self.shell("touch app/a.jar app/notes.txt a-2.jar notes-2.txt")
        pid = self.launch("open", self.app / "a.jar", "open", self.app / "notes.txt")
        other = self.launch()
        self.shell("ln -sfn ../a-2.jar app/a.jar; ln -sfn ../notes-2.txt app/notes.txt")
        self.assert_app(pid, ["app"], "RESTART", "app file replaced: D/app/a.jar")
        self.assert_app(other, ["app"], "CURRENT")
        for target in "../none", "../a-2.jar/below", "a.jar", "..", "/dev/null":
            self.shell(f"rm app/a.jar; ln -s {target} app/a.jar")
            self.assert_app(pid, ["app"], "CURRENT")
        self.shell("rm app/a.jar")
        self.assert_app(pid, ["app"], "CURRENT")

    def test_replaced_jars_in_an_app_that_is_named_through_proc(self):
        self.shell("mkdir new; touch new/a.jar app/a.jar; ln -s a.jar new/b.jar; ln app/a.jar app/b.jar")
        pid = self.launch("open", self.app / "a.jar", "open", self.app / "b.jar")
        self.shell("rm -r app; mv new app; mkdir app/logs")
        for root in "", f"/proc/{pid}/root":
            self.assert_app(pid, [f"{root}{self.app}"], "RESTART",
                            f"app file replaced: {root}D/app/a.jar", f"app file replaced: {root}D/app/b.jar")

    def test_real_name_that_ends_in_deleted(self):
        pid = self.launch("open", self.scratch("app/a.jar (deleted)", 1))
        self.install_old_jar()
        self.assert_app(pid, ["app"], "UNKNOWN", f"{CHANGED}: D/app/a.jar")

    def test_folder_on_the_way_swapped(self):
        self.shell("mkdir -p app/lib staged/lib")
        pid = self.launch()
        self.shell("mv app app-20270106; mv staged app")
        self.assert_app(pid, ["app/lib"], "UNKNOWN", f"{CHANGED}: D/app")

    def test_relative_path_and_path_through_proc(self):
        pid = self.launch(cwd=self.app)
        self.shell("touch app/a.py")
        held = f"/proc/{pid}/cwd"
        for given, shown in (os.path.relpath(self.app), self.app), (held, held):
            code, report = check("--app", given, pid)
            self.assertEqual((code, report[1:3]), (1, [f"  app file written: {shown}/a.py", ""]))

    def test_folder_swapped(self):
        self.shell("mkdir staged; cp $HOLDER app/server; cp $HOLDER staged/server")
        pid = self.launch(program=self.app / "server")
        self.shell("mv app app-20270106; mv staged app")
        self.assert_app(pid, ["app"], "UNKNOWN", f"{CHANGED}: D/app")

    def test_folder_made_anew(self):
        self.shell("cp $HOLDER app/server")
        pid = self.launch(program=self.app / "server")
        self.shell("mv app app-20270106; mkdir app; cp $HOLDER app/server")
        self.assert_app(pid, ["app"], "RESTART", "app file written: D/app/server")

    def test_three_findings_are_shown(self):
        self.shell("mkdir app/sub shared; ln -s ../shared app/shared; cd app;"
                   "touch a.py b.py c.py sub/d.js notes.txt shared/x.py")
        pid = self.launch()
        self.shell("cd app; chmod 600 a.py;"
                   "for name in b.py c.py sub/d.js notes.txt e.rb shared/x.py; do echo new > $name; done")
        self.assert_app(pid, ["app", "app/sub"], "RESTART", "app file written: D/app/b.py",
                        "app file written: D/app/c.py", "app file written: D/app/e.rb", "and 2 more")

    def test_library_keeps_its_own_rules(self):
        library = self.install(LIBRARY, "app/lib.so")
        pid = self.launch("load", library)
        with open(library, "r+b") as file:
            file.write(LIBRARY.read_bytes())
        self.assert_app(pid, ["app"], "UNKNOWN",
                        "library is the same file, but changed after the process started: D/app/lib.so")
        self.assertEqual(self.report([pid], "app"), self.report([pid]))
        replace(library)
        self.assert_app(pid, ["app"], "RESTART", "library replaced: D/app/lib.so")
        self.assertEqual(self.report([pid], "app"), self.report([pid]))

    def test_program_that_nfs_keeps_gets_no_app_line(self):
        pid = self.launch(program=self.install(HOLDER, "app/server"))
        self.shell("mv app/server app/.nfs00000000009840e10000002a")
        self.assert_app(pid, ["app"], "RESTART", "program deleted: D/app/.nfs00000000009840e10000002a")

    def test_threads_that_began_after_the_upgrade(self):
        self.shell("touch app/main.py")
        library, log = self.install(LIBRARY, "lib.so"), self.scratch("log", 8192)
        pid = self.launch("load", library, "open", log)
        self.shell("rm log; echo new > app/main.py; dd if=$LIBRARY of=lib.so conv=notrunc status=none; sleep 0.05")
        first, second = self.start_thread(pid), self.start_thread(pid)
        for apps, code, counts in (["app"], 1, "1 to restart, 0 unknown"), ([], 3, "0 to restart, 1 unknown"):
            own = self.report([pid], *apps)
            self.assertEqual((own[0], own[1][-2]), (code, f"{counts}, 0 current."))
            for ids in [first], [first, second], [first, pid, second]:
                self.assertEqual(self.report(ids, *apps), own)

    def launch_server(self):
        self.shell("touch app/main.py")
        return self.launch(program=self.install(HOLDER, "server"))

    def test_worker_whose_parent_executes_itself_again(self):
        parent = self.launch_server()
        early = self.fork(parent)
        self.reexec(parent)
        for pid in parent, early:
            self.assert_app(pid, ["app"], "CURRENT")

        self.shell("echo new > app/main.py; sleep 0.05")
        worker = self.fork(parent)
        self.reexec(parent)
        for pid in parent, worker:
            self.assert_app(pid, ["app"], "RESTART", "app file written: D/app/main.py")

        replace(self.folder / "server")
        for _ in range(2):
            self.assert_app(worker, ["app"], "RESTART", "program replaced: D/server", "app file written: D/app/main.py")
            self.reexec(parent)

    def test_child_that_executes_the_same_program(self):
        parent = self.launch_server()
        self.shell("echo new > app/main.py; sleep 0.05")
        self.assert_app(self.fork_and_exec(parent), ["app"], "CURRENT")

    def test_daemon_that_an_older_program_adopts(self):
        ctypes.CDLL(None).prctl(PR_SET_CHILD_SUBREAPER, 1)  # Unlike init, this script can be inspected.
        parent = self.launch_server()
        daemon = self.fork(parent)
        self.processes[parent].kill()
        self.processes[parent].wait()
        self.assert_app(daemon, ["app"], "CURRENT")

    def test_path_that_leads_to_no_file_or_folder(self):
        self.shell("ln -s none dangling; ln -s loop loop; mkfifo pipe; touch file")
        for name in "none", "dangling", "loop", "pipe", "file/", "file/below":
            path = f"{self.folder}/{name}"
            for prefix in [], UNPRIVILEGED:
                self.assertIn(path, refusal("--app", self.app, "--app", path, 1, prefix=prefix))

    def test_folder_that_cannot_be_listed(self):
        (self.app / "private").mkdir(0)
        self.addCleanup((self.app / "private").chmod, 0o700)
        ordinary = without("dac_override", "dac_read_search")
        pid = self.launch()
        code, report = self.report([pid], "app", prefix=ordinary)
        self.assertEqual((code, report), (3, [
            f"UNKNOWN  {pid}  holder",
            "  app couldn't be examined: D/app/private: access is denied",
            "",
            "0 to restart, 1 unknown, 0 current.",
            "Deleted files hold 0 B of disk space.",
        ]))

    def test_odd_names_are_escaped(self):
        folder = os.fsdecode(b"app/\xff\n")
        (self.folder / folder).mkdir()
        pid = self.launch()
        (self.folder / folder / "a\\b.py").touch()
        for app in "app", folder:
            self.assert_app(pid, [app], "RESTART", r"app file written: D/app/\xff\x0a/a\\b.py")


unittest.main()
