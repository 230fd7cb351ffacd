#!/usr/bin/env -S python3 -B
"""Upgrades files under real processes, and checks the verdicts."""
import itertools
import os
import subprocess
import unittest

from harness import HOLDER, LIBRARY, PRIVILEGED, UNPRIVILEGED, ProgramCase, check, outlast_clock_tick, replace, without

CAUTION = "is the same file, but changed after the process started"


class Verdicts(ProgramCase):
    def test_replaced_program(self):
        pid = self.start()
        self.assert_verdict(pid, 0, f"CURRENT  {pid}  app")
        replace(self.program)
        self.assert_verdict(pid, 1, f"RESTART  {pid}  app", f"  program replaced: {self.program}")
        restarted = self.start()
        self.assert_verdict(restarted, 0, f"CURRENT  {restarted}  app")

    def test_exit_code_covers_every_process(self):
        outdated = self.start()
        replace(self.program)
        current = self.start()
        missing = 0x7fffffff
        for pids in itertools.permutations([outdated, current, missing]):
            self.assertEqual(check(*pids)[0], 1)
        for pids in itertools.permutations([current, missing]):
            self.assertEqual(check(*pids)[0], 3)

    def test_library_that_is_linked_elsewhere(self):
        library = self.install(LIBRARY, "lib.so")
        pid = self.start("load", library)
        os.link(library, self.folder / "kept")
        replace(library)
        self.assert_verdict(pid, 1, f"RESTART  {pid}  app", f"  library replaced: {library}")
        library.unlink()
        self.assert_verdict(pid, 1, f"RESTART  {pid}  app", f"  library deleted: {library}")
        outlast_clock_tick()
        os.link(self.folder / "kept", library)
        self.assert_verdict(pid, 3, f"UNKNOWN  {pid}  app", f"  library {CAUTION}: {library}")

    def test_library_overwritten_in_place(self):
        library = self.install(LIBRARY, "lib.so")
        pid = self.start("load", library)
        outlast_clock_tick()
        with open(library, "r+b") as file:
            file.write(LIBRARY.read_bytes())
        self.assert_verdict(pid, 3, f"UNKNOWN  {pid}  app", f"  library {CAUTION}: {library}")

    def test_library_renamed_to_any_name(self):
        (self.folder / "old").mkdir()
        for name in "lib.so.1", "old/lib.so":
            library = self.install(LIBRARY, "lib.so")
            pid = self.start("load", library)
            outlast_clock_tick()
            renamed = library.rename(self.folder / name)
            self.install(LIBRARY, "lib.so")
            for prefix in [], UNPRIVILEGED:
                self.assertEqual(check(pid, prefix=prefix), (3, [
                    f"UNKNOWN  {pid}  app",
                    f"  library {CAUTION}: {renamed}",
                    "",
                    "0 to restart, 1 unknown, 0 current.",
                    "Deleted files hold 0 B of disk space.",
                ]))
            restarted = self.start("load", library)
            self.assert_verdict(restarted, 0, f"CURRENT  {restarted}  app")

    def test_change_that_leaves_an_old_modification_time(self):
        older = self.install(LIBRARY, "older.so")
        os.utime(older, (1e9, 1e9))
        for command in ["cp", "-p", older], ["chmod", "700"]:
            library = self.install(LIBRARY, f"{command[0]}.so")
            pid = self.start("load", library)
            outlast_clock_tick()
            subprocess.run([*command, library], check=True)
            self.assert_verdict(pid, 3, f"UNKNOWN  {pid}  app", f"  library {CAUTION}: {library}")

    def test_server_renamed_to_a_date_before_it_forks(self):
        server = self.start(program=self.install(HOLDER, "server"))
        outlast_clock_tick()
        renamed = (self.folder / "server").rename(self.folder / "server.20270106")
        self.install(HOLDER, "server")
        outlast_clock_tick()
        for pid in server, self.fork(server):
            self.assert_verdict(pid, 3, f"UNKNOWN  {pid}  server", f"  program {CAUTION}: {renamed}")

    def test_changed_library_beside_a_replaced_one(self):
        changed, replaced = self.install(LIBRARY, "a.so"), self.install(LIBRARY, "b.so")
        pid = self.start("load", changed, "load", replaced)
        outlast_clock_tick()
        changed.chmod(0o700)
        replace(replaced)
        self.assert_verdict(
            pid, 1, f"RESTART  {pid}  app",
            f"  library {CAUTION}: {changed}", f"  library replaced: {replaced}",
        )

    def test_generated_code_and_data_that_are_written(self):
        jit, log, data = self.folder / "jit", self.scratch("log", 1), self.scratch("data", 4096)
        pid = self.start("open", log, "map", data, "generate", jit)
        for path in log, data:
            with open(path, "r+b") as file:
                file.write(b"new")
        self.assert_verdict(pid, 0, f"CURRENT  {pid}  app", f"  library {CAUTION}: {jit}")

    def test_program_moved_aside(self):
        pid = self.start()
        outlast_clock_tick()
        backup = self.program.rename(self.folder / "app.old")
        self.install(HOLDER, "app")
        self.assert_verdict(
            pid, 1, f"RESTART  {pid}  app", f"  program moved aside for a newer one: {backup}",
        )
        rolled_back = self.start(program=backup)
        self.assert_verdict(rolled_back, 0, f"CURRENT  {rolled_back}  app.old")

    def test_worker_forked_after_the_upgrade(self):
        parent = self.start()
        outlast_clock_tick()
        backup = self.program.rename(self.folder / "app.old")
        self.install(HOLDER, "app")
        outlast_clock_tick()
        pid = self.fork(parent)
        self.assert_verdict(
            pid, 1, f"RESTART  {pid}  app", f"  program moved aside for a newer one: {backup}",
        )
        self.processes[parent].kill()
        self.processes[parent].wait()
        self.assert_verdict(
            pid, 3, f"UNKNOWN  {pid}  app", f"  program couldn't be compared with the disk: {backup}",
        )

    def test_numbered_backup(self):
        library = self.install(LIBRARY, "lib.so")
        pid = self.start("load", library)
        outlast_clock_tick()
        subprocess.run(["install", "--backup=numbered", LIBRARY, library], check=True)
        self.assert_verdict(
            pid, 1, f"RESTART  {pid}  app", f"  library moved aside for a newer one: {library}.~1~",
        )

    def test_folder_moved_aside(self):
        for name in "live", "next":
            (self.folder / name).mkdir()
            self.install(LIBRARY, f"{name}/lib.so")
        pid = self.start("load", self.folder / "live/lib.so")
        outlast_clock_tick()
        backup = (self.folder / "live").rename(self.folder / "live.old") / "lib.so"
        self.assert_verdict(pid, 0, f"CURRENT  {pid}  app")
        (self.folder / "next").rename(self.folder / "live")
        self.assert_verdict(
            pid, 1, f"RESTART  {pid}  app", f"  library moved aside for a newer one: {backup}",
        )
        rolled_back = self.start("load", backup)
        self.assert_verdict(rolled_back, 0, f"CURRENT  {rolled_back}  app")

        # A new file in each folder hides whether they were renamed before.
        outlast_clock_tick()
        for name in "live", "live.old":
            self.scratch(f"{name}/log", 1)
        self.assert_verdict(
            rolled_back, 3, f"UNKNOWN  {rolled_back}  app",
            f"  library couldn't be compared with the disk: {backup}",
        )

    def test_library_that_nfs_keeps_for_its_holders(self):
        """An NFS client renames a file that's in use in this way, in place of deleting it."""
        library = self.install(LIBRARY, "lib.so")
        pid = self.start("load", library)
        remnant = library.rename(self.folder / f".nfs{library.stat().st_ino:016x}0000002a")
        self.install(LIBRARY, "lib.so")
        self.assert_verdict(pid, 1, f"RESTART  {pid}  app", f"  library deleted: {remnant}")

    def test_neighbor_that_was_there_all_along(self):
        self.install(LIBRARY, "lib.so")
        for name in "lib.so.old", "lib.so (deleted)":
            library = self.install(LIBRARY, name)
            pid = self.start("load", library)
            outlast_clock_tick()
            library.chmod(0o700)
            self.assert_verdict(pid, 3, f"UNKNOWN  {pid}  app", f"  library {CAUTION}: {library}")

    def test_successor_that_is_a_link_to_an_old_file(self):
        library = self.install(LIBRARY, "lib.so")
        self.install(LIBRARY, "lib.so.2")
        pid = self.start("load", library)
        outlast_clock_tick()
        backup = library.rename(self.folder / "lib.so.old")
        library.symlink_to("lib.so.2")
        self.assert_verdict(
            pid, 1, f"RESTART  {pid}  app", f"  library moved aside for a newer one: {backup}",
        )

    def test_each_kind_of_backup(self):
        for suffix in ".old", ".bak", ".orig", ".prev", "~":
            library = self.install(LIBRARY, "lib.so")
            pid = self.start("load", library)
            outlast_clock_tick()
            backup = library.rename(f"{library}{suffix}")
            self.install(LIBRARY, "lib.so")
            self.assert_verdict(
                pid, 1, f"RESTART  {pid}  app", f"  library moved aside for a newer one: {backup}",
            )

    def test_backup_with_a_line_feed_in_its_name(self):
        library = self.install(LIBRARY, "a\nb")
        pid = self.start("load", library)
        outlast_clock_tick()
        library.rename(f"{library}.old")
        self.install(LIBRARY, library.name)
        self.assert_verdict(
            pid, 1, f"RESTART  {pid}  app",
            rf"  library moved aside for a newer one: {self.folder}/a\x0ab.old",
        )

    def test_successor_that_cannot_be_looked_up(self):
        library = self.install(LIBRARY, "lib.so")
        pid = self.start("load", library)
        outlast_clock_tick()
        backup = library.rename(self.folder / "lib.so.old")
        library.symlink_to(library.name)
        self.assert_verdict(
            pid, 3, f"UNKNOWN  {pid}  app", f"  library couldn't be compared with the disk: {backup}",
        )

    def test_real_names_that_end_in_deleted(self):
        program = self.install(HOLDER, "app (deleted)")
        library = self.install(LIBRARY, "lib.so (deleted)")
        self.install(LIBRARY, "lib.so")
        pid = self.start("load", library, program=program)
        self.assert_verdict(pid, 0, f"CURRENT  {pid}  app (deleted)")
        replace(library)
        self.assert_verdict(pid, 1, f"RESTART  {pid}  app (deleted)", f"  library replaced: {library}")

    def test_odd_names_are_shown_as_they_are(self):
        for name, shown in ("lib.so (deleted)", "lib.so (deleted)"), (r"a\012b", r"a\\012b"):
            library = self.install(LIBRARY, name)
            path = self.folder / shown
            pid = self.start("load", library)
            outlast_clock_tick()
            library.chmod(0o700)
            self.assert_verdict(pid, 3, f"UNKNOWN  {pid}  app", f"  library {CAUTION}: {path}")
            replace(library)
            self.assert_verdict(pid, 1, f"RESTART  {pid}  app", f"  library replaced: {path}")

    def test_decoy_named_deleted(self):
        library = self.install(LIBRARY, "lib.so")
        pid = self.start("load", library)
        library.unlink()
        self.install(LIBRARY, "lib.so (deleted)")
        self.assert_verdict(pid, 1, f"RESTART  {pid}  app", f"  library deleted: {library}")

    def test_old_library_linked_to_the_name_deleted(self):
        library = self.install(LIBRARY, "lib.so")
        pid = self.start("load", library)
        outlast_clock_tick()
        link = self.folder / "lib.so (deleted)"
        os.link(library, link)
        replace(library)
        self.assert_verdict(
            pid, 3, f"UNKNOWN  {pid}  app", f"  library couldn't be compared with the disk: {link}",
        )

    def test_longest_name(self):
        library = self.install(LIBRARY, "x" * 255)
        pid = self.start("load", library)
        replace(library)
        self.assert_verdict(pid, 1, f"RESTART  {pid}  app", f"  library replaced: {library}")

    def test_path_that_is_too_long(self):
        # No call takes so long a path, but a short one leads there through a link at each level.
        deep = self.folder
        for _ in range(30):
            (deep / ("d" * 200)).mkdir()
            (deep / "l").symlink_to("d" * 200)
            deep /= "l"

        log = self.scratch(deep / "log", 1)
        library, program = self.install(LIBRARY, deep / "lib.so"), self.install(HOLDER, deep / "app")
        for pid in self.start("open", log), self.start("load", library), self.start(program=program):
            for prefix in [], UNPRIVILEGED:
                code, report = check(pid, prefix=prefix)
                self.assertEqual((code, report[0]), (3, f"UNKNOWN  {pid}  app"))
                self.assertIn("too long", report[1])

    def test_hostile_names(self):
        program = self.install(HOLDER, "a) Z\n(b")
        library = self.install(LIBRARY, os.fsdecode(b"lib\n\x1b\xff \r"))
        pid = self.start("load", library, "load", self.install(LIBRARY, r"lib\012"), program=program)
        self.assert_verdict(pid, 0, rf"CURRENT  {pid}  a) Z\x0a(b")
        replace(library)
        self.assert_verdict(
            pid, 1, rf"RESTART  {pid}  a) Z\x0a(b",
            rf"  library replaced: {self.folder}/lib\x0a\x1b\xff \x0d",
        )

    def test_deleted_scratch_files(self):
        paths = [self.scratch(name, 4096) for name in "abc"]
        pid = self.start("open", paths[0], "map", paths[1], "jit", paths[2])
        for path in paths:
            path.unlink()
        self.assert_verdict(pid, 0, f"CURRENT  {pid}  app")

    def test_scratch_file_that_never_had_a_name(self):
        pid = self.start("unnamed", self.folder)
        self.assert_verdict(pid, 0, f"CURRENT  {pid}  app")

    def test_executable_shared_memory(self):
        pid = self.start("memory", "jit")
        self.assert_verdict(pid, 0, f"CURRENT  {pid}  app")

    def test_exited_process(self):
        process = subprocess.Popen(["true"])
        pid = process.pid
        os.waitid(os.P_PID, pid, os.WEXITED | os.WNOWAIT)
        self.assert_verdict(pid, 3, f"UNKNOWN  {pid}  true", "  its main thread has exited (a zombie)")
        process.wait()
        self.assert_verdict(pid, 3, f"UNKNOWN  {pid}", "  no such process")

    @unittest.skipUnless(PRIVILEGED, "it takes a process with more rights than the tool")
    def test_forbidden_process(self):
        pid = self.start()
        code, report = check(pid, prefix=without("sys_ptrace", "sys_admin", "perfmon"))
        self.assertEqual((code, report[:2]), (3, [
            f"UNKNOWN  {pid}  app", f"  couldn't read /proc/{pid}/maps: access is denied",
        ]))

    def test_folder_that_cannot_be_searched(self):
        (self.folder / "private").mkdir()
        library = self.install(LIBRARY, "private/lib.so (deleted)")
        pid = self.start("load", library)
        library.parent.chmod(0)
        self.addCleanup(library.parent.chmod, 0o700)
        code, report = check(pid, prefix=without("dac_override", "dac_read_search"))
        self.assertEqual((code, report[:2]), (3, [
            f"UNKNOWN  {pid}  app",
            f"  library couldn't be compared with the disk: {library.parent}/lib.so",
        ]))


unittest.main()
