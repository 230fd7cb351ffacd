#!/usr/bin/env -S python3 -B
"""Tries processes that hold a great deal, and ones that change while they're inspected."""
import os
import resource
import subprocess
import sys
import time
import unittest

from harness import LIBRARY, PRIVILEGED, ProgramCase, check, outlast_clock_tick, replace

CHURN = """
import os, select, sys, tempfile
print("ready", flush=True)
while not select.select([sys.stdin], [], [], 0)[0]:
    for file in [tempfile.TemporaryFile(dir=sys.argv[1]) for _ in range(20)]:
        file.close()
"""


class Stress(ProgramCase):
    def test_many_deleted_files(self):
        _, most_files = resource.getrlimit(resource.RLIMIT_NOFILE)
        resource.setrlimit(resource.RLIMIT_NOFILE, (most_files, most_files))
        open_count = min(10_000, most_files - 100)
        paths = [self.folder / str(number) for number in range(open_count + 10_000)]
        actions = []
        for number, path in enumerate(paths):
            path.write_bytes(b"x")
            actions += ["open" if number < open_count else "map", path.name]

        pid = self.start(*actions)
        measurable = paths if PRIVILEGED else paths[:open_count]
        size = sum(path.stat().st_blocks * 512 for path in measurable)
        for path in paths:
            path.unlink()

        code, report = check(pid)
        self.assertEqual(code, 0)
        self.assertEqual({line.split()[-2] for line in report if "/" in line}, set(map(str, paths)))
        self.assertIn(f"({size:,} bytes) of ", "\n".join(report[-2:]))

    def test_many_processes(self):
        library = self.install(LIBRARY, "lib.so")
        pids = [self.start("load", library) for _ in range(100)]
        replace(library)
        pids += [self.start("load", library) for _ in range(100)]
        code, report = check(*pids)
        self.assertEqual(code, 1)
        self.assertIn("100 to restart, 0 unknown, 100 current.", report)

    def test_many_processes_and_a_large_app(self):
        release = self.folder / "release"
        paths = [release / f"package{number // 100}/module{number}.py" for number in range(50_000)]
        for path in paths:
            path.parent.mkdir(parents=True, exist_ok=True)
            path.touch()
        current = self.folder / "current"
        current.symlink_to(release)
        outlast_clock_tick()
        pids = [self.start("open", paths[0]) for _ in range(300)]
        outlast_clock_tick()

        def timed_check(*options):
            began = time.monotonic()
            code, report = check("--app", current, *options, *pids)
            self.assertLess(time.monotonic() - began, 10)
            return code, report

        self.assertEqual(timed_check()[0], 0)
        current.unlink()
        current.symlink_to(release)
        replace(paths[0])
        for path in paths[1::2]:
            path.touch()
        for path in paths[2::2]:
            path.chmod(0o600)
        code, report = timed_check()
        self.assertEqual((code, report.count("  and 49998 more")), (1, 300))
        code, report = timed_check(*[f"--skip={current}/package{number}" for number in range(1, 500)])
        self.assertEqual((code, report.count("  and 98 more")), (1, 300))

    def test_descriptors_that_come_and_go(self):
        pid = self.start("-c", CHURN, self.folder, program=sys.executable)
        for _ in range(50):
            self.assertEqual(check(pid)[0], 0)

    def test_old_code_that_is_exiting_is_never_current(self):
        for delay in range(100):
            self.program.unlink(missing_ok=True)
            self.install("/bin/sh", "app")
            script = f"echo; read line; i=0; while [ $i -lt {delay * 20} ]; do i=$((i + 1)); done"
            with subprocess.Popen(
                ["sh", "-c", script], executable=self.program, stdin=subprocess.PIPE, stdout=subprocess.PIPE,
            ) as process:
                process.stdout.readline()
                os.unlink(self.program)
                process.stdin.close()
                self.assertIn(check(process.pid)[0], (1, 3))


unittest.main()
