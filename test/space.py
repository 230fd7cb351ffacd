#!/usr/bin/env -S python3 -B
"""Deletes files that real processes hold, and checks the space that's reported."""
import os
import re
import tempfile
import unittest

from harness import LIBRARY, PRIVILEGED, UNPRIVILEGED, ProgramCase, check, replace


def unlink(path):
    """Deletes a file, and returns the space that it took."""
    size = os.stat(path).st_blocks * 512
    os.unlink(path)
    return size


def listed(report):
    """The rows of the table of deleted files, each as its space, path and holders."""
    return [re.split("  +", line.strip()) for line in report if re.search(r"  /.*  \d", line)]


class Space(ProgramCase):
    def assert_total(self, report, size):
        self.assertRegex(report[-1], rf"^Deleted files hold [\d.]+ .iB \({size:,} bytes\) of ")

    def test_shared_file_counts_once(self):
        path = self.scratch("scratch", 1 << 20)
        first = self.start("open", path, "open", path, "map", path)
        second = self.start("open", path)
        size = unlink(path)
        for prefix in [], UNPRIVILEGED:
            code, report = check(first, second, first, prefix=prefix)
            self.assertEqual(code, 0)
            holders = " ".join(map(str, sorted([first, second])))
            self.assertEqual(listed(report), [["1.0 MiB", str(path), holders]])
            self.assert_total(report, size)

    def test_holes_count_for_nothing(self):
        path = self.scratch("sparse", 8192)
        os.truncate(path, 1 << 40)
        pid = self.start("open", path)
        size = unlink(path)
        self.assertLess(size, 1 << 20)
        self.assert_total(check(pid)[1], size)

    def test_files_with_names_and_shared_memory_hold_nothing(self):
        linked = self.scratch("linked", 4096)
        real = self.scratch("real (deleted)", 4096)
        pid = self.start("open", linked, "open", real, "map", real, "memory", "buffer")
        os.link(linked, self.folder / "kept")
        linked.unlink()
        for prefix in [], UNPRIVILEGED:
            self.assertEqual(check(pid, prefix=prefix), (0, [
                f"CURRENT  {pid}  app",
                "",
                "0 to restart, 0 unknown, 1 current.",
                "Deleted files hold 0 B of disk space.",
            ]))

    def test_deleted_folder_is_not_a_file(self):
        folder = self.folder / "work"
        folder.mkdir()
        pid = self.start("open", folder)
        folder.rmdir()
        self.assertEqual(check(pid)[1][-1], "Deleted files hold 0 B of disk space.")

    def test_library_size_is_unknown_without_root(self):
        library = self.install(LIBRARY, "lib.so")
        pid = self.start("load", library)
        size = library.stat().st_blocks * 512
        replace(library)
        _, report = check(pid, prefix=UNPRIVILEGED)
        self.assertEqual(listed(report), [["unknown", str(library), str(pid)]])
        self.assertEqual(report[-2:], [
            "Deleted files hold at least 0 B of disk space.",
            "That leaves out 1 file of unknown size.",
        ])
        if PRIVILEGED:
            self.assert_total(check(pid)[1], size)

    def test_library_that_nfs_keeps(self):
        """An NFS client renames a file that's in use in this way, in place of deleting it."""
        library = self.install(LIBRARY, "lib.so")
        pids = sorted(self.start("load", library) for _ in range(2))
        holders = " ".join(map(str, pids))
        kept = library.rename(self.folder / ".nfs00000000009840e10000002a")
        size = kept.stat().st_blocks * 512
        for prefix in [], UNPRIVILEGED:
            code, report = check(*pids, prefix=prefix)
            self.assertEqual((code, report[-2]), (1, "2 to restart, 0 unknown, 0 current."))
            self.assertEqual(listed(report), [[f"{size / 1024:.1f} KiB", str(kept), holders]])
            self.assert_total(report, size)

        os.link(kept, self.folder / "linked.so")
        for prefix in [], UNPRIVILEGED:
            code, report = check(*pids, prefix=prefix)
            self.assertEqual((code, report[-2]), (1, "2 to restart, 0 unknown, 0 current."))
            self.assertEqual(listed(report), [["none (still linked)", str(kept), holders]])
            self.assertEqual(report[-1], "Deleted files hold 0 B of disk space.")

    def test_data_that_nfs_keeps(self):
        path = self.scratch("data", 1 << 20)
        pid = self.start("map", path)
        kept = path.rename(self.folder / ".nfs00000000009840e10000002a")
        for prefix in [], UNPRIVILEGED:
            code, report = check(pid, prefix=prefix)
            self.assertEqual((code, listed(report)), (0, [["1.0 MiB", str(kept), str(pid)]]))
            self.assert_total(report, kept.stat().st_blocks * 512)

    def test_tmpfs_holds_memory(self):
        with tempfile.NamedTemporaryFile(dir="/dev/shm", buffering=0) as file:
            file.write(b"x" * 8192)
            size = os.stat(file.name).st_blocks * 512
            pid = self.start("open", file.name)
        self.assertRegex(check(pid)[1][-1], rf"hold 0 B of disk space, and .*{size:,} bytes\) of memory")

    def test_without_readlink(self):
        path = self.scratch("scratch", 1 << 20)
        pid = self.start("open", path)
        size = unlink(path)
        code, report = check(pid, prefix=["env", f"PATH={self.folder}"])
        self.assertEqual((code, listed(report)), (0, [["1.0 MiB", f"/proc/{pid}/fd/3", str(pid)]]))
        self.assert_total(report, size)


unittest.main()
