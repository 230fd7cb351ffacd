#!/usr/bin/env -S python3 -B
"""Checks workers that hold many files, and keep opening and closing more."""
import resource
import unittest

from harness import AppCase, check, outlast_clock_tick, replace

WORKERS = 30


class Busy(AppCase):
    def start_workers(self, *actions):
        held = [word for number in range(900) for word in ("open", f"files/{number}")]
        return [self.start("open", "app/a.jar", *held, *actions) for _ in range(WORKERS)]

    def cost(self, pids, options, verdict, *lines):
        """Returns a check's processor time, which other work affects less than it does the clock."""
        before = sum(resource.getrusage(resource.RUSAGE_CHILDREN)[:2])
        _, report = check(*options, *pids)
        expected = [line for pid in sorted(pids) for line in (f"{verdict}  {pid}  holder", *lines)]
        self.assertEqual(report[:report.index("")], expected)
        return sum(resource.getrusage(resource.RUSAGE_CHILDREN)[:2]) - before

    def test_replaced_jar(self):
        self.shell("touch app/a.jar; ln app/a.jar kept; cp -r app untouched; mkdir files; cd files; touch $(seq 0 899)")
        outlast_clock_tick()
        steady, busy = self.start_workers(), self.start_workers("churn", "files/0")
        outlast_clock_tick()
        jar = self.app / "a.jar"
        replace(jar)

        # The checks take turns, so that a spell of other work slows them alike.
        restart = ["--app", self.app], "RESTART", f"  app file replaced: {jar}"
        rounds = [(
            self.cost(steady, *restart),
            self.cost(busy, *restart),
            self.cost(busy, ["--app", self.folder / "untouched"], "CURRENT"),
            self.cost(busy, ["--app", self.app, "--skip", jar], "CURRENT"),
        ) for _ in range(5)]
        not_closing, closing, unchanged, skipped = map(min, zip(*rounds))
        with self.subTest("closing files"):
            self.assertLess(closing, 2 * not_closing)
        with self.subTest("a skipped change"):
            self.assertLess(skipped, 1.5 * unchanged)


unittest.main()
