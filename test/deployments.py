#!/usr/bin/env -S python3 -B
"""Plays drawn deployments under a real process, and compares what --app and --skip say with a model.

The model is told what was done, and never looks at the disk or at a file's times.
"""
import os
import random
import time
import unittest

from harness import UNPRIVILEGED, Case, all_skipped, check, outlast_clock_tick, refusal

FILES = ["a.py", "lib.jar", "notes", "sub/b.js", "sub/c.so.1", "sub/log"]
CODE = {"a.py", "lib.jar", "sub/b.js", "sub/c.so.1"}
APPS = ["current", "current/sub", "current/notes", "current/../2", "releases", "releases/1"]
SKIPS = ["current", "current/sub", "current/a.py", "releases", "releases/1/sub", "releases/2/lib.jar", "releases/1/su"]
SWITCHED, REPLACED, WRITTEN, CHANGED = range(4)
MILDEST_FIRST = [0, 3, 1]  # These are exit codes.
WORDS = ["app link switched", "app file replaced", "app file written", "app changed after the process started"]


class Release:
    def __init__(self):
        self.files = dict.fromkeys(FILES)  # Each has the finding that its dates call for, if any.
        self.touched_folders = set()  # Their last change wasn't to an entry.
        self.held = None  # The name of a file that the process opened.
        self.is_held_deleted = False

    def unlink(self, name):
        self.files.pop(name, None)
        self.touched_folders.discard(os.path.dirname(name))
        self.is_held_deleted |= name == self.held

    def finding(self, name):
        return REPLACED if name == self.held and self.is_held_deleted else self.files[name]


class Model:
    def __init__(self, held, working):
        self.releases = {"1": Release(), "2": Release()}
        self.current, self.is_switched = "1", False
        self.first = self.releases["1"]
        self.first.held, self.working = held, working

    def findings(self, app):
        """Yields each finding with its path, as often as it's met."""
        if app == "releases":
            yield from self.findings("releases/1")
            yield from self.findings("releases/2")
            return

        top, _, below = app.partition("/")
        if top == "releases":
            number, below = below, ""
        elif below == "../2":
            if "" in self.releases[self.current].touched_folders:
                yield CHANGED, f"releases/{self.current}"
            number, below = "2", ""
        else:
            number = self.current

        release = self.releases[number]
        if top == "current" and self.is_switched:
            is_inside = release is self.first and self.working is not None and below in ("", self.working)
            yield CHANGED if is_inside else SWITCHED, "current"
        for folder in release.touched_folders:
            if folder == "" or below in ("", folder):
                yield CHANGED, f"releases/{number}/{folder}".rstrip("/")
        for name in release.files:
            is_app_file = name == below or (name in CODE and name.startswith(below))
            if is_app_file and release.finding(name) is not None:
                yield release.finding(name), f"releases/{number}/{name}"

    def is_skipped(self, path, skips):
        places = [skip.replace("current", f"releases/{self.current}").split("/") for skip in skips]
        return any(path.split("/")[:len(place)] == place for place in places)

    def leaves_out_all(self, skip, app):
        return self.is_skipped(os.path.normpath(app.replace("current", f"releases/{self.current}")), [skip])

    def answer(self, apps, folder, skips=()):
        found = sorted((kind, path) for app in apps for kind, path in self.findings(app)
                       if not self.is_skipped(path, skips))
        worst = [(kind, path) for at, (kind, path) in enumerate(found) if path not in [p for _, p in found[:at]]]
        lines = [f"  {WORDS[kind]}: {folder}/{path}" for kind, path in worst[:3]]
        if len(worst) > 3:
            lines.append(f"  and {len(worst) - 3} more")
        return 0 if not worst else 3 if worst[0][0] == CHANGED else 1, lines


def take_step(draw, model, folder):
    number, name = draw.choice("12"), draw.choice(FILES)
    release, path = model.releases[number], folder / "releases" / number / name
    spare = folder / "spare"
    step = draw.choice(["write", "chmod", "install", "remove", "chmod folder", "switch", "swap"])
    if step == "write":
        path.write_text("new")
        if name not in release.files:
            release.unlink(name)
        release.files[name] = WRITTEN
    elif step == "chmod" and name in release.files:
        path.chmod(0o600)
        release.files[name] = release.files[name] or CHANGED
    elif step == "install":
        spare.write_text("new")
        os.utime(spare, (1e9, 1e9))
        spare.rename(path)
        release.unlink(name)
        release.files[name] = CHANGED
    elif step == "remove" and name in release.files and name != "notes":
        path.unlink()
        release.unlink(name)
    elif step == "chmod folder":
        path.parent.chmod(0o700)
        release.touched_folders.add(os.path.dirname(name))
    elif step == "switch":
        spare.symlink_to(draw.choice([f"releases/{number}", folder / "releases" / number]))
        spare.rename(folder / "current")
        model.current, model.is_switched = number, True
    elif step == "swap":
        for old, new in ("1", "t"), ("2", "1"), ("t", "2"):
            (folder / "releases" / old).rename(folder / "releases" / new)
        model.releases = {"1": model.releases["2"], "2": model.releases["1"]}
        for moved in model.releases.values():
            moved.touched_folders.add("")


class Deployments(Case):
    def play(self, draw, draw_skips, folder):
        for number in "12":
            (folder / "releases" / number / "sub").mkdir(parents=True)
            for name in FILES:
                (folder / "releases" / number / name).write_text("old")
        (folder / "current").symlink_to("releases/1")

        held, working = draw.choice(FILES), draw.choice([None, "", "sub"])
        model = Model(held, working)
        outlast_clock_tick()
        pid = self.start("open", folder / "current" / held,
                         cwd="/" if working is None else folder / "current" / working)
        outlast_clock_tick()

        for _ in range(8):
            time.sleep(0.02)  # Two changes to a folder within one tick would look like one.
            take_step(draw, model, folder)
            apps = draw.sample(APPS, draw.randint(1, 2))
            prefix = draw.choice([[], UNPRIVILEGED])
            options = [f"--app={folder}/{app}" for app in apps]
            code, report = check(*options, pid, prefix=prefix)
            end = report.index("")
            self.assertEqual((code, report[1:end]), model.answer(apps, folder), apps)

            # The table and the total are as they'd be without the option.
            plain = check(pid, prefix=prefix)[1]
            self.assertEqual(report[end:-2] + report[-1:], plain[1:-2] + plain[-1:])

            skips = draw_skips.sample(SKIPS, draw_skips.randint(1, 2))
            clashes = [(app, skip) for app in apps for skip in skips if model.leaves_out_all(skip, app)]
            if clashes:
                message = refusal(*options, *[f"--skip={folder}/{skip}" for skip in skips], pid, prefix=prefix)
                self.assertEqual(message, all_skipped(*[f"{folder}/{path}" for path in clashes[0]]))
                partial = [skip for skip in SKIPS if not any(model.leaves_out_all(skip, app) for app in apps)]
                skips = draw_skips.sample(partial, len(skips))

            skip_code, report = check(*options, *[f"--skip={folder}/{skip}" for skip in skips], pid, prefix=prefix)
            end = report.index("")
            self.assertEqual((skip_code, report[1:end]), model.answer(apps, folder, skips), (apps, skips))
            self.assertLessEqual(MILDEST_FIRST.index(skip_code), MILDEST_FIRST.index(code))
            self.assertEqual(report[end:-2] + report[-1:], plain[1:-2] + plain[-1:])

    def test_drawn_deployments(self):
        for seed in range(40):
            with self.subTest(seed=seed):
                self.play(random.Random(seed), random.Random(f"skips {seed}"), self.folder / str(seed))


unittest.main()
