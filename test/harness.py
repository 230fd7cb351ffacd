"""Starts real processes, and runs the built tool on them. Each test gets a folder of its own."""
import os
import shutil
import subprocess
import tempfile
import time
import unittest
from pathlib import Path

TOOL = os.environ["PROGRAM"]
HOLDER = Path("holder").resolve()
LIBRARY = Path("library.so").resolve()
CHANGED = "app changed after the process started"
EXIT_CODES = {"CURRENT": 0, "RESTART": 1, "UNKNOWN": 3}

subprocess.run(["cc", "-o", HOLDER, Path(__file__).with_name("holder.c"), "-ldl", "-pthread"], check=True)
subprocess.run(["cc", "-shared", "-o", LIBRARY, "-xc", "-"], input=b"int f() { return 1; }", check=True)

# Only a privileged user may examine a file through its mapping.
PRIVILEGED = all(os.path.exists(link) for link in list(Path("/proc/self/map_files").iterdir())[:1])


def without(*capabilities):
    """A prefix for a command that makes it give up some of root's capabilities."""
    dropped = ",".join("-" + name for name in capabilities)
    return ["setpriv", f"--bounding-set={dropped}", f"--inh-caps={dropped}"] if PRIVILEGED else []


UNPRIVILEGED = without("sys_admin", "checkpoint_restore")


def run_tool(arguments, prefix):
    return subprocess.run([*prefix, TOOL, *map(str, arguments)], capture_output=True, text=True)


def check(*processes, prefix=()):
    """Returns the tool's exit code and the lines of its report."""
    result = run_tool(processes, prefix)
    assert result.stderr == "", result.stderr
    return result.returncode, result.stdout.splitlines()


def refusal(*arguments, prefix=()):
    """Checks that the tool exits with 2 and no report, and returns what it says on standard error."""
    result = run_tool(arguments, prefix)
    assert (result.returncode, result.stdout) == (2, ""), result
    return result.stderr


def all_skipped(app, skip):
    return f"what-needs-restarting: --skip {skip} leaves out all of --app {app}\n"


def outlast_clock_tick():
    """A process's start is only known to 10 ms, and a file's times are nearly as coarse."""
    time.sleep(0.05)


def replace(path):
    """Replaces a file as a package manager does. Even the bytes and the times stay the same."""
    shutil.copy2(path, path.with_name("upgrade"))
    os.rename(path.with_name("upgrade"), path)


class Case(unittest.TestCase):
    """`self.program` is what a process runs, unless the test names another."""
    maxDiff = None
    program = HOLDER

    def setUp(self):
        self.folder = Path(tempfile.mkdtemp(dir=".")).resolve()
        self.addCleanup(shutil.rmtree, self.folder)
        self.processes = {}

    def install(self, source, name):
        return Path(shutil.copy(source, self.folder / name))

    def scratch(self, name, size):
        path = self.folder / name
        with open(path, "wb") as file:
            file.write(os.urandom(size))
            file.flush()
            os.fsync(file.fileno())
        return path

    def start(self, *actions, program=None, cwd=None):
        process = subprocess.Popen(
            [program or self.program, *actions], cwd=cwd or self.folder,
            stdin=subprocess.PIPE, stdout=subprocess.PIPE, stderr=subprocess.STDOUT,
        )
        self.addCleanup(process.communicate)
        self.assertEqual(process.stdout.readline(), b"ready\n")
        self.processes[process.pid] = process
        return process.pid

    def command(self, pid, letter):
        """Gives one of holder.c's commands to a process that was started here, and returns the answer."""
        process = self.processes[pid]
        os.write(process.stdin.fileno(), letter)
        return process.stdout.readline()

    def fork(self, pid):
        return int(self.command(pid, b"f"))

    def reexec(self, pid):
        self.assertEqual(self.command(pid, b"e"), b"ready\n")

    def fork_and_exec(self, pid):
        return int(self.command(pid, b"s").split()[0])

    def start_thread(self, pid):
        return int(self.command(pid, b"t"))

    def assert_verdict(self, pid, code, *lines):
        """Checks a process's section of the report, with root's privileges and without."""
        for prefix in [], UNPRIVILEGED:
            actual_code, report = check(pid, prefix=prefix)
            self.assertEqual((actual_code, report[:report.index("")]), (code, list(lines)))


class ProgramCase(Case):
    """The program is the test's own copy, called app, so it can be upgraded."""

    def setUp(self):
        super().setUp()
        self.program = self.install(HOLDER, "app")


class AppCase(Case):
    """`self.app` is an empty folder for --app, and the program is outside it."""

    def setUp(self):
        super().setUp()
        self.app = self.folder / "app"
        self.app.mkdir()

    def shell(self, script):
        subprocess.run(["sh", "-ec", script], cwd=self.folder, check=True,
                       env={**os.environ, "HOLDER": HOLDER, "LIBRARY": LIBRARY})

    def launch(self, *actions, program=None, cwd="/"):
        """Starts a process well after the last change, and well before the next."""
        outlast_clock_tick()
        pid = self.start(*actions, program=program, cwd=cwd)
        outlast_clock_tick()
        return pid

    def report(self, pids, *apps, skip=(), prefix=()):
        """Returns the exit code and the lines, which are the same with root's privileges and without."""
        options = [word for app in apps for word in ("--app", os.path.join(self.folder, app))]
        options += [word for path in skip for word in ("--skip", os.path.join(self.folder, path))]
        answers = [check(*options, *pids, prefix=[*rights, *prefix]) for rights in ([], UNPRIVILEGED)]
        sections = [(code, lines[:lines.index("")]) for code, lines in answers]
        self.assertEqual(sections[0], sections[1])
        code, lines = answers[0]
        return code, [line.replace(str(self.folder), "D") for line in lines]

    def assert_app(self, pid, apps, verdict, *lines, **options):
        code, report = self.report([pid], *apps, **options)
        self.assertEqual(
            (code, report[0].split()[0], report[1:report.index("")]),
            (EXIT_CODES[verdict], verdict, [f"  {line}" for line in lines]),
        )
