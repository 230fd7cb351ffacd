# What Needs Restarting

After an upgrade, this tells you which of the Linux processes that you name are running old code,
shows the files that prove it, and adds up the space that their deleted files hold. It compares
files by device and inode, and not by name. It never signals a process or changes a file.

    stet build -o tmp/what-needs-restarting
    tmp/what-needs-restarting $(pidof bash)

To see it find something:

    cp /bin/sleep /tmp/demo
    head -c 3000000 /dev/urandom > /tmp/demo.log
    /tmp/demo 10 3< /tmp/demo.log &
    sleep 1; rm /tmp/demo /tmp/demo.log; cp /bin/sleep /tmp/demo
    tmp/what-needs-restarting $! $$

```
RESTART  8253  demo
  program replaced: /tmp/demo
CURRENT  1526  bash

   SPACE  DELETED FILE   HELD BY
 2.9 MiB  /tmp/demo.log  8253
44.0 KiB  /tmp/demo      8253

1 to restart, 0 unknown, 1 current.
Deleted files hold 2.9 MiB (3,047,424 bytes) of disk space.
```

| Verdict | Meaning | Exit code |
|-|-|-|
| RESTART | Its program or a library was replaced, deleted or moved aside, or its app was deployed again | 1 if there's any |
| UNKNOWN | Its code or its app changed after it started, or it's gone, or either couldn't be inspected in full. The reason follows | otherwise 3 if there's any |
| CURRENT | Each file of its code is still on disk, with no change or successor seen. It may hold deleted files | otherwise 0 |

The report is in that order, and then by disk space held. A wrong command line exits with 2, and a
report that couldn't be written with 4.

A thread's id, such as `top -H` shows, stands for its process. That's reported once, under its own id
and name. If the process can't be found out, the id that you gave is UNKNOWN.

Without root you can check your own processes, but the size of a file that's only mapped, such as a
library, is unknown. The names of deleted open files come from GNU `readlink`, and without that
they're shown as /proc/PID/fd/N. Space comes back only when every holder lets go, including any
process that you didn't name.

In place of deleting a file that's in use, NFS renames it to .nfs and 24 hex digits. Such a file is
listed as deleted, under that name, and is measured even without root. If it's only open, it's found
just on an NFS mount, and only with `readlink`. Without that, the total says "at least".

**UNKNOWN covers changed code.** If the program or a privately mapped library "is the same file, but
changed after the process started", it may have been overwritten in place, or renamed to something
other than a backup's name such as app.old. These harmless causes look just the same, and give
UNKNOWN too: a chmod, a new hard link, a re-exec after an upgrade, and a library that was written
after the process started. A file that's only mapped shared, as a JIT compiler's is, gets that line
and leaves the process CURRENT.

## Checking your own application
The tool can't guess where your scripts, JAR files or releases are. `--app PATH` says that every named
process gets code from PATH, a file or a folder, and it may be repeated.

    mkdir -p /tmp/shop/1 /tmp/shop/2; ln -sfn 1 /tmp/shop/current
    echo 'sleep 10; true' > /tmp/shop/1/run.sh; sleep 1
    sh /tmp/shop/current/run.sh &
    sleep 1; cp /tmp/shop/1/run.sh /tmp/shop/2; ln -sfn 2 /tmp/shop/current
    tmp/what-needs-restarting --app /tmp/shop/current $!

```
RESTART  8260  sh
  app link switched: /tmp/shop/current
  app file written: /tmp/shop/2/run.sh

1 to restart, 0 unknown, 0 current.
Deleted files hold 0 B of disk space.
```

PATH is looked up as you see it, even for a process in a container. If it leads to no regular file or
folder, or you may not look it up, there's no report and the exit code is 2.

App files are the file that PATH leads to, or the regular files below it that are executable, have
".so." in their name, or end in .so, .py, .js, .mjs, .cjs, .rb, .pl, .pm, .php, .sh, .jar, .war or
.class. A link below PATH only counts if it has such a name, leads to a regular file, and has taken the
place of an open file that has no links left. A process's program and libraries keep their own rules.

| Line | What happened after the process started | Verdict |
|-|-|-|
| app link switched | A symbolic link on the way to PATH, or PATH itself, changed | RESTART |
| app file replaced | The process has open a deleted file, and an app file or such a link now has its path. Dates don't matter, unless the old file is still linked elsewhere, in which case the app file must have changed | RESTART |
| app file written | An app file changed or was added, and its modification time is after the start too | RESTART |
| app changed after the process started | An app file changed in another way, as by a chmod or an install that keeps old dates. Or a folder on the way to PATH, at it or below it did, as by a rename. Or a link did, but the program, a library or the working folder is at or inside what PATH now leads to | UNKNOWN |
| app couldn't be examined | The reason follows | UNKNOWN |

A process gets its three worst lines, and a count of the rest.

### Leaving out what it writes for itself
`--skip PATH` leaves a file or a folder, such as a cache or uploads, out of the application. It may be
repeated, and it needs `--app`.

    mkdir -p /tmp/blog/var; sleep 1
    sleep 10 &
    sleep 1; touch /tmp/blog/var/page.php
    tmp/what-needs-restarting --app /tmp/blog --skip /tmp/blog/var $!

```
CURRENT  8271  sleep

0 to restart, 0 unknown, 1 current.
Deleted files hold 0 B of disk space.
```

Without `--skip`, that's RESTART for page.php. PATH may be relative, and its links are followed. It
covers whole names, so skipping var doesn't skip various or var.py, and there are no wildcards. One
that leads nowhere, or that can't be looked up, skips nothing and is no error. A skipped folder needn't
be readable.

These still count in a skipped folder: the process's program and libraries, the space that deleted
files hold, and a link on the way to an app.

If what any `--app` leads to is itself skipped, as with `--app app --skip app/`, standard error names
both paths. There's no report, and the exit code is 2.

## Limits
**CURRENT can miss an upgrade.**
- Without `--app`, the tool doesn't judge scripts or JAR files. Nor can it see a symbolic link that was
  switched while the old file stayed, or a folder that was renamed to something other than a backup's
  name.
- With `--app`, a code file that's only removed isn't seen.
- A later entry hides a folder's rename, and so does one that's made just before it, within a few
  milliseconds. Once a name is added to the folder or removed, or the folder is touched, only the
  changes to its files are seen, and the open files that were deleted from its path.
- A relative PATH starts at your real working folder. So after `cd current`, `--app .` doesn't pass
  through the link.
- If a worker's parent is gone, can't be read or has since run a program with another path, a change
  from before the fork isn't seen, unless the code has a backup's name.

**RESTART can be needless.** A library that a process unpacked, loaded and deleted, as Java's often
do, is RESTART even straight after a restart. So is a JIT compiler's file whose name was reused. With
`--app`, a graceful reload, or code that the app writes itself outside every `--skip`, can give a
needless RESTART too.

**An adopted daemon can be mistaken for a worker.** A forked process that hasn't run a program of its
own counts from its parent's start if their programs have the same path, so that an old worker is still
found after its server has reloaded. If that parent only adopted it, a change from before the daemon
started can give a needless RESTART or UNKNOWN.

**`--skip` saves no time.** A skipped folder is still listed, since a process may be working in it.

**Through a link in /proc,** such as /proc/PID/cwd, `--skip` misses a file that has several names, and
a folder above the place that the link leads to. Begin it the same way as `--app` to skip such a file.

**An app file that was replaced can be just UNKNOWN,** if the new one has an old date, and the old one
is only mapped, or is kept by NFS, or has no name because there's no `readlink`. If the new one hasn't
changed since the start, as in a folder that was staged earlier, those cases give no line for it. Nor
does an old file that's still linked elsewhere, or that was moved away before it was deleted.

**A doubt outside a container doesn't make a process UNKNOWN.** So if a service entered its jail after
loading our files, a real "X (deleted)" that can't be looked up outside gives RESTART, and replaced
code that's mapped shared is missed.

**The space can differ from what you expect.**
- Descriptors that a thread keeps to itself aren't counted, and the total doesn't say "at least".
- Deleted files on btrfs or overlayfs aren't merged by path. So without root, one that's both mapped
  and open is listed a second time, as unknown. Its bytes still count once.
- A deleted file on a tmpfs is memory. It has a total of its own, apart from the disk space.

## How sure it is
**Proved,** whatever /proc and the disk answer, for runs that finish. "Code" is the program and its
libraries, and "shared memory" can only be on a virtual device that isn't mounted.

The proofs say what must be true before a process is called CURRENT or RESTART. That it isn't called
UNKNOWN without cause is only tested.

*Nothing is dropped:*
- Each line of the memory map is parsed, or the process is UNKNOWN. Every file that's mapped
  executable gets judged, apart from shared memory, files that never had a name, and shared code
  that's gone with nothing in its place.
- Without `--app`, only the program or a mapped file that was taken for code can bring a restart, and
  never a file that's only open. That mapped data isn't taken for code is only tested.
- Every mapped file that the kernel marks as deleted or that has a .nfs name, and every file in
  /proc/PID/fd with no links, is among the findings, apart from shared memory, devices and folders. A
  marked file that turns out to be on disk may be left out. This stops at the findings of a RESTART or
  CURRENT process. That an UNKNOWN one keeps those that it has is only tested, and so is pairing an
  open file on NFS with its name.
- The process that's found for each id that you give gets a heading, and a line that names each piece
  of its code that isn't current. If none is found, the id gets a heading itself. Choosing the path
  that's shown, and wording and printing those lines, is only tested.
- Only a process that was found in that way is inspected, or can be RESTART or CURRENT. That a thread's
  id finds the right process, and that it's reported once, is only tested.

*The verdict:*
- A file whose identity was found on disk is never called replaced or deleted, unless it was taken
  for what a bind mount or NFS keeps of a deleted file. Telling those apart is only tested.
- A file that wasn't found is never current. If it was also seen to have no links, which takes root
  for a library, it's out of date, unless it's shared code and nothing is seen in its place. (Without
  root, identity on btrfs, overlayfs and the like is the inode alone.)
- A process is told to restart only if some of its code or its app was judged out of date.
- It's current only if its program was checked, all of its code is current, some path was seen to lead
  to the inode of each privately mapped library, and no failure was recorded.
- It's current only if the program and each privately mapped library, when they were examined, had
  last changed no later than the start that was worked out for the process. Working out that start is
  only tested, and so is that a change alone brings no restart.
- It's RESTART or CURRENT only if a last check found a live process with the same id and start time.
- The exit code that's worked out is 0 exactly when every process is current, and 1 exactly when one
  needs a restart.

*With `--app`:*
- Each folder that's found at or below PATH is listed, and each name in it is examined. The app files,
  folders and failures that are found there are all kept, apart from what has vanished. So are the
  links that are followed to PATH. Finding that way and noting the folders on it is only tested, and
  so is which names are code's.
- A process is current only if none of those files and links had changed since the start that was
  worked out for it, no folder had changed without its modification time, and there was no failure.
  That leaves out a file whose path was judged as its program or a library, and what's skipped.
- With the same exceptions, a process outside a container isn't current if an app file has a path that
  was read for one of its open files with no links left. Nor is it if a link that was taken for code
  has. Reading those paths, which links are taken for code, and matching a path in a container or
  through /proc are only tested.
- A link or an app file can only bring a restart if it has changed, or was matched with such a path, and
  nothing else in the app can. Showing just three lines never hides one. Which of the five lines a
  change gets, their order, and the count in "and N more" are only tested.
- The app's findings never make a verdict milder. They leave alone the code, the deleted files and the
  recorded failures, which are what the table and the total are made from.

*With `--skip`:*
- Every file and folder at or below a skipped path, by whole names, is skipped, if the way to the app
  could be followed. A link on that way is never skipped.
- There's a report only if the place that each `--app` was followed to isn't skipped. The refusal's
  message and exit code are only tested.
- Nothing else is skipped, unless it's taken for the same place under another path. That this happens
  only through /proc, and only for the same file or folder, is only tested.
- What's skipped gets no `app` line. Everything else is judged as usual, so skipping never makes a
  verdict worse. That assumes that `--skip` doesn't alter what's read about the process.
- That assumption is only tested. So are looking PATH up, and passing the choice of what's skipped on
  to where the app is judged.
- As with any app, the code, the deleted files and the recorded failures are left alone.

*Failures:*
- A failure is recorded if the process's status, memory map, program, namespace or mount table
  couldn't be read, or if the last inspection couldn't list its descriptors or examine one of them.
- A path on disk that can't be looked up is noted as unreadable, unless it's too long for any file.
  A file isn't current if a name that it may have been moved from was noted so.
- These failures aren't recorded: `readlink`'s, that of examining a mapping, which leaves its size
  unknown, that of reading a parent's status or program or of dating a rename, and that of a second
  search for a container's file, outside the container. Nor is a failure to tell which line an app's
  change gets, or to look up an open file's old path.

*Space:*
- The total counts each file that was found once, by its allocated blocks, with nothing for one that
  was seen to have links, unless its only link was seen to be its .nfs name. A size that nobody could
  read is counted and worded as unknown. The total then says "at least", as it does if a failure was
  recorded.

**Checked by the compiler:** apart from running `readlink`, it only reads files. It starts or signals
no other program, and uses no network.

**Only tested:**
- Reading the fields of each line in /proc, and of what `stat` gives.
- Choosing which paths to look at, which names are backups', NFS's, unnamed files' or shared
  memory's, and which mapping is the program.
- Measuring what NFS keeps without root, and noticing that an open file on NFS couldn't be named.
- Saying that a path is too long.
- When a process's code was loaded, and whether a file may have been moved since then.
- Starting again when code changes during an inspection.
- That descriptors that close, and changes that are skipped, don't slow a check, and that a file that
  stays open keeps its name.
- That only deleted files are listed, telling disk space from memory, and printing the table and the
  totals' figures.

src/model.tests plays drawn histories of three processes on a fake /proc, with upgrades, renames, links
and execs. It compares the verdicts, the table and the totals with a model's, and then fails each call
in turn. src/upgrades.tests does the same for upgrades that keep the old file, with forks, and judges by
the path that the code was loaded from. Other drawn tests cover files that take an open one's path
(src/replacements.tests), forks and reloads (src/origin.tests), threads (src/main.tests) and the calls
that a busy worker costs (src/busy.tests).

The scripts in test/ try real processes, with root's access to mappings and without, and need `cc`,
`python3` and `setpriv`. Among them, test/deployments.py compares `--app` and `--skip` with a model on
drawn deployments, test/stress.py checks 300 processes against an app of 50,000 files, and test/busy.py
times 30 workers with 900 open files each. Containers, bind mounts, btrfs and reused process ids are
tested only against the fake, and so are open files on NFS. For mapped ones, the scripts make NFS's
rename by hand.
