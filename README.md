# What Needs Restarting

After an upgrade, this tool tells you which Linux processes are still running old code, so that you
can restart as few as possible. You name the processes. It shows the files that prove each verdict,
and adds up the disk space that their deleted files still hold. It never signals a process or changes
a file.

## Running it
Build the tool, and give it some process ids. A thread's id stands for its process.

    stet build -o tmp/what-needs-restarting
    tmp/what-needs-restarting $(pidof bash)

This example starts a program, replaces it and deletes its log. Then it checks that process and your
shell. Your ids and sizes will differ.

    cp /bin/sleep /tmp/demo
    head -c 3000000 /dev/urandom > /tmp/demo.log
    /tmp/demo 10 3< /tmp/demo.log &
    sleep 1; rm /tmp/demo /tmp/demo.log; cp /bin/sleep /tmp/demo
    tmp/what-needs-restarting $! $$

```
RESTART  8253  demo
  program replaced: /tmp/demo
CURRENT  1526  bash

   SPACE  DELETED FILE   HELD BY
 2.9 MiB  /tmp/demo.log  8253
44.0 KiB  /tmp/demo      8253

1 to restart, 0 unknown, 1 current.
Deleted files hold 2.9 MiB (3,047,424 bytes) of disk space.
```

| Verdict | What it means | Exit code |
|-|-|-|
| RESTART | Its program or a library was replaced, deleted or moved aside, or its app was deployed again. | 1 |
| UNKNOWN | It's gone, it couldn't be inspected in full, or its code or its app changed in a way that may be harmless. The reason follows. | 3 |
| CURRENT | Its code is still on disk, and no change was seen. It may hold deleted files. | 0 |

The report is in that order, and then by the disk space held. The first verdict in it gives the exit
code. A wrong command line exits with 2, and a report that couldn't be written exits with 4.

Code that "is the same file, but changed after the process started" may have been overwritten or
renamed. A chmod or a new hard link looks just the same, which is why that gives UNKNOWN.

Without root you can check your own processes, but the size of a file that's only mapped, such as a
library, is unknown. The names of deleted open files come from GNU `readlink`, and without it they're
shown as /proc/PID/fd/N. Space only comes back when every holder lets go, including any that you
didn't name.

## Checking your own application
The tool can't guess where your scripts, JAR files or releases are. `--app PATH` says that every named
process gets code from PATH, which is a file or a folder. You can repeat it.

    mkdir -p /tmp/shop/1 /tmp/shop/2; ln -sfn 1 /tmp/shop/current
    echo 'sleep 10; true' > /tmp/shop/1/run.sh; sleep 1
    sh /tmp/shop/current/run.sh &
    sleep 1; cp /tmp/shop/1/run.sh /tmp/shop/2; ln -sfn 2 /tmp/shop/current
    tmp/what-needs-restarting --app /tmp/shop/current $!

```
RESTART  8260  sh
  app link switched: /tmp/shop/current
  app file written: /tmp/shop/2/run.sh

1 to restart, 0 unknown, 0 current.
Deleted files hold 0 B of disk space.
```

The app's files are the file that PATH leads to, or the regular files below it that are executable,
have ".so." in their name, or end in .so, .py, .js, .mjs, .cjs, .rb, .pl, .pm, .php, .sh, .jar, .war
or .class. A process gets the worst three of these lines, and a count of the rest.

| Line | What happened after the process started | Verdict |
|-|-|-|
| app link switched | PATH is a symbolic link that changed, or it passes through one. | RESTART |
| app file replaced | An app file took the path of a file that the process still has open. | RESTART |
| app file written | An app file was written or added, and has a new modification time. | RESTART |
| app changed after the process started | Something else changed, as by a chmod, an install that keeps old dates or a folder's rename. | UNKNOWN |
| app couldn't be examined | The reason follows. | UNKNOWN |

If the app writes code for itself, as in a cache or among uploads, add `--skip PATH` to leave that file
or folder out, as in `--app /srv/blog --skip /srv/blog/var`. You can repeat it, and it needs `--app`.
It covers whole names, so skipping var doesn't skip var.py, and it has no wildcards.

If an `--app` leads to no regular file or folder, can't be looked up or is wholly skipped, the tool
says so and exits with 2, without a report. [NOTES.md](NOTES.md) has the finer rules.

## Limits
**CURRENT can miss an upgrade.**
- It misses a replaced library that has only data.
- Without `--app`, it misses scripts, JAR files and a switched symbolic link. It only sees a folder's
  rename if the new name is a backup's, such as app.old. It misses that too if the library's name
  changed as well, or if `mv app app.old` moved the folder into an existing one.
- With `--app`, it misses a switched link below PATH, and a code file that's only removed. A relative
  PATH starts at your real working folder, so after `cd current`, `--app .` misses that link.
- A folder's rename is hidden if the folder is touched, or gains or loses an entry, afterwards or a few
  milliseconds before. Only changes to its files are seen then, and open files that were deleted from
  its path.
- A worker can miss a change from before its fork, if its parent is gone, can't be read or now runs a
  program with another path.

**RESTART can be needless.** A library that a process unpacked, loaded and deleted, as Java's often
do, gives RESTART even straight after a restart. So can a JIT compiler's file whose name was reused, a
graceful reload with `--app`, or code that the app writes outside every `--skip`. A daemon that's
adopted by a program with the same path is mistaken for its worker, so an earlier change can count.

**Changes during a check** can put a deleted file's size under another's name, make a skipped file
count, or give UNKNOWN.

**Some things are out of its reach.** A path that goes up from /proc/PID/cwd isn't followed. A
descriptor that's waiting in a socket, or that a thread keeps to itself, isn't counted, and the total
doesn't then say "at least".

## How sure it is
**These are proved,** whatever /proc and the disk answer, for runs that finish:
- A process is CURRENT only if its memory map and descriptors could be read, and its program and
  privately mapped libraries were found on disk, unchanged since the start that was worked out for it.
- A process is RESTART only if some of its code or its app was judged out of date. Without `--app`, a
  file that's only open never causes that.
- A process is RESTART or CURRENT only if it was still running at a last check.
- With `--app`, a process isn't CURRENT if an app file that was found, or a link on the way, had changed
  since that start or couldn't be examined. That leaves out what's skipped, and its own program and
  libraries. An app's findings never make a verdict milder.
- The total that's worked out counts each deleted file that was found once, by its allocated blocks,
  unless it was seen to be linked elsewhere. If a size is unknown, the total says "at least".

The compiler checks that, apart from running `readlink`, the tool only reads files, starts or signals
no program, and uses no network.

**The rest is only tested,** or proved only in part. That includes reading the fields in /proc, working
out when a process started, following paths, recognizing code, backups and NFS's files by name, matching
a replaced open file with the app, and printing the report. That a process isn't UNKNOWN without cause
is only tested too.

`stet prove` checks the proofs, and `stet test --scripts` runs the tests. Those in src/ use a fake
/proc, and compare drawn histories with models. The scripts in test/ use real processes, and need `cc`,
`python3` and `setpriv`. Containers, bind mounts, btrfs, NFS mounts and reused process ids are only
tested against the fake.
