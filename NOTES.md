# Notes

## Rules that must always hold
1. A process whose program or library was replaced or deleted is told to restart, and I'm shown
   that file.
2. I'm never told to restart because of a deleted scratch file, or a file whose real name ends in
   "(deleted)".
3. A process that vanished, or that couldn't be inspected in full, is never called current.
4. Each deleted file's space is counted once, however many processes hold it, and that includes one
   that NFS keeps. Holes count for nothing, and so does a file that's still linked elsewhere.
5. A size that couldn't be read is shown as unknown, and never passed off as zero.
6. The tool never signals my processes or changes a file.
7. A process is never called current if the file of its program, or of a privately mapped library,
   was seen to have changed after the process started. Such a change alone never tells me to restart,
   unless the rules for a backup's name do.
8. With `--app`, a process is never called current if an app file, or a link on the way to it, was
   seen to have changed after the process started, or if part of the app couldn't be examined. Nor is
   it while it's seen to hold open a deleted file, with no links left, whose path is now an app file's.
   All of that leaves out what's skipped.
9. `--app` never makes a verdict milder, and `--skip` never makes one worse. Neither alters the deleted
   files' table or total.
10. A change outside every skipped path counts just as it does without `--skip`.
11. I never get a report if a whole `--app` was skipped.
12. A process gets the same verdict by a thread's id as by its own.

## Other rules

### Processes
- A process is reported once, under its own id and name, however many of its ids are given. An id
  whose process can't be found out is UNKNOWN.
- One outdated file is enough for RESTART, even if the rest of the process couldn't be inspected.
- Zombies, kernel threads and programs that run from a memfd or an unnamed file are UNKNOWN. So is
  a process whose code changes during each of three inspections.
- A forked process that hasn't run a program of its own counts from the start of the ancestor that
  ran its program. It also counts from its parent's start when their programs have the same path,
  whether or not either was replaced. A renamed one has its new path. If the ancestor that ran it is
  gone, can't be read or has since run a program with another path, nothing tells a worker from a
  daemon, and it counts from the oldest ancestor that's left. Code that was moved aside between boot
  and then gives UNKNOWN.
- A start is only known to 10 ms, and by today's clock. A move or a change within that time isn't
  noticed. Setting the clock forward can hide a later one, and setting it back can show an earlier one.
- "Changed after the process started" follows the inode's ctime, so `cp -p` doesn't hide a change. It
  covers a re-exec after an upgrade, a library that was written after the start, and a ctime that's
  ahead of our clock, as an NFS server's may be.
- A process in a container is compared with the container's files. Code that isn't there, but still
  has its name outside, was loaded before the process changed its root, and is judged outside. A doubt
  outside doesn't make it UNKNOWN, since a container's paths are often unrelated to ours. So for such
  code, a real "X (deleted)" that can't be looked up gives RESTART, and a replaced file that's mapped
  shared is missed.

### Code
- A library is any file that's mapped private and executable. If it's deleted, that calls for a
  restart even when nothing takes its name, or when a bind mount still leads to it. That mount then has
  to be made again too.
- Mapped data and files that never had a name (O_TMPFILE) never call for a restart. Shared memory
  (memfd, System V or anonymous) is neither code nor a deleted file.
- A file that's only mapped shared and executable may be a JIT compiler's. It's a scratch file if it's
  just deleted, and a library if it's replaced. If it has only changed, it gets a line and leaves the
  process CURRENT. It gives UNKNOWN if it's deleted and its name can't be looked up, or if NFS keeps it.
- Code is "moved aside" if its name is now X.old, X.bak, X.orig, X.prev, X~ or X.~1~, another file is
  at X, and both changed after the process started. A backup that's run on purpose looks the same
  after a chmod of both.
- The same goes for a folder above the code, if another file now has the code's old path. But once a
  file is added to that folder or removed, the rename can't be dated, which gives UNKNOWN.
- Code that's now at "X (deleted)" gives UNKNOWN if another file is at X, and both changed after the
  process started. Nothing tells whether it was moved there from X or always had that name.
- If X can't be looked up, each of the last three rules gives UNKNOWN.
- Without root, a library on btrfs, overlayfs or another virtual device is matched by inode alone,
  since the memory map's device may not be the one that `stat` gives.

### Deleted files
- An open file that's still linked elsewhere isn't listed. A mapped one is, as "none (still linked)".
- A deleted file on a tmpfs is memory. It's listed, with a total of its own.
- The total says "at least" if a size is unknown, or if part of a process couldn't be read.
- In place of deleting a file that's in use, NFS renames it to .nfs and 24 hex digits. Such a file
  counts as deleted, is listed under that name, and is measured even without root. That name isn't a
  link, but a second .nfs name is. A mapped file is known by the name alone, on any file system. One
  that's only open is found just on an NFS mount, and if its name can't be read, it isn't listed, the
  total says "at least" and the verdict is unaffected.
- Deleted files on btrfs or overlayfs aren't merged by path, since two snapshots can match. So without
  root, one that's both mapped and open is listed a second time, as unknown. Its bytes count once.

### Names
- A process is UNKNOWN if its code, or a file that it has open, has a path of more than 4,095 bytes.
  The reason says so. For the program or an open file that can't be told from access being denied,
  so the reason gives both.
- A memory map writes a line feed as \012, just like those four real characters. Each reading of a
  name is tried. The one that leads to a file is shown, or else the one with line feeds. If it has
  more than six, the mixed readings aren't tried, so code that isn't found is UNKNOWN unless it's
  seen to have no links.
- In a name, control characters and bytes that aren't UTF-8 are shown as \xNN, and \ as \\.

### With `--app PATH`
- PATH is looked up as the tool sees it, even for a process in a container. A link in /proc, such as
  /proc/PID/root, is followed, but is neither judged nor resolved in the paths that are shown.
- Each path comes once, under its worst finding. Lines are in the order of README.md's table, and then
  by path.
- A path that's judged as the process's program or library isn't an app file, unless that was a
  container's path and ours leads to another file.
- An app file that's the program or a library under another path, as a hard link or a container's
  volume is, is only "changed" when it's written in place. So is an executable that NFS keeps.
- A switched link is only "changed" if the program, a library or the working folder is seen to be at
  or inside what PATH leads to. Code that was replaced or deleted isn't inside anything.
- A folder on the way to PATH, at it or below it is "changed" if its ctime is after the start and
  differs from its modification time. The way begins at /, even if PATH is relative.
- A file is "replaced" whatever its dates, if the old one that's open has no links left. If that's
  still linked elsewhere, the new one must have changed since the start. If the old one is only mapped,
  is kept by NFS, was moved away before it was deleted or has a name that can't be read, the new one
  goes by its dates. So it may be just "changed", or get no line if it was staged before the start.
- In a container, or for a PATH through a link in /proc, what's now at the path of an open file with no
  links is matched with the app by identity. If it can't be looked up, the paths alone are compared.
- A link below PATH is only judged if it has a code name, and the path of an open file with no links
  left. It's "replaced" if it leads to a regular file, and "couldn't be examined" if that can't be told.
  A link on the way to an app of one file is judged in that way too.

### With `--skip PATH`
- What's at or below PATH is left out of every app. It gives no line, isn't counted in "and N more",
  and needn't be readable.
- PATH is looked up as an app's is. One that's empty, leads nowhere or can't be looked up skips nothing,
  and is no error.
- A skip goes where its links lead, and doesn't cover the links themselves. So `--skip app/a.jar`
  doesn't hide that an open a.jar was replaced by a link. Skipping its folder does.
- It goes by path, so a skipped file still counts under a hard link or a bind mount elsewhere.
- A path through a link in /proc is matched by identity. That doesn't find a folder above the place that
  the link leads to, or a file that has several names, unless `--app` begins the same way.
- These still count in a skipped folder: a program or a library, even if the app compiled it there, a
  link on the way to an app, and a failure to follow that way.
- A working folder that's skipped is still inside the app, when a switched link is judged. So a skipped
  folder is still listed, and `--skip` saves no time there.
- A refusal names the first app that's wholly skipped, and the first `--skip` that covers it.
