# Notes

## Rules that must always hold
1. A process whose program or library was replaced or deleted is told to restart, and I'm shown
   that file.
2. I'm never told to restart because of a deleted scratch file, or a file whose real name ends in
   "(deleted)".
3. A process that vanished, or that couldn't be inspected in full, is never called current.
4. Each deleted file's space is counted once, however many processes hold it. Holes count for
   nothing, and so does a file that's still linked elsewhere.
5. A size that couldn't be read is shown as unknown, and never passed off as zero.
6. The tool never signals my processes or changes a file.
7. A process is never called current if the file of its program, or of a privately mapped library,
   was seen to have changed after the process started.
8. Such a change alone never tells me to restart, unless the rules for a backup's name do.
9. A file that NFS keeps for a process is counted once, and for nothing if it's still linked
   elsewhere.
10. With `--app`, a process is never called current if an app file, or a link on the way to it, was
    seen to have changed after the process started, or if part of the app couldn't be examined. That
    leaves out what's skipped.
11. `--app` never makes a verdict milder, and never alters the deleted files' table or total.
12. A change outside every skipped path counts just as it does without `--skip`.
13. `--skip` never makes a verdict worse, and never alters the deleted files' table or total.
14. With `--app`, a process is never called current while it's seen to hold open a deleted file, with
    no links left, whose path is now an app file's that isn't skipped.
15. A process gets the same verdict by a thread's id as by its own.
16. I never get a report if a whole `--app` was skipped.

## Other rules
- Processes are named by id. One that's named twice, by any of its ids, is reported once.
- A library is any file that's mapped private and executable. If it's deleted, that calls for a
  restart even when nothing takes its name, as after an upgrade from libfoo.so.1.2 to libfoo.so.1.3.
- So a library that a process unpacked, loaded and deleted is RESTART.
- Code counts as deleted if only a bind mount still leads to it, in which case the mount has to be
  made again too, or if NFS has renamed it to .nfsXXXX.
- So a JIT compiler's shared file gives UNKNOWN once NFS has renamed it, where the same deletion on a
  local disk leaves the process CURRENT.
- A file that's mapped shared and executable is taken for a JIT compiler's scratch file if it's just
  deleted, and for a library if it's replaced. So a JIT compiler's file whose name was reused is
  RESTART.
- A file that never had a name (O_TMPFILE) is a scratch file, however it's mapped.
- Mapped data, such as a locale archive, never calls for a restart.
- Code is "moved aside" if its name is now X.old, X.bak, X.orig, X.prev, X~ or X.~1~, another file is
  at X, and both changed after the process started. A backup that's run on purpose looks the same
  after a chmod of both.
- The same goes for a folder above the code, if another file now has the code's old path. But once a
  file is added to that folder or removed, the rename can't be dated, which gives UNKNOWN.
- Code that's now at "X (deleted)" gives UNKNOWN if another file is at X, and both changed after the
  process started. Nothing tells whether it was moved there from X or always had that name.
- If X can't be looked up, each of the last three rules gives UNKNOWN. So does a deleted file that's
  mapped shared and executable, if its name can't be looked up.
- Without `--app`, a switched symbolic link isn't seen, and nor is a folder that's renamed to
  something other than a backup's name.
- A forked process has its parent's code, so it counts as starting when the ancestor that ran the
  program did. If that one is gone, as a daemon's is, code that was moved aside between boot and the
  start of the oldest ancestor that's left gives UNKNOWN.
- A forked process that hasn't run a program of its own also counts from its parent's start when their
  programs have the same path, whether or not either was replaced. A renamed one has its new path.
- A worker whose parent is gone, can't be read or has run a program with another path is CURRENT if
  its code or its app changed before the fork, unless the code has a backup's name. Nothing tells it
  from a daemon that started afterwards.
- A start is only known to 10 ms, and by today's clock. A move or a change within that time isn't
  noticed. Setting the clock forward can hide a later one, and setting it back can show an earlier one.
- "Changed after the process started" follows the inode's ctime, so `cp -p` doesn't hide a change.
  A ctime that's ahead of our clock, as an NFS server's may be, counts as one.
- One outdated file is enough for RESTART, even if the rest of the process couldn't be inspected.
- Zombies, kernel threads and programs that run from a memfd or an unnamed file are UNKNOWN. So is
  a process whose code changes during each of three inspections.
- A process is UNKNOWN if its code, or a file that it has open, has a path of more than 4,095 bytes.
  The reason says so. For the program or an open file that can't be told from access being denied,
  so the reason gives both.
- Shared memory (memfd, System V or anonymous) is neither code nor a deleted file.
- A process in a container is compared with the container's files. Code that isn't there, but still
  has its name outside, was loaded before the process changed its root, and is judged outside.
- A doubt outside a container doesn't make a process UNKNOWN, since a container's paths are often
  unrelated to ours.
- Without root, a library on btrfs, overlayfs or another virtual device is matched by inode alone,
  since the memory map's device may not be the one that `stat` gives.
- Deleted files on btrfs or overlayfs aren't merged by path, since two snapshots can match.
- A deleted file on a tmpfs is memory. It's listed, with a total of its own.
- Descriptors that a thread keeps to itself aren't counted, and don't make the total say "at least".
- An open file that's still linked elsewhere isn't listed. A mapped one is, as "none (still linked)".
- A .nfs name doesn't count as a link. A mapped file is known by that name alone, on any file system.
- A file with two .nfs names is taken to be linked elsewhere, and counts for nothing.
- The total says "at least" if a size is unknown, or if part of a process couldn't be read. It does
  too if the name of a file that's open on NFS couldn't be read. That file isn't listed, and the
  verdict is unaffected.
- A memory map writes a line feed as \012, just like those four real characters. Each reading of a
  name is tried. The one that leads to a file is shown, or else the one with line feeds. If it has
  more than six, the mixed readings aren't tried, so code that isn't found is UNKNOWN unless it's
  seen to have no links.
- In a name, control characters and bytes that aren't UTF-8 are shown as \xNN, and \ as \\.

### With `--app PATH`
- Every named process gets code from each PATH, which is looked up as the tool sees it. One that leads
  to no regular file or folder, or that can't be looked up, exits with 2 and no report.
- App files are the file at PATH, or the regular files below it that have any execute bit, have ".so."
  in their name or end in a code suffix.
- A link below PATH is only judged if it has a code name, and the path of an open file with no links
  left. It's "replaced" if it leads to a regular file, and "couldn't be examined" if that can't be told.
  A link on the way to an app of one file is judged in that way too.
- A path that's judged as the process's program or library isn't an app file, unless that was a
  container's path and ours leads to another file.
- An app file that's the program or a library under another path, as a hard link or a container's
  volume is, is only "changed" when it's written in place.
- An executable file that NFS keeps as .nfsXXXX is only "changed" too, until NFS removes it.
- The findings, worst first, are a switched link, a replaced file and a written file, which give
  RESTART, and then any other change and a part that couldn't be examined, which give UNKNOWN.
- A switched link is only a change if the program, a library or the working folder is seen to be at
  or inside what PATH leads to. Code that was replaced or deleted isn't inside anything.
- A file is "replaced" if the process has the old one open. If that's still linked elsewhere, the new
  one must also have changed since the start. If the old one is only mapped, or NFS keeps it, or its
  name can't be read, the new one goes by its dates.
- In a container, or for a PATH through a link in /proc, what's now at the path of an open file with no
  links is matched with the app by identity. If it can't be looked up, the paths alone are compared.
- A folder counts if its ctime is after the start and differs from its modification time. Those on the
  way to PATH begin at /, even if PATH is relative.
- A link in /proc, such as /proc/PID/root, is followed, but is neither judged nor resolved in the
  paths that are shown.
- Each path comes once, under its worst finding. Three are shown, by finding and then by path.

### With `--skip PATH`
- What's at or below PATH is left out of every app. It gives no line, isn't counted in "and N more",
  and needn't be readable.
- If several apps are wholly skipped, only the first is named, with the first `--skip` that covers it.
- PATH is looked up as an app's is, and covers whole names, with no wildcards. One that's empty, leads
  nowhere or can't be looked up skips nothing, and is no error. Without `--app` it exits with 2.
- What's skipped is where PATH's links lead, and not the links themselves. So `--skip app/a.jar` doesn't
  hide that an open a.jar was replaced by a link. Skipping its folder does.
- A link in a skipped folder still counts if it leads to the app, as with
  `--app deploy/current --skip deploy`.
- A program or a library in a skipped folder keeps its own rules, even if the app compiled it there.
- It goes by path, so a skipped file still counts under a hard link or a bind mount elsewhere.
- A link in /proc isn't resolved, so a path through one is matched by identity. That doesn't find a
  file that has several names, or a folder above the place that the link leads to.
- If the way to an app can't be followed, that's reported wherever it ends.
- A working folder that's skipped is still inside the app, when a switched link is judged.
