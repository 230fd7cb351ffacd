# Notes

## Open questions about the spec
- **Does a library that was overwritten in place need a restart?** `cp new.so lib.so` keeps the
  file's identity, and the spec says that the verdict follows identity. So the process counts as
  current. It may well crash, though, so the report adds a caution.
- **Is a deleted file on a tmpfs "disk space"?** It's taken not to be. It's listed, with a total of
  its own for memory.
- **Should any rename count as a replacement, if another file takes the old name?** The kernel
  forgets that name, so only the usual names for backups are caught. After `mv lib.so lib.so.1` and
  a new lib.so, the process is current, with a caution.

## Rules that must always hold
1. A process whose program or library was replaced or deleted is told to restart, and I'm shown
   that file.
2. I'm never told to restart because of a deleted scratch file, or a file whose real name ends in
   "(deleted)".
3. A process that vanished, or that couldn't be inspected in full, is never called current.
4. Each deleted file's space is counted once, however many processes hold it. Holes count for
   nothing, and so does a file that's still linked elsewhere.
5. A size that couldn't be read is shown as unknown, and never passed off as zero.
6. The tool never signals my processes or changes a file.

## Other rules
- Processes are named by id. One that's named twice is reported once.
- A library is any file that's mapped private and executable. If it's deleted, that calls for a
  restart even when nothing takes its name, as after an upgrade from libfoo.so.1.2 to libfoo.so.1.3.
- Code counts as deleted if only a bind mount still leads to it, in which case the mount has to be
  made again too, or if NFS has renamed it to .nfsXXXX.
- A file that's mapped shared and executable is taken for a JIT compiler's scratch file if it's just
  deleted, and for a library if it's replaced.
- A file that never had a name (O_TMPFILE) is a scratch file, however it's mapped.
- Mapped data, such as a locale archive, never calls for a restart.
- Code is "moved aside" if its name is now X.old, X.bak, X.orig, X.prev, X~ or X.~1~, another file is at X,
  and both changed after the process started. The kernel forgets a file's first name, so any
  other rename only gets the caution.
- The same goes for a folder above the code, if another file now has the code's old path. But if a
  file has since been added to that folder or removed, the rename can't be dated, which gives UNKNOWN.
- Code that's now at "X (deleted)" gives UNKNOWN if another file is at X, and both changed after the
  process started. Nothing tells whether it was moved there from X or always had that name.
- If X can't be looked up, each of the last two rules gives UNKNOWN. So does a deleted file that's
  mapped shared and executable, if its name can't be looked up.
- A forked process has its parent's code, so here it "started" when the ancestor that ran the program
  did. If that one is gone, as a daemon's is, code that has had a backup's name only since boot gives
  UNKNOWN when another file is at X, unless it changed after the oldest ancestor that's left started.
- The caution, "is the same file, but changed after the process started", follows the inode's ctime,
  so a chmod brings it too. It affects neither the verdict nor the exit code.
- One outdated file is enough for RESTART, even if the rest of the process couldn't be inspected.
- Zombies, kernel threads and programs that run from a memfd or an unnamed file are UNKNOWN. So is a process whose code
  changes during each of three inspections.
- Shared memory (memfd, System V or anonymous) is neither code nor a deleted file.
- A process in a container is compared with the container's files. Code that isn't there, but still
  has its name outside, was loaded before the process changed its root, and is judged outside.
  A path outside that can't be looked up counts as missing.
- Without root, a library on btrfs, overlayfs or another virtual device is matched by inode alone,
  since the memory map's device may not be the one that `stat` gives. If it's not, a deleted file
  that's both mapped and open is listed a second time, as unknown. Its bytes still count once.
- An open file that's still linked elsewhere isn't listed. A mapped one is, as "none (still linked)".
- The total says "at least" if a size is unknown, or if part of a process couldn't be read.
- A memory map writes a line feed as \012, just like those four real characters. Each reading of a
  name is tried. The one that leads to a file is shown, or else the one with line feeds. If it has
  more than six, the mixed readings aren't tried, so code that isn't found is UNKNOWN unless it's
  seen to have no links.
- In a name, control characters and bytes that aren't UTF-8 are shown as \xNN, and \ as \\.
