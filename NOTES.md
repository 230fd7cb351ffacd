# Notes

## Open questions about the spec
- **Does a library that was overwritten in place need a restart?** `cp new.so lib.so` keeps the
  file's identity, and the spec says that the verdict follows identity. So the process counts as
  current. It may well crash, though, so the report adds a caution.
- **Is a deleted file on a tmpfs "disk space"?** It's taken not to be. It's listed, with a total of
  its own for memory.

## Rules that must always hold
1. A process whose program or library was replaced or deleted is told to restart, and I'm shown
   that file.
2. I'm never told to restart because of a deleted scratch file, or a file whose real name ends in
   "(deleted)".
3. A process that vanished, or that couldn't be inspected in full, is never called current.
4. Each deleted file's space is counted once, however many processes hold it. Holes count for
   nothing, and so does a file that's still linked elsewhere.
5. A size that couldn't be read is shown as unknown, and never passed off as zero.
6. The tool never signals my processes or changes a file.
