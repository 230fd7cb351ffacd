# Reviews

## 2027-01-06, at e3fcace
I ran the built tool on real processes, as root and with some of root's capabilities dropped. I tried
20 odd names for `--app` and `--skip`, paths with links, `..` and /proc, some 25 kinds of descriptor,
real "(deleted)" names, hard links, holes, a library cut short, swapped folders, forks, threads, files
that change during a run, no `readlink`, a full output, and 60,000 deleted mappings (2 s). I didn't try
containers, bind mounts, NFS, btrfs or another user.

D is an empty folder. Changes come at least 50 ms after the start.

### Bugs, worst first
1. **A thread's id gives CURRENT for a process that's out of date.** Start Python and load D/lib.so.
   Rewrite D/app/main.py, and lib.so in place. Then have it start a thread, and name the thread's id,
   such as htop and `top -H` show under "PID".
   - Right: the process's verdict, or a refusal, by rules 7 and 10 of NOTES.md. With `--app D/app`
     the process's own id gives RESTART, and a line for each file.
   - Seen: CURRENT and exit code 0, with `--app D/app` and without.
2. **An old worker turns CURRENT when its parent re-executes itself.** Start a parent, rewrite
   D/app/main.py, and have the parent fork. With `--app D/app` the worker is RESTART. Then have the
   parent exec its own program again, as some servers do on a reload.
   - Right: RESTART still, or at least UNKNOWN, by rule 10. The worker has the same old code. The
     exception that the owner accepted is for a parent that's gone or can't be read, and this one is
     alive and readable.
   - Seen: the worker is CURRENT, while the parent is RESTART in the same report.
3. **Busy workers take over a minute once any app file has changed, even a skipped one.** Fork 300
   workers that each hold 900 ordinary files open, and open and close up to 20 more every 10 ms or so.
   Touch D/app/main.py, the app's only file. Check them all with `--app D/app --skip D/app/main.py`.
   - Right: about the 8 s that the check took before the touch. The ticket for `--app` asks for a few
     seconds with 300 processes.
   - Seen: 70 s, and 69 s without `--skip`. The verdicts are right. If the workers close no files, it's
     16 s.
4. **A skipped file brings a RESTART at random, if the app is named through /proc.** A process works in
   D/app, which has 20,000 files. Once a second it writes conf/tmp and renames that to conf/s.php. Run
   with `--app /proc/PID/cwd --skip app/conf/s.php` from D.
   - Right: CURRENT every time, since the ticket says that what's replaced there gives no line. The
     file has one name, so README.md's limit for /proc doesn't cover it.
   - Seen: RESTART with `app file written: /proc/PID/cwd/conf/s.php` in 7 of 30 runs. With
     `--app app`, all 30 are CURRENT.
5. **A folder whose entries are changing is sometimes UNKNOWN.** A process writes D/app/tmp and renames
   it to D/app/settings.php, in a tight loop. Run with `--app app --skip app/settings.php` from D.
   - Right: CURRENT every time. Adding or removing an entry isn't a change to the app.
   - Seen: UNKNOWN with `app changed after the process started: D/app` in 46 of 10,000 runs.
6. **A path that goes up from /proc/PID/cwd isn't followed.** A process works in D/app/public, where
   cache is a link to ../var. D/app/var/t.php is written. `ls /proc/PID/cwd/cache/` lists it.
   - Right: CURRENT with `--app D/app --skip /proc/PID/cwd/cache`, since PATH's links are followed.
     RESTART with `--app /proc/PID/cwd/cache`.
   - Seen: the first is RESTART for t.php. The second exits with 2 and "access is denied", as root.

### Known gaps, for the owner to decide
README.md or NOTES.md allows each of these, and I saw each one.

These give CURRENT and exit code 0 after an upgrade:
- **A swapped folder that then gets a new entry.** With D/new staged before the start, run
  `mv app app.old; mv new app; mv app.old/uploads app/`. That's a likely way to deploy for someone who
  uses `--skip app/uploads`.
- **The same, though the tool has the proof.** A process has app/a.jar open. After
  `rm -r app; mv new app; mkdir app/logs` it's CURRENT with `--app app`, while the table lists
  app/a.jar as deleted and held by it.
- **A rollback by a link below PATH,** as with `--app app` when app/current is switched. So is a switch
  with `--app .` from inside current, or with `--app /proc/PID/cwd`.
- **A skip that covers the whole app,** as with `--skip /`, or a skipped link that leads back to the
  app's top. Nothing says that no file was judged.
- **A replaced library that has only data,** and so no executable mapping.
- A removed code file, or a changed .ts, .pyc, .lua, .phar or .dll file.
- An app file that's mapped shared and executable, and is overwritten. It does get a line.
- A worker that was forked after the change, and whose parent has exited.
- Without `--app`, a switched libfoo.so.1 link, or a program's folder renamed to app-1.0 and replaced.

These give a RESTART that restarting won't cure:
- A start script that updates the app and then execs the server.
- A library that's loaded from a skipped folder and then deleted. NOTES.md asks about this one.
- A deleted scratch file that's mapped private for reading, in a process with READ_IMPLIES_EXEC. It
  meets NOTES.md's definition of a library, but goes against rule 2.

## 2027-01-06, a second review, at efb0f27
I looked where the first review didn't, and didn't try its bugs again. Nothing was wrong with:
- Java with a replaced JAR, Node with a git checkout, Python's multiprocessing, a program run through
  ld.so, a stopped process, and one whose mappings keep changing.
- 120 drawn odd names for a program, a library and an open file, open files in /proc and in a folder
  that can't be searched, preallocated space, and dates at the ends of what ext4 and tmpfs allow.
- Running the tool from a deleted, unsearchable or oddly named folder, with no environment, with
  closed streams, or with few descriptors.
- 2,000 processes (3 s), and 300 processes with 90,000 deleted files or 300,000 skipped ones (4 s each).

I didn't try containers, bind mounts, NFS, btrfs or another user either. D and the timing are as above.

### Bugs, worst first
7. **A swapped app folder is CURRENT if it got an entry just before the swap.** Before the start, make
   D/app/main.py, a different D/new/main.py, and the folder D/uploads. The process runs a program from
   outside D, and works in /. Then, from D, run this in Python, and check with `--app app`:
   `os.symlink("../uploads", "new/uploads"); os.rename("app", "app.old"); os.rename("new", "app")`.
   - Right: UNKNOWN and exit code 3, with `app changed after the process started: D/app`, by
     README.md's table and finding 4 of the ticket for `--app`. The folder's last change is its rename.
     The limit that the owner accepted is for a *later* entry, and here there's none.
   - Seen: CURRENT and exit code 0 in 50 of 50 runs, on ext4 and on tmpfs. With `ln -s` and `mv` in a
     shell script, it was 6 of 90 runs on ext4. With a pause of 20 ms after the link, all are UNKNOWN.
8. **The table gives one deleted file's size under another's name.** A process creates D/big, writes
   1 MiB, deletes it, and closes it 100 ms later. It does the same with 4 KiB in D/small, and repeats.
   - Right: `1.0 MiB  D/big` or `4.0 KiB  D/small`, or else no row, or one that's named /proc/PID/fd/N.
     Neither file ever has the other's size.
   - Seen: `1.0 MiB  D/small` or `4.0 KiB  D/big` in 21 of 2,000 runs, with no warning. If each file is
     held for 10 ms, it's 252 of 2,000.

### More gaps, for the owner to decide
I saw each of these. The rules allow them or don't cover them, so I don't count them as bugs.

These give CURRENT and exit code 0 after an upgrade:
- **An app file that's replaced by a link.** A process has app/a.jar open. After
  `ln -sfn ../a-2.jar app/a.jar` it's CURRENT with `--app app`, while the table lists app/a.jar as
  deleted and held by it.
- **A folder moved to a backup's name, when the new library has a new version in its name.** A process
  has loaded lib/libfoo.so.1, a link to libfoo.so.1.2. Run `mv lib lib.old`, make a new lib where that
  link leads to libfoo.so.1.3, and check without `--app`. README.md's limits read as if this were seen.
- **`mv app app.old; mv new app` when app.old is left from last time,** so that the program ends up in
  app.old/app. That's without `--app` too.

These give UNKNOWN for a process that needs a restart:
- **A process that keeps loading and unloading plugins,** one each millisecond or so, while a library
  that it holds throughout is replaced. It was UNKNOWN in 272 of 300 runs, with no line for that library.
- A process whose main thread has exited while another runs on. Its deleted library isn't shown.
- After `current` is switched, an old process goes from RESTART to UNKNOWN once it loads one library
  through that link, though it's still working in the old release.

These give a needless RESTART:
- **A skipped cache that's rebuilt during the check.** An app of 20,000 files removes data/cache once a
  second, and 100 ms later makes it again and writes t.php there. With `--skip app/data/cache` it was
  RESTART for t.php in 10 of 100 runs. The ticket says that a PATH that leads nowhere skips nothing.
- `ln -sfn` that makes `current` again with the same target, for a process that works elsewhere.

And two others:
- A process with 19,000 deleted files open takes 0.7 s to check, but 14 to 27 s if it exits meanwhile.
- A deleted 5 MB file whose descriptor is waiting in the process's own Unix socket isn't listed. The
  total is 0 B, without "at least".
