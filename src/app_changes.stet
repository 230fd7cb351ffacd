// Judges the parts of the app against one process.
import ./app_part { Part }
import ./findings { AppFinding, AppFindings, AppProblem, CodeFile, Pid, gives_restart }
import ./host { FileStat }
import ./identity { FileId }
import ./names
import ./replacements { Replacements }
import ./skips
import ./surroundings

const max_shown = 3

// What's known of the process. `loaded` has the files of its program and its private libraries.
// `surroundings` are only looked for if a link has changed.
type Facts {
  started: Moment,
  code: [CodeFile],
  code_paths: Set<Text>,
  loaded: Set<FileId>,
  replaced: Replacements,
  surroundings: Set<FileId>,
}
  claim every file in @code { @code_paths.has(file.path) }

// A whole app may have changed, so only the paths that are shown get copied.
type Found { path: Str, problem: AppProblem }

// `parts` are in the order of their paths, and `code` is what was judged without them.
pub fn judge(
  pid: Pid,
  started: Moment,
  code: [CodeFile],
  replaced: Replacements,
  parts: [Part],
) -> AppFindings {
  claim result.worst.is_empty()
    == (is_untouched(parts, started, code) and not any_replaces_unlinked(parts, replaced, code))

  // Only a link or a file that has changed, or has taken an open file's place, brings a restart,
  // and never the process's own code.
  claim every found in result.worst {
    if gives_restart(found.problem) { has_cause(found.path, parts, started, replaced, code) }
  }

  // Showing only a few never hides a restart.
  claim last Facts.worst_of_each_path(facts, _) returned _
    and if any part in parts { facts.calls_for_restart(part) } {
      any found in result.worst { gives_restart(found.problem) }
    }

  // A working folder is inside the app even if it's skipped, or `--skip` could bring a restart.
  claim before surroundings.find(_, _, searched) { searched == parts }

  has_new_link = parts.any(part => part.seen is :link(changed, _) and changed > started)
  facts = Facts {
    started,
    code,
    code_paths: Set.of(code.map(file => file.path)),
    loaded: Set.of(code.filter(file => not file.is_shared).filter_map(file => file.id)),
    replaced,
    surroundings: if has_new_link { surroundings.find(pid, code, parts) } else { Set() },
  }

  var found = facts.worst_of_each_path(parts)
  found.sort_by_int(entry => findings.rank(entry.problem))
  shown = found.first_items(max_shown)
  AppFindings {
    worst: shown.map(entry => AppFinding { path: entry.path, problem: entry.problem }),
    others: found.size - shown.size,
  }
}

// No part of the app has changed since the start, and all of it was examined, apart from what's
// skipped.
pub spec fn is_untouched(parts: [Part], started: Moment, code: [CodeFile]) -> Bool {
  every part in parts { part.is_skipped or is_unchanged(part, started, code) }
}

spec fn is_unchanged(part: Part, started: Moment, code: [CodeFile]) -> Bool {
  match part.seen {
    :file(stat) => stat.changed <= started or is_own_code(part.path, stat.id, code)
    :link(changed, _) => changed <= started
    :code_link(_, _) => true
    :folder(stat) => stat.changed <= started or stat.changed == stat.modified
    :unexamined(_) => false
  }
}

spec fn any_replaces_unlinked(parts: [Part], replaced: Replacements, code: [CodeFile]) -> Bool {
  any part in parts {
    not part.is_skipped and replaces_unlinked(part, replaced, code)
  }
}

spec fn replaces_unlinked(part: Part, replaced: Replacements, code: [CodeFile]) -> Bool {
  replaced.of_unlinked.has(part.path) and match part.seen {
    :file(stat) => not is_own_code(part.path, stat.id, code)
    :code_link(id, _) => not is_own_code(part.path, id, code)
    :link(_, _) | :folder(_) | :unexamined(_) => false
  }
}

// A part at this path isn't skipped, and is one that may bring a restart.
spec fn has_cause(
  path: Str,
  parts: [Part],
  started: Moment,
  replaced: Replacements,
  code: [CodeFile],
) -> Bool {
  any part in parts {
    not part.is_skipped and part.path == path and may_be_outdated(part, started, replaced, code)
  }
}

spec fn may_be_outdated(
  part: Part,
  started: Moment,
  replaced: Replacements,
  code: [CodeFile],
) -> Bool {
  replaces_unlinked(part, replaced, code) or match part.seen {
    :file(stat) => stat.changed > started and not is_own_code(part.path, stat.id, code)
    :link(changed, _) => changed > started
    :code_link(_, _) | :folder(_) | :unexamined(_) => false
  }
}

spec fn is_own_code(path: Str, id: FileId, code: [CodeFile]) -> Bool {
  any file in code {
    file.path == path and (file.id == id or file.freshness is not :current)
  }
}

spec fn Facts.calls_for_restart(self, part: Part) -> Bool {
  not part.is_skipped and @problem(part) is some(problem) and gives_restart(problem)
}

spec fn has_restart(found: [Found]) -> Bool {
  any entry in found { gives_restart(entry.problem) }
}

fn Facts.worst_of_each_path(self, parts: [Part]) -> List<Found> {
  claim result.is_empty()
    == (is_untouched(parts, @started, @code) and not any_replaces_unlinked(parts, @replaced, @code))
  claim every entry in result {
    if gives_restart(entry.problem) { has_cause(entry.path, parts, @started, @replaced, @code) }
  }

  claim if any part in parts { @calls_for_restart(part) } { has_restart(result) }

  // Each finding is that of a part that isn't skipped, and each such part's path has a finding
  // that's at least as bad as its own.
  claim every entry in result {
    any part in parts {
      not part.is_skipped and part.path == entry.path and @problem(part) == entry.problem
    }
  }

  claim every part in parts {
    if not part.is_skipped and @problem(part) is some(problem) {
      any entry in result {
        entry.path == part.path and findings.rank(entry.problem) <= findings.rank(problem)
      }
    }
  }

  var found = List<Found>()
  for part in parts {
    if part.is_skipped { continue }
    problem = @problem(part) else continue
    if found.last() is some(last) and last.path == part.path {
      if findings.rank(last.problem) <= findings.rank(problem) { continue }
      _ = found.pop()
    }

    found.push(Found { path: part.path, problem })
  }

  found
}

// Skipping brings no finding, and no restart, that there wouldn't be without it.
pub proof fn skipping_is_never_worse(facts: Facts, marked: [Part], plain: [Part]) {
  require skips.is_same_but_for_marks(marked, plain)
  require every part in plain { not part.is_skipped }

  claim if facts.worst_of_each_path(plain).is_empty() {
    facts.worst_of_each_path(marked).is_empty()
  }

  claim if has_restart(facts.worst_of_each_path(marked)) {
    has_restart(facts.worst_of_each_path(plain))
  }
}

fn Facts.problem(self, part: Part) -> AppProblem? {
  claim (result is none)
    == (is_unchanged(part, @started, @code) and not replaces_unlinked(part, @replaced, @code))
  claim if result is some(problem) and gives_restart(problem) {
    may_be_outdated(part, @started, @replaced, @code)
  }

  if @is_replacement(part) {
    return if part.seen is :code_link(_, some(reason)) {
      :unexamined(reason)
    } else {
      :file_replaced
    }
  }

  match part.seen {
    :link(changed, _) if changed <= @started => none
    :link(_, destination) => if @surroundings.has(destination) { :changed } else { :link_switched }
    :file(stat) => @file_problem(part.path, stat)
    :code_link(_, _) => none

    // Adding or removing an entry sets both times, and a rename only the one.
    :folder(stat) if stat.changed > @started and stat.changed != stat.modified => :changed
    :folder(_) => none
    :unexamined(reason) => :unexamined(reason)
  }
}

fn Facts.is_replacement(self, part: Part) -> Bool {
  @replaced.has(part, @started) and part.code_id() is some(id) and not @is_judged(part.path, id)
}

fn Facts.file_problem(self, path: Str, stat: FileStat) -> AppProblem? {
  if stat.changed <= @started or @is_judged(path, stat.id) { return none }
  if stat.modified <= @started { return :changed }

  // Neither a change to loaded code, by whatever name, nor a deleted file may bring a restart.
  if @loaded.has(stat.id) or names.is_nfs_name(path) { :changed } else { :file_written }
}

// A container's library may be current at a path where we have another file.
fn Facts.is_judged(self, path: Str, id: FileId) -> Bool {
  @code_paths.has(path)
    and @code.any(file => file.path == path and (file.id == id or file.freshness is not :current))
}
