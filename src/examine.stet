// Compares the files that a process holds with what's on disk.
import ./findings { CodeFile, Findings, Gap, Pid, Role }
import ./freshness { Evidence, Freshness }
import ./host { FileStat, Host }
import ./image { Image }
import ./maps { Access, MappedFile }
import ./open_files
import ./origin { Origin }
import ./space { DeletedFile }
import ./view { View, was_seen, was_unchanged }

pub fn all_files(pid: Pid, loaded: Origin, image: Image) -> Findings {
  // All of the code is judged, and nothing else is.
  claim if succeeds {
    last View.read(pid, loaded) returned view and is_all_judged(image, view, result.code)
  }

  claim if succeeds { is_all_code(image, result.code) }

  // Every deleted file is counted, whether it's mapped or open, or else there's a gap.
  claim if succeeds {
    last View.read(pid, loaded) returned view and is_all_counted(image.files, view, result.deleted)
  }

  claim if succeeds {
    last View.read(pid, loaded) returned view
      and open_files.is_all_counted(result.deleted, view.mounts)
  }

  claim if succeeds and result.gaps.is_empty() { open_files.were_all_examined(pid) }

  // A process isn't current unless a path was seen to lead to each of its libraries.
  claim if succeeds and result.verdict() is :current {
    last View.read(pid, loaded) returned view and were_all_seen(image, view)
  }

  // Nor is it current if its program or a library has changed since it started.
  claim if succeeds and result.verdict() is :current {
    image.program.changed <= loaded.latest
      and last View.read(pid, loaded) returned view
      and view.loaded == loaded
      and were_all_unchanged(image.files, view)
  }

  view = View.read(pid, loaded)
  var found = mapped_files(pid, image, view)
  open_files.add_deleted(pid, view.mounts, edit found)
  found
}

fn mapped_files(pid: Pid, image: Image, view: View) -> Findings {
  claim is_all_judged(image, view, result.code)
  claim is_all_code(image, result.code)
  claim is_all_counted(image.files, view, result.deleted)
  claim if every judged in result.code { judged.freshness is :current } {
    were_all_seen(image, view)
  }

  claim if result.verdict() is :current {
    image.program.changed <= view.loaded.latest and were_all_unchanged(image.files, view)
  }

  program_index = image.find_program()

  var found = Findings {}
  for index, file in image.files {
    invariant is_all_counted(image.files[..index], view, found.deleted)
    invariant if every judged in found.code { judged.is_current() } {
      were_all_unchanged(image.files[..index], view)
    }

    if view.mounts.is_shared_memory(file.id.device, file.name) { continue }
    role: Role = if index == program_index { :program } else { :library }
    is_data = role is :library and file.access is :not_executable
    if is_data and not file.may_be_deleted() { continue }

    held = if role is :program { image.program } else { stat_mapping(pid, file) }
    evidence = view.gather_evidence(file, held)
    freshness = evidence.freshness()
    as_code = if role is :program { freshness } else { judge_library(file.access, evidence) }
    if as_code is some(judged) and not file.is_unnamed() {
      found.code.push(CodeFile {
        role,
        path: evidence.path,
        freshness: judged,
        id: evidence.stat?.id,
        has_changed: evidence.has_changed,
        is_shared: role is :library and file.access is :shared_code,
      })
    }

    if file.may_be_deleted() and (evidence.is_known_deleted or not evidence.is_on_disk()) {
      if describe_deleted(file, held, evidence, view) is some(listed) { found.deleted.push(listed) }
    }
  }

  if not found.code.any(file => file.role is :program) { found.gaps.push(:program_not_on_disk) }
  found
}

// Returns none if it isn't a regular file.
fn describe_deleted(
  file: MappedFile,
  held: FileStat?,
  evidence: Evidence,
  view: View,
) -> DeletedFile? {
  // What NFS keeps still has a name, so it can be measured without root.
  measured = if file.is_kept_by_nfs { evidence.stat } else { held }
  if measured?.is_regular() == false { return none }

  DeletedFile {
    id: measured?.id else file.id,
    path: evidence.path,
    medium: view.mounts.medium(file.id.device),
    space: measured.map(stat => space.measure(stat.links, stat.blocks, file.is_kept_by_nfs))
      else :unknown,
    is_kept_by_nfs: file.is_kept_by_nfs,
  }
}

// Every file that's mapped as code is among the findings, in the state that its evidence shows.
// Only shared memory and unnamed files are left out, and shared code that's gone with nothing in
// its place.
spec fn is_all_judged(image: Image, view: View, code: [CodeFile]) -> Bool {
  every file in image.files {
    if file.access is not :not_executable
        and not file.is_unnamed()
        and not view.mounts.is_shared_memory(file.id.device, file.name) {
      any View.gather_evidence(_, asked, _) returned evidence {
        asked == file and evidence.id.inode == file.id.inode and is_judged(file, evidence, code)
      }
    }
  }
}

spec fn is_judged(file: MappedFile, evidence: Evidence, code: [CodeFile]) -> Bool {
  may_be_scratch = file.access is :shared_code and evidence.freshness() is :deleted
  (may_be_scratch and evidence.at_path is :missing) or any judged in code {
    judged.path == evidence.path
      and (judged.freshness == evidence.freshness()
        or (may_be_scratch and judged.freshness is :unverified))
  }
}

spec fn were_all_seen(image: Image, view: View) -> Bool {
  every file in image.files {
    if file.access is :private_code
        and not file.is_unnamed()
        and not view.mounts.is_shared_memory(file.id.device, file.name) {
      was_seen(file.id.inode)
    }
  }
}

spec fn were_all_unchanged(files: [MappedFile], view: View) -> Bool {
  every file in files {
    if file.access is :private_code
        and not file.is_unnamed()
        and not view.mounts.is_shared_memory(file.id.device, file.name) {
      any View.gather_evidence(_, asked, held) returned _ {
        asked == file and was_unchanged(file, held, view.loaded)
      }
    }
  }
}

// Only the program or a library is ever found out of date, and never data or a scratch file.
spec fn is_all_code(image: Image, code: [CodeFile]) -> Bool {
  every judged in code {
    any View.gather_evidence(_, file, _) returned evidence {
      is_program = judged.role is :program and file.id.inode == image.program.id.inode
      is_library = file.access is :private_code
        or (file.access is :shared_code and judged.freshness is not :deleted)
      image.files.has(file)
        and not file.is_unnamed()
        and judged.path == evidence.path
        and (is_program or is_library)
        and (judged.freshness == evidence.freshness() or judged.freshness is :unverified)
    }
  }
}

// Every mapped file that the kernel marks as deleted is listed, unless it's shared memory or a
// device, or it turns out to be on disk. So is every one that NFS keeps. Its size is unknown if it
// couldn't be examined.
spec fn is_all_counted(files: [MappedFile], view: View, deleted: [DeletedFile]) -> Bool {
  every file in files {
    if (file.name.ends_with(" (deleted)") or file.is_kept_by_nfs)
        and not view.mounts.is_shared_memory(file.id.device, file.name) {
      any View.gather_evidence(_, asked, held) returned evidence {
        is_intact = evidence.is_on_disk() and held?.links != 0 and not evidence.is_known_deleted
        stat = if file.is_kept_by_nfs { evidence.stat } else { held }
        is_exempt = stat?.is_regular() == false or (is_intact and not file.is_kept_by_nfs)
        asked == file and (is_exempt or any listed in deleted { describes(listed, file, stat) })
      }
    }
  }
}

spec fn describes(listed: DeletedFile, file: MappedFile, measured: FileStat?) -> Bool {
  listed.is_kept_by_nfs == file.is_kept_by_nfs and match measured {
    some(stat) => listed.id == stat.id
      and listed.space == space.measure(stat.links, stat.blocks, listed.is_kept_by_nfs)
    none => listed.id == file.id and listed.space is :unknown
  }
}

// Returns none if the file isn't a library.
fn judge_library(access: Access, evidence: Evidence) -> Freshness? {
  freshness = evidence.freshness()
  match access {
    :not_executable => none
    :private_code => freshness

    // A JIT compiler's scratch file is executable too, but nothing takes its place.
    :shared_code if freshness is not :deleted => freshness
    :shared_code => if evidence.at_path is :missing { none } else { :unverified }
  }
}

// Returns none if the mapped file can't be examined. The kernel only lets root do so, and the
// addresses may belong to another file by now. The memory map's own numbers stand in for it then.
fn stat_mapping(pid: Pid, file: MappedFile) -> FileStat? {
  claim if result is some(held) { held.id.inode == file.id.inode }

  :ok(held) = Host.stat("/proc/{pid}/map_files/{file.link}") else return none
  if held.id.inode == file.id.inode { held } else { none }
}
