// Takes stock of the application that the operator names. That's done once, for all the processes.
import system { FsError }
import ./app_files { has_all_found }
import ./app_part { Part }
import ./host { Host }
import ./route { has_all_dead_ends, has_all_links }
import ./skips { Skip }

// Why an `--app` gets no report. The paths are as they were given.
pub type Refusal =
  | not_found(path: Text, reason: FsError)  // It leads to no regular file or folder.
  | all_skipped(path: Text, skip: Text)

// Returns the parts in the order of their paths. One that was reached twice comes twice.
pub fn read(paths: [Text], skipped: [Skip] = []) -> List<Part> {
  claim if succeeds {
    every path in paths { read_one(path, skipped) returned _ }
  }

  // Nothing that was found in a folder is dropped, and nor is a failure to list one.
  claim if succeeds { has_all_found(result) }

  // Nor is a link that was followed on the way, or a failure to get there.
  claim if succeeds { has_all_links(result) and has_all_dead_ends(result) }

  var parts = List<Part>()
  for path in paths {
    invariant has_all_found(parts) and has_all_links(parts) and has_all_dead_ends(parts)

    parts.append(read_one(path, skipped))
  }

  parts.sort_by(part => part.path[..])
  parts
}

fn read_one(given: Str, skipped: [Skip]) -> List<Part> {
  claim if succeeds {
    has_all_found(result) and has_all_links(result) and has_all_dead_ends(result)
  }

  claim if fails Refusal.not_found(_, _) {
    app_files.classify never called and app_files.list never called and route.add_parts never called
  }

  // What the path leads to is among the parts, or else the reason why it couldn't be reached.
  claim if succeeds {
    any part in result {
      match part.seen {
        :file(stat) => any Host.stat(asked) returned :ok(top) { asked == given and stat == top }
        :folder(_) => last route.add_parts(_, _, _) returned path
          and part.path == path
          and app_files.of_folder(path, _) called
        :link(_, _) | :code_link(_, _) => false
        :unexamined(_) => true
      }
    }
  }

  // An app is refused if what it leads to would be skipped, and only for a skip that covers that.
  claim if succeeds {
    not any route.add_parts(_, _, _) returned end {
      any part in result { part.path == end and part.is_skipped }
    }
  }

  claim if fails Refusal.all_skipped(_, _) {
    last route.add_parts(_, _, _) returned end
      and last skips.covering(end, _, skipped) returned some(_)
  }

  top = match Host.stat(given) {
    :ok(found) if found.kind is :file | :folder => found
    :ok(_) => fail Refusal.not_found(given, :not_file)
    :failed(reason) => fail Refusal.not_found(given, reason)
  }

  var parts = List<Part>()
  path = route.add_parts(given, top.id, edit parts) catch stop {
    parts.push(Part { path: stop.path, seen: :unexamined(stop.reason) })
    return parts
  }

  contents = if top.is_regular() {
    app_files.of_file(path, top, way: parts)
  } else {
    app_files.of_folder(path, top)
  }

  parts.append(contents)
  skips.apply(path, edit parts, skipped) catch skip { fail Refusal.all_skipped(given, skip.given) }
  parts
}
