// All that the tool asks of the machine. Tests stand a fake in for it, since no fake disk has
// /proc's links to files that have lost their names.
import file_details
import io
import system { FsError }
import ./findings { Gap }
import ./identity { Device, FileId }

pub data FileStat { id: FileId, is_regular: Bool, links: Int, blocks: Int }

// Text is decoded as file names are, so bytes that aren't UTF-8 survive.
pub port Host {
  read(path: Str) within forever -> ok(Text) | failed(FsError)
  stat(path: Str) -> ok(FileStat) | failed(FsError)  // This follows links.
}

pub fn read(path: Str) -> Text {
  match Host.read(path) {
    :ok(text) => text
    :failed(reason) => fail Gap.unreadable(path, reason)
    :timed_out | :canceled | :malformed => fail Gap.unreadable(path, :canceled)
  }
}

// Returns none if there's nothing at the path.
pub fn stat(path: Str) -> FileStat? {
  match Host.stat(path) {
    :ok(found) => found
    :failed(:missing) => none
    :failed(reason) => fail Gap.unreadable(path, reason)
  }
}

pub data Linux {}

pub Linux is Host {
  fn read(self, path: Str) -> Host.read {
    :ok(system.decode_file_name(io.read(to_path(path)) catch e { return :failed(e.reason) }))
  }

  fn stat(self, path: Str) -> Host.stat {
    metadata = file_details.metadata(to_path(path), follow: true) catch e {
      return :failed(e.reason)
    }

    found = metadata else return :failed(:missing)
    :ok(FileStat {
      id: FileId { device: Device.from_stat(found.device), inode: found.inode },
      is_regular: found.kind is :file,
      links: found.links,
      blocks: found.blocks,
    })
  }
}

// A process may hold a file anywhere. Such a path is only passed to `stat`, and never opened.
fn to_path(path: Str) -> Path { system.any_path(path) }
