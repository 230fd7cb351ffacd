// Reads which program a process runs, and which files it has mapped.
import ./findings { Gap, Pid }
import ./host { FileStat, Host }
import ./identity { FileId }
import ./maps { MappedFile }
import ./names
import ./root { Root }
import ./view

// The files that a process has in memory at one moment.
pub data Image { program: FileStat, files: List<MappedFile> }

pub fn Image.read(pid: Pid) -> Image {
  claim if succeeds {
    last Host.stat("/proc/{pid}/exe") returned :ok(found) and found == result.program
  }

  claim if succeeds {
    any Host.read(path) returned :ok(text) {
      path == "/proc/{pid}/maps" and maps.parse(text) returns files and result.files == files
    }
  }

  maps_path = "/proc/{pid}/maps"
  text = host.read(maps_path)
  files = maps.parse(text) catch _ { fail Gap.malformed(maps_path) }

  program_path = "/proc/{pid}/exe"
  program = host.stat_held(program_path) else fail Gap.unreadable(program_path, :missing)
  Image { program, files }
}

pub fn Image.has_same_code(self, other: Image) -> Bool {
  @program.id == other.program.id and @loaded_code() == other.loaded_code()
}

fn Image.loaded_code(self) -> Set<(FileId, Text)> {
  Set.of(@files.filter(file => file.access is :private_code).map(file => (file.id, file.name)))
}

// On btrfs and overlayfs, the memory map may give the program another device than `stat` does. Data
// on a third device may have the same inode number, so a mapping of code comes first.
pub fn Image.find_program(self) -> Int? {
  best = try @files.find_min_by(file => {
    (file.id.inode != @program.id.inode, file.id != @program.id, file.access is not :private_code)
  })

  if @files[best].id.inode == @program.id.inode { best } else { none }
}

// Returns the path that a process's program has, or last had, as a memory map would write it.
pub fn program_path(pid: Pid) -> Text? {
  image = Image.read(pid)
  name = image.files[try image.find_program()].name
  if not names.is_marked_deleted(name) { return name }

  root = Root.find(pid)
  is_real = names.spellings(name)
    .any(path => view.look_up(root.outer_path(path)) == :found(image.program.id))
  if is_real { name } else { names.without_mark(name) }
}
