// Where a process's paths start from, which in a container isn't where ours do.
import ./findings { Pid }
import ./host

// A process is in a `container` if it has a mount namespace other than ours. Otherwise the kernel's
// names start at our own root, even if the process has changed its root with chroot.
pub type Root = ours | container(Pid)

pub fn Root.find(pid: Pid) -> Root {
  // A kernel without mount namespaces gives none for both.
  shares_mounts = host.stat("/proc/{pid}/ns/mnt")?.id == host.stat("/proc/self/ns/mnt")?.id
  if shares_mounts { :ours } else { :container(pid) }
}

// Returns the path by which we can reach what the process calls `path`.
pub fn Root.outer_path(self, path: Str) -> Text {
  match self {
    :ours => path
    :container(pid) => "/proc/{pid}/root{path}"
  }
}

// Undoes `outer_path`.
pub fn Root.inner_path(self, path: Str) -> Text { path.trim_prefix(@outer_path("")) }
