import ./identity { Device }

fn id(inode: Int, major: Int = 8, minor: Int = 1) -> FileId {
  FileId { device: Device { major, minor }, inode }
}

// The process holds inode 1.
fn plain_name(links: Int?, at_path: Sighting) -> Freshness {
  Evidence { id: id(1), path: "/a", links, is_marked_deleted: false, at_path }.freshness()
}

fn marked_name(links: Int?, at_path: Sighting, at_marked_path: Sighting = :missing) -> Freshness {
  Evidence {
    id: id(1),
    path: "/a",
    links,
    is_marked_deleted: true,
    at_path,
    elsewhere: [at_marked_path],
  }.freshness()
}

test "an untouched file is current" { expect plain_name(each(1, none), :found(id(1))) == :current }

test "a file is replaced or deleted, however many links it has left" {
  links: Int? = each(0, 1, none)
  expect marked_name(links, :found(id(2))) == :replaced
  expect marked_name(links, :missing) == :deleted
}

test "a real name that ends in (deleted) fools nobody" {
  expect marked_name(each(1, none), each(:missing, :found(id(2))), :found(id(1))) == :current
}

test "a decoy whose name ends in (deleted) doesn't hide a deletion" {
  expect marked_name(each(0, 1, none), :missing, :found(id(2))) == :deleted
}

test "a file that was linked back to its name is current" {
  expect marked_name(2, :found(id(1))) == :current
}

test "the same inode on another disk is another file" {
  expect plain_name(1, :found(id(1, minor: 2))) == :replaced
  expect plain_name(1, :found(id(1, major: 0))) == :replaced
  expect plain_name(none, :found(id(1, minor: 2))) == :unverified
}

test "a map's device isn't compared with a virtual one" {
  expect plain_name(none, :found(id(1, major: 0))) == :current
  expect marked_name(none, :found(id(2, major: 0))) == :replaced
}

test "what can't be seen is unverified, unless the file has no links" {
  expect plain_name(each(1, none), each(:missing, :unreadable)) == :unverified
  expect marked_name(each(1, none), :unreadable, :unreadable) == :unverified
  expect marked_name(0, :unreadable, :unreadable) == :deleted
}
