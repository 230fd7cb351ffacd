fn on_disk(inode: Int) -> FileId { FileId { device: Device { major: 254, minor: 1 }, inode } }

test "each mapped file is listed once, and anonymous memory is left out" {
  text = """
    00400000-00402000 r--p 00000000 fe:01 11                     /usr/bin/app
    00402000-00409000 r-xp 00002000 fe:01 11                     /usr/bin/app
    00409000-0040a000 rw-p 00009000 fe:01 11                     /usr/bin/app
    55a2d9ac6000-55a2d9ae7000 rw-p 00000000 00:00 0              [heap]
    7f34ecace000-7f34ecaf0000 rwxp 00000000 00:00 0
    7f34ecaf0000-7f34ecb47000 r--s 00000000 fe:01 12             /var/cache
    7f34ecb47000-7f34ecb48000 r-xs 00000000 fe:01 13             /tmp/jit (deleted)
    ffffffffff600000-ffffffffff601000 --xp 00000000 00:00 0      [vsyscall]
    """
  files = parse(text)
  expect files.map(file => (file.id, file.name, file.access)) == [
    (on_disk(11), "/usr/bin/app", :private_code),
    (on_disk(12), "/var/cache", :not_executable),
    (on_disk(13), "/tmp/jit (deleted)", :shared_code),
  ]
  expect files[0].link == "400000-402000"
}

test "two files with one name stay apart" {
  text = "1-2 r-xp 0 fe:01 1 /lib (deleted)\n2-3 r-xp 0 fe:01 2 /lib (deleted)\n"
  expect parse(text).map(file => file.id) == [on_disk(1), on_disk(2)]
}

test "a name is kept exactly" {
  name = each("/a b  c", "/trailing ", "/return\r", "/tab\t")
  expect parse("1-2 r-xp 0 fe:01 1     {name}\n")[0].name == name
}

expect parse("1-2 r-xp 0 fe:01 18446744073709551615 /a")[0].id == on_disk(-1)
expect parse("00000000-00001000 r-xp 0 fe:01 1 /a")[0].link == "0-1000"
expect parse("").is_empty()

test "a line that can't be understood isn't skipped" {
  line = each("1-2 r-xp 0 fe:01", "1-2 r-xp 0 fe 1 /a", "1-2 rx 0 fe:01 1 /a", "1 r-xp 0 0:0 1 /a")
  expect parse(line) fails Malformed {}
}

test "no memory map brings a panic" (text: Text) {
  _ = parse(text) catch _ { return }
}
