// What tells one file from another, whatever they're called.

// A device's number, split the way the kernel prints it.
pub data Device { major: Int, minor: Int }

// The kernel doesn't reuse an inode while a process holds it, so this is safe to compare.
pub data FileId { device: Device, inode: Int }

// Splits the single number that `stat` gives, as the C library's `major` and `minor` do.
pub fn Device.from_stat(number: Int) -> Device {
  Device {
    major: ((number >> 8) & 0xfff) | ((number >> 32) & 0xffff_f000),
    minor: (number & 0xff) | ((number >> 12) & 0xffff_ff00),
  }
}

// Reads MAJOR:MINOR, which is hexadecimal in a memory map and decimal in a mount table.
pub fn Device.parse(text: Str, radix: Int) -> Device? {
  require radix == 10 or radix == 16

  (major, minor) = text.cut(':')
  Device { major: try major.parse_digits(radix), minor: try (try minor).parse_digits(radix) }
}

expect Device.from_stat(65_024) == Device { major: 254, minor: 0 }
expect Device.from_stat(0x10_002c) == Device { major: 0, minor: 300 }
expect Device.from_stat(0x1_0302) == Device { major: 259, minor: 2 }
expect Device.parse("103:02", 16) == Device { major: 259, minor: 2 }
expect Device.parse("254", 10) is none
