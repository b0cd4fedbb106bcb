// Reads the system's list of mounts, in the form that proc_pid_mountinfo(5) describes.
import io
import system

// Returns the absolute path of each place where a file or a folder is mounted, or none if the list
// can't be read.
pub fn read_points() -> List<Text>? {
  parse(io.read("/proc/self/mountinfo") catch _ { return none })
}

// A list that's empty or cut short can't be trusted, as it would at least have /proc.
fn parse(list: [u8]) -> List<Text>? {
  var points = List<Text>()
  for line in (try list.strip_suffix("\n")).split('\n') {
    point = system.decode_file_name(try unescaped(try line.split(' ').get(4)))
    if not point.starts_with("/") { return none }
    points.push(point)
  }

  points
}

// A space, a tab, a newline or a backslash is written as a backslash and three octal digits.
fn unescaped(field: [u8]) -> List<u8>? {
  parts = field.split('\\').list()
  var bytes = copy parts[0]
  for part in parts[1..] {
    bytes.push(try u8.of(try (try part.slice(0, 3)).parse_digits(8)))
    bytes.extend(part[3..])
  }

  bytes
}

test parse {
  "1 1 8:1 / / rw - ext4 sda rw\n2 1 8:1 /a /b\\040c rw - ext4 sda rw\n" => ["/", "/b c"]
  ""                       => none
  "1 1 8:1 / /b"           => none
  "1 1 8:1 /\n"            => none
  "1 1 8:1 / b rw\n"       => none
  "1 1 8:1 / /b\\04 rw\n"  => none
  "1 1 8:1 / /b\\400 rw\n" => none
}
