// Finds mounts by Linux's list of them. A bind mount can have the same device as what's around it,
// and can be of a single file.
import io
import system
import unix

// Returns the names in this folder that have a mount at or in them.
pub fn names_in(folder: io.Folder) -> Set<Text> {
  Set.of(points_in(folder).map(point => copy point.cut('/').0))
}

// Returns the path from this folder to each mount below it.
pub fn points_in(folder: io.Folder) -> List<Text> {
  list = io.read("/proc/self/mountinfo") catch io.Error { reason: :missing, .. } {
    return []  // With no /proc, there are only the devices to go by.
  }

  match unix.FileInfo.real_path_of(folder.handle) {
    :ok(path) => points_below(path, list)
    :failed(reason) => fail folder.error("", reason)
  }
}

// Whether any of these mounts is at this path, in it or on the way to it.
pub fn touch(points: [Text], path: Str) -> Bool {
  points.any(point => "{point}/".starts_with("{path}/") or path.starts_with("{point}/"))
}

fn points_below(path: Str, list: [u8]) -> List<Text> {
  prefix = "{path.trim_suffix("/")}/"
  var points = List<Text>()
  for line in list.split('\n') {
    point = mount_point(line) else continue
    if point.strip_prefix(prefix) is some(below) { points.push(below) }
  }

  points
}

// It's a line's fifth field, in which Linux escapes these four characters.
fn mount_point(line: [u8]) -> Text? {
  field = try line.split(' ').get(4)
  system.decode_file_name(field)
    .replace(`\040`, " ")
    .replace(`\011`, "\t")
    .replace(`\012`, "\n")
    .replace(`\134`, `\`)
}

expect mount_point(`1 2 8:1 / /a\040b\011\012\134040 rw - ext4 /dev/sda1 rw`) == "/a b\t\n\\040"
expect points_below("/hall", "1 2 8:1 /hall/a /hall rw\n1 2 8:1 / /halls/b rw\n").is_empty()
expect points_below("/", "1 2 8:1 / /a/b rw\n") == ["a/b"]
expect ["a", "a/b", "a/b/c"].all(path => touch(["a/b"], path))
expect not ["b", "a/c", "a/bc"].any(path => touch(["a/b"], path))
