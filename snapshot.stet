// The format of a snapshot, which has a line for each mount in one namespace:
//
//     # id  parent  mount point  peer group  slave of  state
//     20    -       /            -           -         busy
//     21    20      /srv/data    7           -         idle

pub module

part format

// Linux numbers peer groups from 1. A tool that wrote 0 for "none" would make peers of all its
// private mounts, so 0 is refused.
pub type GroupNumber = u64 where it >= 1

pub data Mount {
  namespace: Text,
  line_number: Int,
  id: u64,
  parent: u64?,
  // Linux doesn't require a path to be UTF-8.
  mount_point: List<u8>,
  peer_group: GroupNumber?,
  slave_of: GroupNumber?,
  is_busy: Bool,
} where parent != id

// Names the mount within its namespace. A mount point with unusual characters is quoted.
//
// A LogLine cuts a text at 1,000 bytes. A refusal may name one mount on every line, so this doesn't
// read much further than that.
internal fn Mount.label(self) -> LogLine {
  "mount {@id} at {@mount_point.first_items(2000).utf8_lossy()}"
}

Mount is Shown {
  fn text(self) -> LogLine { "{@label()} in namespace {@namespace}" }
}

pub table Problem   | message: Str {
  wrong_field_count | "expected six fields: id, parent, mount point, peer group, slave of and state"
  bad_id            | "the id isn't a number that fits in 64 bits"
  bad_parent        | "the parent is neither an id nor -"
  own_parent        | "the mount is its own parent (write - for a root)"
  relative_path     | "the mount point doesn't begin with /"
  bad_escape        | "a backslash in the mount point isn't followed by a byte in three octal digits"
  bad_peer_group    | "the peer group is neither a number from 1 up nor -"
  bad_slave_of      | "the group that it's a slave of is neither a number from 1 up nor -"
  bad_state         | "the state is neither busy nor idle"
  duplicate_id      | "an earlier line has the same id"
  parent_loop       | "the mount is its own ancestor"
  master_loop       | "the mount's peer group is a slave of itself, directly or through other groups"
  byte_order_mark   | "the line begins with a byte order mark"
  carriage_return   | "the line has a carriage return inside it, and lines must end in LF or CR LF"
}

pub data BadLine { namespace: Text, line_number: Int, problem: Problem }

BadLine is Shown {
  fn text(self) -> Text {
    place: LogLine = "snapshot {@namespace}, line {@line_number}"
    "{place}: {@problem.message}"
  }
}

// Blames the line that this mount came from.
internal fn Mount.bad_line(self, problem: Problem) -> BadLine {
  BadLine { namespace: @namespace, line_number: @line_number, problem }
}

// A real namespace always has a mount, so a snapshot with none is a capture that failed. If it were
// accepted, a busy copy in that namespace would go unseen.
pub data NoMounts { namespace: Text }

NoMounts is Shown {
  fn text(self) -> LogLine { "snapshot {@namespace} has no mounts" }
}

// Reads the mounts of one namespace, which must have at least one. Blank lines and lines that begin
// with # are skipped.
pub fn parse_snapshot(namespace: Str, contents: [u8]) -> List<Mount> fails BadLine | NoMounts {
  claim never panics
  claim terminates
  claim if succeeds {
    result.size >= 1 and are_mounts_of(namespace, contents.line_list(), result)
  }

  claim if fails BadLine(error) {
    error.namespace == namespace and is_first_fault(contents.line_list(), error)
  }

  claim if fails NoMounts(error) {
    error.namespace == namespace and are_all_skipped(contents.line_list())
  }

  var mounts = List<Mount>()
  for index, line in contents.lines() {
    invariant are_mounts_of(namespace, contents.line_list()[..index], mounts)

    if not is_comment_or_blank(line) { mounts.push(parse_line(namespace, index + 1, line)) }
  }

  if mounts.is_empty() { fail NoMounts { namespace } }
  mounts
}

// A file whose lines end in a lone CR is one long line. If that counted as a comment, all of the
// file's mounts would be lost without an error.
fn is_comment_or_blank(line: [u8]) -> Bool {
  text = line.trim()
  text.first() is none | some('#') and not text.has('\r')
}

// Reads one mount. `namespace` and `line_number` say where the line came from.
pub fn parse_line(namespace: Str, line_number: Int, line: [u8]) -> Mount fails BadLine {
  claim never panics
  claim terminates
  claim if succeeds { result.parent != result.id }
  claim if succeeds {
    result.namespace == namespace and result.line_number == line_number
  }

  claim if fails error {
    error.namespace == namespace and error.line_number == line_number
  }

  // The mount is the one that's written, and a line is refused just when it has a fault.
  claim if succeeds { describes(line, result) and is_well_formed(line) }
  claim if fails error { has_problem(line, error.problem) }

  parse_fields(namespace, line_number, split_fields(line)) catch problem {
    fail BadLine { namespace, line_number, problem: problem_to_name(line, problem) }
  }
}

// A line with a byte that an editor doesn't show looks right, so its error names that byte in place
// of what's wrong with its fields.
fn problem_to_name(line: [u8], field_problem: Problem) -> Problem {
  if line.starts_with([0xef, 0xbb, 0xbf]) { return :byte_order_mark }

  // A mount point may have a CR, so a CR isn't blamed in a line that has the shape of a mount.
  text = line.trim()
  is_misshapen = text.starts_with("#") or field_problem == :wrong_field_count
  if is_misshapen and text.has('\r') { :carriage_return } else { field_problem }
}

// words() would also split at a CR or a form feed, which Linux doesn't escape in a mount point.
fn split_fields(line: [u8]) -> List<[u8]> {
  var fields = line.trim().split_where(byte => byte is ' ' | '\t')
  fields.retain(field => not field.is_empty())
  fields
}

fn parse_fields(namespace: Str, line_number: Int, fields: [[u8]]) -> Mount fails Problem {
  [id_field, parent_field, path, peer_group, slave_of, state] = fields else fail :wrong_field_count
  id = id_field.to_u64() else fail :bad_id
  parent = parse_parent(parent_field)
  if parent == id { fail :own_parent }

  Mount {
    namespace,
    line_number,
    id,
    parent,
    mount_point: parse_mount_point(path),
    peer_group: parse_group(peer_group, :bad_peer_group),
    slave_of: parse_group(slave_of, :bad_slave_of),
    is_busy: parse_is_busy(state),
  }
}

fn parse_parent(field: [u8]) -> u64? fails Problem {
  if field == "-" { return none }
  id = field.to_u64() else fail :bad_parent
  id
}

fn parse_group(field: [u8], problem: Problem) -> GroupNumber? fails Problem {
  if field == "-" { return none }
  number = field.to_u64() else fail problem
  if number == 0 { fail problem }
  number
}

fn parse_is_busy(field: [u8]) -> Bool fails Problem {
  if field == "busy" { true } else if field == "idle" { false } else { fail :bad_state }
}

// Undoes the escapes that /proc/PID/mountinfo uses, such as \040 for a space.
fn parse_mount_point(field: [u8]) -> List<u8> fails Problem {
  claim if succeeds { field.starts_with("/") and unescaped(field) == result }
  claim if fails problem {
    if field.starts_with("/") {
      problem == :bad_escape and unescaped(field) is none
    } else {
      problem == :relative_path
    }
  }

  if not field.starts_with("/") { fail :relative_path }

  var path = List<u8>(), at = 0
  while at < field.size {
    invariant if unescaped(field[at..]) is some(rest) {
      unescaped(field) == path + rest
    } else {
      unescaped(field) is none
    }

    if field[at] == '\\' {
      path.push(octal_byte(field, at + 1) else fail :bad_escape)
      at += 4
    } else {
      path.push(field[at])
      at += 1
    }
  }

  path
}

fn octal_byte(field: [u8], at: Size) -> u8? {
  digits = try field.slice(at, at + 3)
  u8.of(try digits.parse_digits(8))
}
