// What a snapshot's lines mean, as README.md defines them. The parser's claims are stated in these
// terms, so nothing here may call the parser's helpers.

part of snapshot

// True if there's one mount for each line that's neither blank nor a comment, in the same order.
spec fn are_mounts_of(namespace: Str, lines: [List<u8>], mounts: [Mount]) -> Bool {
  (every mount in mounts { mount.namespace == namespace and is_read_from(lines, mount) })
    and has_every_line(namespace, lines, mounts)
    and every at in 1..mounts.size { mounts[at - 1].line_number < mounts[at].line_number }
}

internal spec fn has_every_line(namespace: Str, lines: [List<u8>], mounts: [Mount]) -> Bool {
  every index in 0..lines.size {
    is_skipped(lines[index]) or any mount in mounts {
      mount.namespace == namespace and mount.line_number == index + 1 and is_read_from(lines, mount)
    }
  }
}

internal spec fn is_read_from(lines: [List<u8>], mount: Mount) -> Bool {
  line = lines.get(mount.line_number - 1) else return false
  not is_skipped(line) and is_well_formed(line) and describes(line, mount)
}

// True if the error names the first line that has a fault, and a fault that it has.
internal spec fn is_first_fault(lines: [List<u8>], error: BadLine) -> Bool {
  line = lines.get(error.line_number - 1) else return false
  not is_skipped(line)
    and has_problem(line, error.problem)
    and every index in 0..error.line_number - 1 {
      is_skipped(lines[index]) or is_well_formed(lines[index])
    }
}

internal spec fn are_all_skipped(lines: [List<u8>]) -> Bool {
  every line in lines { is_skipped(line) }
}

spec fn is_skipped(line: [u8]) -> Bool {
  line.first_where(byte => not byte.is_space()) is none | some('#') and not line.trim().has('\r')
}

// Only spaces and tabs separate fields. Other white space is only ignored at the ends of the line.
spec fn fields_of(line: [u8]) -> List<List<u8>> {
  line.trim().split_where(byte => byte == ' ' or byte == '\t').filter(part => part.size > 0)
}

// True if each of the mount's six fields is the one that's written in the line.
spec fn describes(line: [u8], mount: Mount) -> Bool {
  [id, parent, path, peer_group, slave_of, state] = fields_of(line) else return false
  number_in(id) == mount.id
    and is_written_as(mount.parent, parent)
    and path.starts_with("/")
    and unescaped(path) == mount.mount_point
    and is_written_as(mount.peer_group, peer_group)
    and is_written_as(mount.slave_of, slave_of)
    and if mount.is_busy { state == "busy" } else { state == "idle" }
}

spec fn is_well_formed(line: [u8]) -> Bool {
  every problem: Problem { not has_problem(line, problem) }
}

// True if the problem's message is true of this line, taken by itself, and may be the one named. A
// byte order mark comes before any other problem, and then a stray CR.
spec fn has_problem(line: [u8], problem: Problem) -> Bool {
  if line is [0xef, 0xbb, 0xbf, ..] { return problem == :byte_order_mark }
  if has_stray_cr(line) { return problem == :carriage_return }

  [id, parent, path, peer_group, slave_of, state] =
    fields_of(line) else return problem == :wrong_field_count

  match problem {
    :bad_id => number_in(id) is none
    :bad_parent => parent != "-" and number_in(parent) is none
    :own_parent => number_in(id) is some(number) and number_in(parent) == number
    :relative_path => not path.starts_with("/")
    :bad_escape => unescaped(path) is none
    :bad_peer_group => peer_group != "-" and number_in(peer_group) is none | some(0)
    :bad_slave_of => slave_of != "-" and number_in(slave_of) is none | some(0)
    :bad_state => state != "busy" and state != "idle"
    :wrong_field_count | :byte_order_mark | :carriage_return => false
    :duplicate_id | :parent_loop | :master_loop => false
  }
}

// True if there's a CR inside a comment, or inside a line that doesn't have six fields.
spec fn has_stray_cr(line: [u8]) -> Bool {
  line.trim().has('\r') and (line.trim().first() == '#' or fields_of(line).size != 6)
}

spec fn is_written_as(number: u64?, field: [u8]) -> Bool {
  if number is some(n) { number_in(field) == n } else { field == "-" }
}

// The value of a field of decimal digits, if it fits in 64 bits.
spec fn number_in(field: [u8]) -> Int? {
  if field.size == 0 or not every byte in field { digit_of(byte) < 10 } { return none }
  if value_of_digits(field, 10) < 1 << 64 { value_of_digits(field, 10) } else { none }
}

// The bytes that a mount point stands for, or none if it has a bad escape.
spec fn unescaped(path: [u8]) -> [u8]? {
  first = path.first() else return []
  if first != '\\' { return [first] + try unescaped(path[1..]) }
  if path.size < 4 { return none }
  byte = try path[1..4].parse_digits(8)
  if not 0 <= byte <= 255 { return none }
  [u8(byte)] + try unescaped(path[4..])
}
