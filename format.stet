// What a snapshot's lines mean, as README.md defines them. The parser's claims are stated in these
// terms, so nothing here may call the parser's helpers.

part of snapshot

// True if each of the mount's six fields is the one that's written in the line.
spec fn describes(line: [u8], mount: Mount) -> Bool {
  [id, parent, path, peer_group, slave_of, state] = line.word_list() else return false
  number_in(id) == mount.id
    and is_written_as(mount.parent, parent)
    and path.starts_with("/")
    and unescaped(path) == mount.mount_point
    and is_written_as(mount.peer_group, peer_group)
    and is_written_as(mount.slave_of, slave_of)
    and if mount.is_busy { state == "busy" } else { state == "idle" }
}

spec fn is_well_formed(line: [u8]) -> Bool {
  every problem: Problem { not has_problem(line, problem) }
}

// True if the problem's message is true of this line, taken by itself.
spec fn has_problem(line: [u8], problem: Problem) -> Bool {
  [id, parent, path, peer_group, slave_of, state] =
    line.word_list() else return problem == :wrong_field_count

  match problem {
    :bad_id => number_in(id) is none
    :bad_parent => parent != "-" and number_in(parent) is none
    :own_parent => number_in(id) is some(number) and number_in(parent) == number
    :relative_path => not path.starts_with("/")
    :bad_escape => unescaped(path) is none
    :bad_peer_group => peer_group != "-" and number_in(peer_group) is none | some(0)
    :bad_slave_of => slave_of != "-" and number_in(slave_of) is none | some(0)
    :bad_state => state != "busy" and state != "idle"
    :wrong_field_count | :duplicate_id | :parent_loop | :master_loop => false
  }
}

spec fn is_written_as(number: u64?, field: [u8]) -> Bool {
  if number is some(n) { number_in(field) == n } else { field == "-" }
}

// The value of a field of decimal digits, if it fits in 64 bits.
spec fn number_in(field: [u8]) -> Int? {
  if field.size == 0 or not every byte in field { digit_of(byte) < 10 } { return none }
  if value_of_digits(field, 10) < 1 << 64 { value_of_digits(field, 10) } else { none }
}

// The bytes that a mount point stands for, or none if it has a bad escape.
spec fn unescaped(path: [u8]) -> [u8]? {
  first = path.first() else return []
  if first != '\\' { return [first] + try unescaped(path[1..]) }
  if path.size < 4 { return none }
  byte = try path[1..4].parse_digits(8)
  if not 0 <= byte <= 255 { return none }
  [u8(byte)] + try unescaped(path[4..])
}
