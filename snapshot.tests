import ./tests/helpers { dash_or }

test "a line gives each field of its mount" {
  expect parse_line("web", 3, "21 20 /srv/data 7 4 busy") == Mount {
    namespace: "web",
    line_number: 3,
    id: 21,
    parent: 20,
    mount_point: copy "/srv/data".bytes,
    peer_group: 7,
    slave_of: 4,
    is_busy: true,
  }
}

test "a dash stands for none, and any blanks separate the fields" {
  mount = parse_line("web", 1, "  0\t-   / - -  idle ")
  expect mount.id == 0 and not mount.is_busy
  expect mount.parent is none and mount.peer_group is none and mount.slave_of is none
}

test "a mount point can hold escapes, and bytes that aren't UTF-8" {
  expect parse_line("web", 1, `1 - /a\040b\134040\012 - - idle`).mount_point == "/a b\\040\n"
  expect parse_line("web", 1, concat(["1 - /", [0xff], " - - idle"])).mount_point == ['/', 0xff]
}

// A script with CR LF line endings makes such folders, and Linux doesn't escape the CR.
test "a mount point keeps a CR, at its end or in the middle" {
  path = each("/data\r", "/data\r/db")
  expect parse_snapshot("web", "1 - {path} 7 - busy\r\n") is [mount] and mount.mount_point == path
}

fn problem_with(line: Str) -> Problem? {
  _ = parse_line("web", 1, line) catch error { return error.problem }
  none
}

test problem_with {
  ""                                   => :wrong_field_count
  "2 1 /a - -"                         => :wrong_field_count
  "2 1 /a b - - idle"                  => :wrong_field_count
  "- 1 /a - - idle"                    => :bad_id
  "-2 1 /a - - idle"                   => :bad_id
  "18446744073709551616 1 /a - - idle" => :bad_id
  "18446744073709551615 1 /a - - idle" => none
  "2 one /a - - idle"                  => :bad_parent
  "2 2 /a - - idle"                    => :own_parent
  "2 002 /a - - idle"                  => :own_parent
  "2 1 a - - idle"                     => :relative_path
  `2 1 /a\04 - - idle`                 => :bad_escape
  `2 1 /a\048 - - idle`                => :bad_escape
  `2 1 /a\400 - - idle`                => :bad_escape
  "2 1 /a 0 - idle"                    => :bad_peer_group
  "2 1 /a shared:1 - idle"             => :bad_peer_group
  "2 1 /a - 0 idle"                    => :bad_slave_of
  "2 1 /a -\r- idle"                   => :carriage_return
  "2 1 /a - - idle\r3 1 /b - - idle"   => :carriage_return
  "a\rb"                               => :carriage_return
  "# a\rb"                             => :carriage_return
  "# a b c d\r e"                      => :carriage_return
  " \t#a b c d\r e f"                  => :carriage_return
  "# a b c d e\r"                      => :bad_id
  "\r2 1 /a - -\r "                    => :wrong_field_count
  "2\r 1 /a - - idle"                  => :bad_id
  "2 1 /a\rb - - idle"                 => none
  "2 1 /#\rb - - Idle"                 => :bad_state
  "2 1 /a - - idle\r\n"                => none
  "2 1 /a - - bus"                     => :bad_state
}

test "a byte order mark is named, whatever follows it" {
  rest = each("", "1 - / - - idle", " 1 - / - - idle", "# header", "2 2 a 0 0 bus", "# a\rb")
  expect parse_line("web", 4, concat([[0xef, 0xbb, 0xbf], rest])) fails error
    and error.problem == :byte_order_mark
    and "{error}" == "snapshot web, line 4: the line begins with a byte order mark"
}

test "only a whole mark at the very start of a line is named" {
  start = each(concat([" ", [0xef, 0xbb, 0xbf]]), concat([[0xef, 0xbb]]), concat([[0xff, 0xfe]]))
  expect parse_line("web", 1, concat([start, "1 - / - - idle"])) fails BadLine {
    problem: :bad_id,
    ..,
  }

  expect parse_line("web", 1, concat(["1 - /", start.trim(), " - - idle"])) succeeds
}

test "a byte order mark is named on a later line too" {
  contents = concat(["1 - / - - idle\n", [0xef, 0xbb, 0xbf], "2 1 /a - - idle"])
  expect parse_snapshot("web", contents) fails BadLine {
    line_number: 2,
    problem: :byte_order_mark,
    ..,
  }
}

test "any mount that's written as a line reads back the same" (any_mount: Mount) {
  mount = Mount { ..any_mount, mount_point: concat(["/", any_mount.mount_point]) }
  path = any_mount.mount_point.map(byte => "\\{Int(byte).to_radix(8, 3)}").join("")
  groups = "{dash_or(mount.peer_group)} {dash_or(mount.slave_of)}"
  state = if mount.is_busy { "busy" } else { "idle" }
  line = "{mount.id} {dash_or(mount.parent)} /{path} {groups} {state}"
  expect parse_line(mount.namespace, mount.line_number, line) == mount
}

// Linux escapes just these four bytes, and writes all others as they are.
fn as_in_mountinfo(path: [u8]) -> List<u8> {
  path.flat_map(byte => if byte is ' ' | '\t' | '\n' | '\\' {
    concat(["\\{Int(byte).to_radix(8, 3)}"])
  } else {
    [byte]
  })
}

test "any byte of a mount point that's copied from mountinfo reads back the same" {
  path = concat(["/a", [u8(each(0..256))], each("", "b")])
  contents = concat(["1 - ", as_in_mountinfo(path), " 7 - busy", each("", "\n", "\r\n")])
  expect parse_snapshot("web", contents) is [mount] and mount.mount_point == path
}

test "comments and blank lines are skipped, but count as lines" {
  mounts =
    parse_snapshot("web", "# taken at noon\r\n1 - / - - idle\r\n \n  # next\n2 1 /#a - - idle")
  expect mounts.map(mount => (mount.id, mount.line_number)) == [(1, 2), (2, 5)]
}

test "a snapshot that's empty, or has only blank lines and comments, is refused" {
  contents = each("", "\n", " \t\r\n", "# id par", "# id parent\n   \n\n", "#1 - / - - busy\n")
  expect parse_snapshot("web", contents) fails NoMounts(error)
    and error.namespace == "web"
    and "{error}" == "snapshot web has no mounts"
}

test "a snapshot's name can't forge a line of a message" {
  expect "{NoMounts { namespace: "a\nb" }}" == `snapshot "a\x0ab" has no mounts`
}

test "a comment can't hide the lines of a file that ends them with a lone CR" {
  expect parse_snapshot("web", "# taken at noon\r1 - / - - busy\r") fails BadLine(error)
    and error == BadLine { namespace: "web", line_number: 1, problem: :carriage_return }
    and error.problem.message
      == "the line has a carriage return inside it, and lines must end in LF or CR LF"

  expect parse_snapshot("web", "# taken at noon\r\r\n\r# next\r") fails NoMounts(_)
}

test "an indented line isn't skipped" {
  indent = each(" ", "\t", " \t ")
  expect parse_snapshot("web", "{indent}1 - / - - busy").map(mount => mount.id) == [1]
  expect parse_snapshot("web", "{indent}1 - /") fails BadLine { problem: :wrong_field_count, .. }
}

test "a long line isn't skipped or cut short" {
  path = "/a".repeat(each(500, 2048, 50_000))
  expect parse_snapshot("web", "1 - {path} - - busy") is [mount]
    and mount.mount_point == path
    and mount.is_busy
  expect parse_snapshot("web", path) fails BadLine { problem: :wrong_field_count, .. }
}

test "an error names the snapshot and its first bad line" {
  expected = BadLine { namespace: "web", line_number: 3, problem: :own_parent }
  expect parse_snapshot("web", "1 - / - - idle\n\n2 2 /a - - idle\nnonsense\n") fails BadLine(error)
    and error == expected
  expect "{expected}" == "snapshot web, line 3: the mount is its own parent (write - for a root)"
}

test "a mount point can't forge a line of a message" {
  mount = parse_line("web", 1, `2 1 /a\012b - - idle`)
  expect "{mount}" == `mount 2 at "/a\x0ab" in namespace web`
}
