# Notes

## Open questions about the spec
- Should a mount at `/` bury its siblings? Mount points are compared byte for byte, as the ticket
  says, so it only buries one that begins with `//`. Nor does a mount bury a sibling with the same
  mount point. In both cases a step's path may still lead to another mount.

## Rules that must always hold
1. The reach includes the mount that I asked about.
2. The reach has every copy that a propagation chain leads to, once each, and no other mount.
3. Unmounting a slave never reaches its master, or a master's master at any distance.
4. I get a reach only if no copy is busy or covered. Otherwise I get a refusal that names at least
   one such copy, and blames no other mount.
5. A line gives a mount that isn't its own parent, or else an error that names the line.
6. No snapshot is left out silently, whatever its name: each entry is read, is reported as passed
   over, or fails the load. Nor is any line that's neither blank nor a comment left out, and nothing
   in the folder is changed.
7. Valid snapshots are accepted, and every error is true of the snapshot or the line that it names.
8. I never get an answer from a folder in which a snapshot has no mounts.
9. If I follow a plan in order, no step is for a mount that's still buried, none removes a copy
   that's busy or still covered, and each removes just what it says.
10. A plan removes every affected mount once, and no other mount.
11. I'm refused a plan only if no order of steps would work, and the refusal names at least one
    busy, covered or buried mount.
12. An entry whose name begins with `.` or ends with `~`, such as an editor's backup or swap file,
    is never read, and never changes an answer. It only fails a load if it's a backup whose original
    the folder doesn't list.

## Other rules
- An unmount follows the mount's own group. Linux follows the group of the mount's *parent*, and
  removes what's mounted at the same place under each of the parent's peers and slaves. The two
  usually agree on copies that propagation made. But a bind mount elsewhere is in the reach though
  Linux would keep it, and a copy that was later made private isn't in the reach though Linux would
  remove it.
- The reach goes on to the slaves of slaves, to any depth.
- Any child covers its parent, wherever it's mounted, even if it's in the reach itself. In a plan it
  stops covering once an earlier step has removed it, and no sooner.
- A plan's *wanted* mounts are the ones that I name and their children, to any depth. Its *affected*
  mounts are those, and every copy that a chain leads to from one. The order of my list, repeats and
  overlapping trees make no difference to a plan or a refusal.
- A step unmounts a wanted mount that's still there, and removes its reach among the mounts that are
  left. It's only taken if that reach wouldn't be refused, and no mount that's left buries the one
  that it unmounts. Of the mounts that could go next, it's the highest id in the namespace whose
  name is first in byte order.
- Mounts that name the same parent can bury each other even if the snapshot doesn't show it.
- If my list has an unknown mount, the error names the first one, and comes before any refusal.
- A refused plan gives no steps. It names each affected mount that's busy or has a child that isn't
  affected, with just those children. If there's none, it names each affected mount that's still
  covered after every possible step, with the children that it still has, and each wanted mount
  that's left and still buried. Only that second kind of refusal says that a mount is buried.
- A plan or a refusal for 100,000 mounts takes a few seconds at most, however they're arranged or
  buried.
- A parent or a master group that no snapshot shows is accepted. So a mistyped parent covers
  nothing, and a chain stops at a group whose members are all in namespaces that have no file.
- A snapshot needs no closing line, and nothing checks that the files were taken at the same moment.
- A snapshot that's empty, or has only blank lines and comments, is refused with an error of its
  own, which names the snapshot and no line. A folder with no snapshots loads, even if it has
  hidden entries, and `Snapshots.of` takes an empty list.
- An entry is passed over by its own name alone, whatever it is or holds. So `web~` doesn't stand in
  for a `web` that fails to load, and a link called `web` is read even if it leads to `web~`.
- A numbered ending is `.~`, one or more ASCII digits, and `~`. Only one is taken off, so the
  original of `web~.~2~` is `web~`. A name that's all tildes never has an original.
- Backups are checked before any file is read. If several lack their originals, one is named.
- Byte order goes by a file name's own bytes, even if it isn't UTF-8.
- Any other entry that's a subfolder, a pipe, an unreadable file, or a link that leads nowhere or
  out of the folder fails the load.
- Two files that show the same namespace, such as `host` and `host.bak`, count as two namespaces.
- A line ends at LF or CR LF. A comment with a lone CR in the middle is a bad line, since it could
  hide mounts.
- A line whose first three bytes are a byte order mark (EF BB BF) is a bad line. Its error names the
  mark, whatever else is wrong with the line.
- Otherwise, take a line that has a CR inside it, once the white space at its ends is set aside. If
  it begins with `#`, or doesn't have six fields, its error names the carriage return. Any other
  such line is judged by its fields, so a mount point may have a CR.
- One bad line fails the whole load. So does an id that's used twice in a file, a loop of parents,
  or a group that is its own master at any distance. The error names one of the lines at fault. If
  several files are at fault, any one of them may be named.
- The slaves of a group that has no member in any snapshot don't reach each other.
- Peers may name different masters. An unmount that reaches one of them reaches them all.
- A mount point is kept as bytes and isn't normalized. Messages quote an unusual one, show U+FFFD
  for bytes that aren't UTF-8, and put `...` in place of what comes after 1,000 bytes.
