# Notes

## Rules that must always hold
1. The reach has the mount that I asked about and every copy that a propagation chain leads to, once
   each, and no other mount.
2. Unmounting a slave never reaches its master, or a master's master at any distance.
3. I get a reach only if no copy is busy or covered. Otherwise I get a refusal that names at least
   one such copy, and blames no other mount.
4. A line that's neither blank nor a comment is never left out. It gives a mount that isn't its own
   parent, or else an error that names the line.
5. No snapshot is left out silently. An entry whose name begins with `.` or ends with `~` is
   reported as passed over. It's never read and never changes an answer, and it only fails the load
   if it's a backup whose original the folder doesn't list. Every other entry is read, or fails the
   load.
6. Nothing in the folder is changed.
7. Valid snapshots are accepted, and every error is true of the snapshot or the line that it names.
8. I never get an answer from a folder in which a snapshot has no mounts.
9. If I follow a plan in order, no step is for a mount that's still buried, none removes a copy
   that's busy or still covered, and each removes just what it says.
10. A plan removes every affected mount once, and no other mount.
11. I'm refused a plan only if no order of steps would work, and the refusal names at least one
    busy, covered or buried mount.

## Other rules
- The slaves of a group that has no member in any snapshot don't reach each other.
- Peers may name different masters. An unmount that reaches one of them reaches them all.
- A child covers its parent even if it's in the reach itself.
- The order of my list, repeats and overlapping trees make no difference to a plan or a refusal.
- If my list has an unknown mount, the error names the first one, and comes before any refusal.
- Mounts that name the same parent can bury each other even if the snapshot doesn't show that
  parent.
- A plan or a refusal for 100,000 mounts takes a few seconds at most, however they're arranged or
  buried.
- A folder with no snapshots loads, even if it has hidden entries, and `Snapshots.of` takes an empty
  list.
- An entry is passed over by its own name alone. So `web~` doesn't stand in for a `web` that fails
  to load, and a link called `web` is read even if it leads to `web~`.
- An entry that isn't passed over fails the load if it's a subfolder, a pipe, an unreadable file, or
  a link that leads nowhere or out of the folder.
- A numbered ending is `.~`, one or more ASCII digits, and `~`. Only one is taken off, so the
  original of `web~.~2~` is `web~`. A name that's all tildes never has an original.
- Backups are checked before any file is read. If several backups lack their originals, or several
  files are at fault, any one of them may be named.
- A load sets no limit of its own on a file's size.
- Byte order goes by a file name's own bytes, even if it isn't UTF-8.
- Two files that show the same namespace, such as `host` and `host.bak`, count as two namespaces.
- If a file has several lines that are bad in themselves, the error names the first.
- The error for a line that begins with a byte order mark names the mark, whatever else is wrong.
  Otherwise a CR inside a comment, or inside a line that doesn't have six fields, makes a bad line
  whose error names the CR. White space at the ends of a line doesn't count as inside it.
- A mount point is kept as bytes and isn't normalized. Messages quote an unusual one, show U+FFFD
  for bytes that aren't UTF-8, and put `...` in place of what comes after 1,000 bytes.
