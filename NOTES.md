# Notes

## Open questions about the spec
- **Whose group does an unmount follow?** SPEC.md says the mount's own, and so does this package.
  Linux follows the group of the mount's *parent*, and removes what's mounted at the same place
  under each of the parent's peers and slaves. The two usually agree on copies that propagation
  made. But a bind mount elsewhere is in the reach though Linux would keep it, and a copy that was
  later made private isn't in the reach though Linux would remove it.
- **Does the reach go on to the slaves of slaves?** SPEC.md lists "its peers, the slaves of its
  group, and their peers in turn", and also speaks of chains. Chains are followed to any depth.
- **Which child mounts cover a copy?** Any child does, wherever it's mounted, even one that is
  itself in the reach.
- **Should a snapshot have to show that it's whole?** An empty file is a namespace with no mounts,
  and a file that's cut short after a line or inside a comment loads as far as it goes. A busy copy
  in the lost part then turns a refusal into a reach. A required last line would catch that, but
  every tool that writes snapshots would have to add it. Refusing a file with no mounts would catch
  a part of it. Nor is there a sign that the files were taken, or read, at the same moment.
- **Should a link to something that no snapshot shows be an error?** A parent needn't be in its
  snapshot, and a master group needn't have a member in any, since Linux hides what's outside a
  process's root. But then a mistyped parent covers nothing, and a chain stops at a group whose
  namespace has no file, so that group's slaves are left out even if they're busy. Refusing these
  would be safer, but would also refuse the snapshots of only some of a host's namespaces.

## Rules that must always hold
1. The reach includes the mount that I asked about.
2. The reach has every copy that a propagation chain leads to, once each, and no other mount.
3. Unmounting a slave never reaches its master, or a master's master at any distance.
4. I get a reach only if no copy is busy or covered. Otherwise I get a refusal that names at least
   one such copy, and blames no other mount.
5. A line gives a mount that isn't its own parent, or else an error that names the line.
6. No snapshot is left out silently, nor is any line that's neither blank nor a comment, and nothing
   in the folder is changed.
7. Valid snapshots are accepted, and an error names a line that has the problem that it states.

## Other rules
- Every entry in the folder is read as a snapshot, even a hidden one. A subfolder, a pipe, an
  unreadable file or a link that leads out of the folder fails the load.
- Two files that show the same namespace, such as `host` and `host~`, count as two namespaces.
- A line ends at LF or CR LF. A comment with a lone CR in the middle is a bad line, since it could
  hide mounts. So is a line that begins with a byte order mark. Their errors speak of the line's
  fields, and not of the CR or the mark.
- One bad line fails the whole load. So does an id that's used twice in a file, a loop of parents,
  or a group that is its own master at any distance. The error names one of the lines at fault.
- The slaves of a group that has no member in any snapshot don't reach each other.
- Peers may name different masters. An unmount that reaches one of them reaches them all.
- A mount point is kept as bytes and isn't normalized. Messages quote an unusual one, show U+FFFD
  for bytes that aren't UTF-8, and put `...` in place of what comes after 1,000 bytes.
