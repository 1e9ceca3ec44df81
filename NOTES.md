# Notes

## Open questions about the spec
- **Whose group does an unmount follow?** SPEC.md says the mount's own, and so does this package.
  Linux follows the group of the mount's *parent*, and removes what's mounted at the same place
  under each of the parent's peers and slaves. The two agree on copies of a shared mount that were
  made by propagation. They can differ otherwise: a bind mount elsewhere is in the reach here though
  Linux keeps it, and Linux removes a copy that was later made private though it isn't in the reach.
- **Does the reach go on to the slaves of slaves?** SPEC.md lists "its peers, the slaves of its
  group, and their peers in turn", and also speaks of chains. Chains are followed to any depth.
- **Which child mounts cover a copy?** Any child does, wherever it's mounted, even one that is
  itself in the reach.

## Rules that must always hold
1. The reach includes the mount that I asked about.
2. The reach has every copy that a propagation chain leads to, once each, and no other mount.
3. Unmounting a slave never reaches its master.
4. I get a reach only if no copy is busy or covered. Otherwise I get a refusal that names at least
   one such copy, and blames no other mount.
5. A line gives a mount that isn't its own parent, or else an error that names the line.
6. No snapshot is left out silently, and nothing in the folder is changed.
