# unmount
On a container host, unmounting one directory can make copies of it vanish in other namespaces.
This Stet package is for people who write tools for the administrators of such hosts. It reads
snapshots of the mount trees, and tells you every copy that an unmount would remove, or why the
unmount can't go ahead. It can also plan the unmount of whole trees. It never unmounts anything.

Before you act on an answer, read [When an answer can be wrong](#when-an-answer-can-be-wrong).

## An example
A *snapshot* is a file with a line for each mount in one namespace, and is named after that
namespace. The folder demo/snapshots has three:

    $ cat demo/snapshots/host
    # id  parent  mount point   peer group  slave of  state
    20    -       /             -           -         busy
    21    20      /srv/data     7           -         idle
    22    20      /srv/logs     8           -         idle
    $ cat demo/snapshots/web
    # id  parent  mount point   peer group  slave of  state
    40    -       /             -           -         busy
    41    40      /data         7           -         idle
    42    40      /var/log/app  -           8         busy
    $ cat demo/snapshots/backup
    # id  parent  mount point   peer group  slave of  state
    60    -       /             -           -         busy
    61    60      /mnt/source   9           7         idle
    62    60      /mnt/mirror   9           7         idle
    63    60      /mnt/logs     -           8         idle
    64    63      /mnt/logs/old -           -         idle

An unmount spreads from a mount to its *peers*, which are in the same group, and to the *slaves* of
that group. It goes on from those in the same way, and any such route is a *propagation chain*. It
never spreads back from a slave to that group, which is the slave's *master*. A mount's *reach* is
the mount itself and every copy that a chain leads to.

Build the demo with `stet build demo/main.stet -o tmp/demo`, and ask for the reach of mount 21:

    $ tmp/demo demo/snapshots host 21
    Would remove:
    mount 21 at /srv/data in namespace host
    mount 41 at /data in namespace web
    mount 61 at /mnt/source in namespace backup
    mount 62 at /mnt/mirror in namespace backup

A mount is *busy* if something holds it open. It's *covered* if it has a child, which is any mount
in the same snapshot that names it as its parent. If any copy is busy or covered, you get a refusal:

    $ tmp/demo demo/snapshots host 22
    Refused:
    mount 63 at /mnt/logs in namespace backup is covered by mount 64 at /mnt/logs/old
    mount 42 at /var/log/app in namespace web is busy

## Using it in your program
Add the package with `stet add PATH_TO_THIS_FOLDER local/unmount`. In your package.stet, put
`may use files.read` under its entry, and `may read snapshots` under your program's `limits`. The
package reads only the folder that you hand it. If you copy demo/snapshots into your project's
folder, this program prints the four copies above:

```stet
import grants
import local/unmount { Refusal, Snapshots }

fn main() {
  snapshots = Snapshots.load(grants.readable("snapshots"))
  for name in snapshots.passed_over { Log.line("passed over {name}") }
  copies = snapshots.reach("host", 21) catch Refusal(refusal) {
    Console.print("{refusal}")
    return
  }

  for mount in copies { Console.print("{mount}") }
}
```

| Call | Returns | Fails with |
|-|-|-|
| `Snapshots.load(folder)` | The snapshots in a folder | `io.Error`, `BadLine`, `NoMounts`, `NoOriginal` |
| `Snapshots.of(mounts)` | The same, from mounts that you already have | `BadLine` |
| `snapshots.reach(namespace, id)` | The copies, starting with that mount | `Refusal`, `UnknownMount` |
| `snapshots.plan(names)` | The steps that unmount those mounts' trees | `Refusal`, `UnknownMount` |
| `snapshots.get(namespace, id)` | One mount, or none | |
| `snapshots.namespaces()` | The namespaces, once each, in byte order | |
| `snapshots.passed_over` | The names that the load passed over, in byte order | |
| `parse_snapshot(namespace, contents)` | One file's mounts, in order | `BadLine`, `NoMounts` |
| `parse_line(namespace, line_number, line)` | One mount | `BadLine` |

The last two, `Mount`, `BadLine` and `NoMounts` are in the module `local/unmount/snapshot`. A
`Refusal` has `blockers`, each with its `mount` and the mounts that it's `covered_by`. In a plan's
refusal, a blocker may also be `buried_by` a mount, which is shared, and so is a `Frozen<Mount>`.

Loading two million mounts takes about 2 seconds and 1.3 GB. A reach then takes time in proportion
to the copies and children that it finds. A plan looks at every mount, however few you name. With
two million loaded, a small plan takes about 0.3 seconds, and one that removes them all takes 2 to
4 seconds.

## When an answer can be wrong
The package only knows what the snapshots say. Each of these can give you a reach or a plan where a
refusal was due:

- **A namespace has no file, or its file was cut short after one of its mounts.** The load can't
  tell, and a chain stops at a group whose members are all missing. So check that every capture
  finished, and that `snapshots.namespaces()` has every namespace that you expect.
- **A capture was saved under a name that's passed over,** such as `.job`. So show your user
  `snapshots.passed_over`, as the demo does on standard error.
- **A file wasn't granted.** With a handle from `grants.readable_files`, the load doesn't see any
  other file, so it isn't in `passed_over`. A granted name that the folder doesn't list is no error
  either. If you grant `wbe` for `web`, only `snapshots.namespaces()` shows that it's missing.
- **A parent or a group is mistyped.** One that no snapshot shows is accepted, so a mount with a
  mistyped parent doesn't cover its real one.
- **The files are from different moments.** Nothing checks that they were taken together, or that
  none changed during the load. So don't load while a snapshot is being saved.
- **You load through a link that's switched between two folders,** such as `current`. Each file is
  opened by its path, so some may come from each, and you may get a reach though each folder alone
  gives a refusal. So resolve the link first, as `realpath` does, and load the folder it leads to.

Even with good snapshots, a real unmount may not do what the answer says:

- **Linux follows the parent's group, and this package follows the mount's own.** Linux removes
  what's mounted at the same place under each of the parent's peers and slaves. The two usually
  agree on copies that propagation made. But a bind mount elsewhere is in the reach though Linux
  would keep it, and a copy that was later made private isn't, though Linux would remove it.
- **A mount's path may lead to another mount,** which was mounted over it. A reach takes no account
  of that, so ask for a plan before you unmount by a path.
- **A plan misses two such cases.** A mount at `/` doesn't bury its sibling at /srv, and siblings
  with the same mount point don't bury each other. A step's path may then lead to another mount.

## Plans
Give `plan` a list of mounts, each as a namespace and an id, as in
`snapshots.plan([("backup", 63), ("host", 21)])`. Those mounts and all that are under them are
*wanted*. They and every copy in their reaches are *affected*. A `Plan` has `steps`, and each `Step`
has a wanted `mount` to unmount and the `other_copies` that go with it:

    $ tmp/demo --plan demo/snapshots backup 63 host 21
    unmount mount 64 at /mnt/logs/old in namespace backup
    unmount mount 63 at /mnt/logs in namespace backup
    unmount mount 21 at /srv/data in namespace host
      also mount 41 at /data in namespace web
      also mount 61 at /mnt/source in namespace backup
      also mount 62 at /mnt/mirror in namespace backup

A mount at /srv *buries* its sibling at /srv/data, whose path now leads somewhere else. To be exact,
one mount buries another if they name the same parent in the same snapshot, and the other's mount
point begins with its own and then `/`, byte for byte. It also buries the other's children, to any
depth. A `-` names no parent.

A step removes what earlier steps left of its mount's reach. A wanted mount gets one only when none
of those copies is busy or still covered, and no mount that's left buries it. A buried mount can
still go as another step's copy. Of the mounts that could go next, a step takes the highest id in
the namespace that's first in byte order.

If no order of steps would remove all the wanted mounts, you get a `Refusal` and no steps. Only
wanted mounts get steps, so a longer list may get a plan where a shorter one is refused. The refusal
names each affected mount that's busy or has a child that isn't affected, with just those children.
If there's none, it names each affected mount that's still covered after every possible step, with
the children that it still has, and each wanted mount that's left and still buried, with one mount
that still buries it. Only that second kind of refusal says that a mount is buried:

    mount 25 at /srv/data in namespace host is buried by mount 22 at /srv

## Writing snapshots
A line has six fields, separated by spaces or tabs. Blank lines and lines that begin with `#` are
skipped. Lines end in LF or CR LF, and mustn't begin with a byte order mark.

- A `-` means no parent, or no group.
- An id is unique within its file, and a parent is looked up in the same file. It needn't be there.
- Groups are numbered from 1, and a number means the same group in every file.
- A mount point begins with `/`. Spaces, tabs, LFs and backslashes in it are written in octal, as in
  /proc/PID/mountinfo, so a space is `\040`. Any other byte may be written in octal or as it is.
- The state is `busy` or `idle`.
- No mount may be its own ancestor, and no group may be its own master, at any distance.

A line that breaks one of these rules fails the whole load with a `BadLine`, which names it. A file
with no mounts fails the load with `NoMounts`, since a real namespace always has one.

A load passes over any file, subfolder or link **whose name begins with `.` or ends with `~`**, such
as `.git`, `.host.swp` or `web~`. Every other entry is read, including `pod.2`, `db~1`, `web.bak`
and `#web#`. The folder's own name doesn't matter, and mounts or text that you hand over directly
can have any namespace.

A name that ends with `~` and doesn't begin with `.` is a *backup*. Its *original* is that name
without a numbered ending like `.~2~`, or else without its final `~` characters. If the folder
doesn't list the original, the load fails with `NoOriginal`, which names the `backup`.

## What's proved, and what's only tested
These promises are proved for every input:

- **A reach is exact.** It has the mount that you asked about and every copy that a chain leads to,
  once each, and no other mount. A slave never reaches its master, its peers' masters, or their
  masters at any distance.
- **You get a reach just when no copy is busy or covered.** Otherwise the refusal names just the
  copies that are, with just their children.
- **A plan is safe to follow, as far as the snapshots show.** Its steps keep the rules under
  "Plans", and remove every affected mount once, and no other mount.
- **A plan is refused only if no order of steps would work,** and the refusal names just the mounts
  that "Plans" says, and at least one.
- **A load leaves nothing out silently.** It holds just the mounts that are written in the files
  that it read, and reports every other name that the folder lists as passed over. It never reads
  a hidden entry or a backup, and never changes a file.
- **A load fails only for a real fault.** That's a folder or a file that can't be read, a bad line,
  a file with no mounts, or a backup with no original. The last three name what's at fault.
- **Parsing, loading, reaches and plans never panic,** and all but `Snapshots.load` are proved to
  end.

The proofs are about what the snapshots say, and not about what Linux would do. They trust `grants`
to list and read the folder correctly, without a panic, and they don't cover time or running out of
memory. `stet prove --list-claims` prints every claim in full.

These things are only tested:

- Real folders load, with odd names, pipes, links and very large files.
- A failing disk never gives a smaller reach.
- A plan or its refusal reads the same whatever the order of your list.
- A plan for 100,000 mounts is quick.
- The order of the copies after the first, the wording of messages, and the demo are as shown here.

The tests also compare reaches, plans, refusals, and errors about ids and loops with a slow model.
To check it all, run `stet prove --thorough`, and then `stet test --thorough --scripts`.
