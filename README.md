# unmount
A package that works out, from snapshots of mount trees, every copy that one unmount would remove:
the mount itself, its peers, the slaves of its group, and their peers and slaves in turn. It
refuses, and says why, if any copy is busy or has child mounts. It also plans the unmount of whole
trees, a step at a time. It never unmounts anything.

It follows the mount's own peer group, where Linux follows the parent's. NOTES.md says when the two
can differ.

## Using it
Add it with `stet add PATH_TO_THIS_FOLDER local/unmount`. In your package.stet, put
`may use files.read` under its entry, and `may read snapshots` under your program's `limits`. It
reads only the folder that you hand it.

```stet
import grants
import local/unmount { Refusal, Snapshots }

fn main() {
  snapshots = Snapshots.load(grants.readable("snapshots"))
  for name in snapshots.passed_over { Log.line("passed over {name}") }
  copies = snapshots.reach("host", 21) catch Refusal(refusal) {
    Console.print("{refusal}")
    return
  }

  for mount in copies { Console.print("{mount}") }
}
```

| Call | Returns | Fails with |
|-|-|-|
| `Snapshots.load(folder)` | The snapshots in a folder | `io.Error`, `BadLine`, `NoMounts`, `NoOriginal` |
| `Snapshots.of(mounts)` | The same, from mounts that you already have | `BadLine` |
| `snapshots.reach(namespace, id)` | The copies, starting with that mount | `Refusal`, `UnknownMount` |
| `snapshots.plan(names)` | The steps that unmount those mounts' trees | `Refusal`, `UnknownMount` |
| `snapshots.get(namespace, id)` | One mount, or none | |
| `snapshots.namespaces()` | The namespaces, once each, in byte order | |
| `snapshots.passed_over` | The names that the load passed over, in byte order | |
| `parse_snapshot(namespace, contents)` | One file's mounts | `BadLine`, `NoMounts` |
| `parse_line(namespace, line_number, line)` | One mount | `BadLine` |

The last two, `Mount`, `BadLine` and `NoMounts` are in the module `local/unmount/snapshot`. A
`Refusal` has `blockers`, each with its `mount`, the mounts that it's `covered_by`, and in a plan
the one that it's `buried_by`, or none. That one is shared, so it's a `Frozen<Mount>`.

To try the demo:

    stet build demo/main.stet -o tmp/demo
    tmp/demo demo/snapshots host 21    # four copies, in three namespaces
    tmp/demo demo/snapshots host 22    # refused: one copy is covered, and one is busy

## Plans
Give `plan` a list of mounts, each as a namespace and an id. Those mounts and all that are under
them are *wanted*. They and every copy that a propagation chain leads to from one are *affected*.

```stet
plan = snapshots.plan([("backup", 63), ("host", 21)])
Console.print("{plan}")
```

A `Plan` has `steps`, and each `Step` has a wanted `mount` to unmount and the `other_copies` that go
with it. The demo prints the same plan:

    $ tmp/demo --plan demo/snapshots backup 63 host 21
    unmount mount 64 at /mnt/logs/old in namespace backup
    unmount mount 63 at /mnt/logs in namespace backup
    unmount mount 21 at /srv/data in namespace host
      also mount 41 at /data in namespace web
      also mount 61 at /mnt/source in namespace backup
      also mount 62 at /mnt/mirror in namespace backup

One mount *buries* another if they name the same parent in the same snapshot, and the other's mount
point begins with its own and then `/`, byte for byte. It also buries the other's children, to any
depth. A `-` names no parent. So a mount at /srv buries its sibling at /srv/data, whose path now
leads somewhere else. A mount gets no step while a mount that's left buries it, though it can still
go as another step's copy. **A reach takes no account of burying,** so ask for a plan before you
unmount by a path.

A mount at `/` doesn't bury its sibling at /srv, and siblings with the same mount point don't bury
each other. In those two cases, **a step's path may lead to another mount.**

If no order of steps would remove all the wanted mounts, you get a `Refusal` and no steps. It names
each affected mount that's busy or has a child that isn't affected, and lists just those children.
If there's none, it names the affected mounts that are still covered after every possible step, and
each wanted mount that's left and still buried, with one mount that still buries it:

    mount 25 at /srv/data in namespace host is buried by mount 22 at /srv

## Snapshots
Each file in the folder is one namespace, and gives it its name. But a load passes over any file,
subfolder or link **whose name begins with `.` or ends with `~`**, such as `.git`, `.host.swp` or
`web~`. Every other entry is read, including `pod.2`, `db~1`, `web.bak` and `#web#`. The folder's
own name doesn't matter, and mounts or text that you hand over directly can have any namespace.

`snapshots.passed_over` lists the names that were passed over, and the demo names each on standard
error. Show them to your user, since a capture that was saved as `.job` can hide a busy copy.

A name that ends with `~` and doesn't begin with `.` is a *backup*. Its *original* is that name
without a numbered ending like `.~2~`, or else without its final `~` characters. If the folder
doesn't list the original, the load fails with `NoOriginal`, which names the `backup`.

A line has six fields, separated by spaces or tabs. Blank lines and lines that begin with `#` are
skipped. Lines end in LF or CR LF, and mustn't begin with a byte order mark.

    # id  parent  mount point    peer group  slave of  state
    60    -       /              -           -         busy
    61    60      /mnt/my\040db  9           7         idle

- `-` means no parent, or no group.
- An id is unique within its file, and a parent is looked up in the same file. It needn't be there.
- Groups are numbered from 1, and a number means the same group in every file.
- A mount point begins with `/`. Spaces, tabs, LFs and backslashes in it are written in octal, as in
  /proc/PID/mountinfo. Any other byte may be written in octal or as it is.
- The state is `busy` if something holds the mount open, and otherwise `idle`.
- A file must have at least one mount, since a real namespace always does.

**A namespace with no file, or a file that's cut short after one of its mounts, can hide a busy
copy.** The load can't tell, and you may get a reach where a refusal was due. So check that every
capture finished, and that `snapshots.namespaces()` has every namespace that you expect.

With a handle from `grants.readable_files`, **a granted name that the folder doesn't list isn't
loaded**, and that's no error. Nor does the load see a file that wasn't granted, so it isn't in
`passed_over`. If you grant `wbe` for `web`, only `snapshots.namespaces()` shows that it's missing.

**A load can mix two folders** if you load through a link, such as `current`, that's switched
between them. It opens each file by its path, so some may come from each, and you may get a reach
though each folder alone gives a refusal. The load can't be sure of noticing. So resolve the link
first, as `realpath` does, and load the folder that it leads to.

Loading two million mounts takes about 2 seconds and 1.3 GB. A reach then takes time in
proportion to the copies and children that it finds. A plan looks at every mount, however few you
name. With two million loaded, a small one takes about 0.3 seconds, and one that removes them all
takes 2 to 4, since it sorts their mount points.

## What's proved
The proofs are about what the snapshots say, and not about what Linux would do. A *propagation
chain* goes from a mount to its peers and the slaves of its group, and on from those. A mount is
*covered* if a line in the same snapshot names it as its parent.

Of a reach:
- A reach starts with the mount that was asked about. It has every mount that a propagation chain
  leads to, once each, and no other.
- A slave never reaches a member of its master's group. Nor does it reach that group's masters, or
  the masters of its own peers, at any distance.
- A reach is returned only if none of its copies is busy or covered.
- A refusal names at least one copy. It names all the busy or covered ones, once each, and no other
  mount. It lists every child of each once, and nothing else. It never says that one is buried.
- A question about a mount in the snapshots always ends in a reach or a refusal, without a panic.

Of a plan, whose rules plan_rules.stet states:
- Each step unmounts a wanted mount that earlier steps left, and that no mount they left buries. It
  lists just the copies in that mount's reach that they left, and none of those is busy or has a
  child that they left.
- Of the wanted mounts that could go next, a step takes the highest id in the namespace that's first
  in byte order.
- A plan removes every affected mount once, and no other mount.
- It's refused only if every order of steps would leave a wanted mount. Only wanted mounts get
  steps, so a longer list may get a plan where a shorter one is refused.
- A refusal names at least one busy, covered or buried mount. It names just the mounts and the
  children that "Plans" above says, once each. A mount that it gives as `buried_by` is still there
  after every possible step, and does bury that one.
- If the list has an unknown mount, the error names the first one. No other list gets that error.
- It always ends, without a panic.

Of reading the snapshots:
- `parse_line` gives a mount whose six fields are the ones that are written, and which isn't its own
  parent. It fails just when the line breaks the format, which format.stet states.
- Its error names the line and a problem that the line has. A byte order mark at the start comes
  before any other problem. Next comes a carriage return, but only one inside a comment, or inside a
  line that doesn't have six fields.
- `parse_snapshot` gives one mount for each line that's neither blank nor a comment, in order and
  with its line number, and never an empty list. Otherwise it names the first line that breaks the
  format. It says that the snapshot has no mounts just when every line is blank or a comment.
- `Snapshots.of` keeps every mount that it's given, and adds none. It fails just when an id is used
  twice in a namespace, or parents or masters form a loop. The line that it names has that problem.
- `Snapshots.load` never reads a name that begins with `.` or ends with `~`, and gives no namespace
  such a name. If it succeeds, it has read every other name that the folder lists, and holds just
  the mounts that are written in those files. Each file has at least one mount.
- If a load succeeds, every backup's original is listed, and `passed_over` has just the listed names
  that weren't read, in byte order.
- A load fails only if the folder or a file can't be read, if the backup that it names has no
  original, or if the snapshot that it names has one of the faults above. It sets no limit of its
  own on a file's size.
- None of these four calls panics, and all but `Snapshots.load` are proved to end.
- `snapshots.namespaces()` has just the namespaces of the mounts, once each, in byte order.

The compiler also checks that `Snapshots.load` can only read files, and never change them.

The proofs stop at the folder. They trust `grants` to list and read it correctly, without a panic.
They can't tell that a namespace has no file, that a parent or a group is mistyped, or that a file
was cut short after one of its mounts, or changed during the load. Any of those can give you a reach
or a plan where a refusal was due. So don't load while a snapshot is being saved. The proofs don't
cover time or running out of memory.

These are only tested: that real folders load, with odd names, pipes, links and very large files;
that a failing disk never gives a smaller reach; the order of the copies after the first; that
a plan or its refusal reads the same whatever the order of the list; that a plan for 100,000 mounts
is quick; the wording of messages and plans; and the demo. The tests also compare reaches, plans,
refusals, and errors about ids and loops with a slow model.
