# Reviews

## 2027-01-07, of commit 08897e0
**No bug found.**

### What I tried
- 6,000 random folders, some with backups and swap files, against a model that I wrote from
  README.md and NOTES.md. Every reach, plan and refusal agreed, and reordering or repeating a plan's
  list changed nothing.
- Odd file names (not UTF-8, 255 bytes, control characters), mount points, escapes and numbers.
  Files that are cut short, doubled, padded with zero bytes or in UTF-16. Links to a snapshot and to
  the folder, a folder inside the folder, and output sent into the folder.
- Saving a snapshot in three ways while loads ran.
- Plans and reaches for 100,000 mounts in 18 arrangements, such as stacks, chains of masters and a
  file for each mount. The slowest took 1.2 s. Two million mounts took 1 to 3 s, and up to 1.5 GB.
- A separate program that imports the package as README.md says, and hands it text and mounts
  directly. 100,000 small reaches among a million mounts took 27 ms.

### Gaps for the owner to decide
README.md or NOTES.md allows each of these, so I don't count them as bugs. In each one, `host` has
`21 20 /srv 7 - idle`, and I asked for the reach of 21. In 1 to 5, I got a reach and no warning,
though a busy mount was in the way.

1. **A snapshot vanishes while an editor saves it.** `web` has `41 40 /data - 7 busy`. Some editors
   save by renaming `web` to `web~`, and then writing a new `web`. A load between the two steps
   gives a reach of just 21. With a script saving that way about once a millisecond, 2,742 of 36,482
   loads did. It would be rare by hand, but it lasts if the editor dies there. Writing in place, or
   renaming a hidden file over `web`, never gave a reach. A capture saved as `.job` is left out in
   the same way. Should a `web~` with no `web` fail the load?
2. **A file is cut short at the end of a line.** If `web` ends before its busy 41, the reach is just
   21. The cuts that I made inside a mount's fields were refused. Should a snapshot need a closing
   line?
3. **Linux may remove a copy that isn't in the reach.** The root of `host` is `20 - / 1 - busy`, and
   `web` has `40 - / - 1 busy` and `41 40 /srv - - busy`. The reach is just 21. By NOTES.md, Linux
   would go on to the private 41 too. I didn't try a kernel. Is SPEC.md's rule still the one to use?
4. **A missing namespace hides the ones beyond it.** `web` has `41 - /data 8 7 idle`, and `job` has
   `61 - /mnt - 8 busy`. That's refused, but without the file `web` the reach is just 21. Should a
   caller be told of a master group that no snapshot shows?
5. **A mistyped parent covers nothing.** `web` has an idle 41, and `42 14 /data/x - - busy`, with 14
   for 41. The reach is 21 and 41. Should a caller be told of a missing parent, other than a root's?
6. **Other editors' files still count.** Beside an idle `web`, a busy `#web#` (Emacs) or `web.save`
   (nano) causes a refusal, and a swap file called `web.swp` fails the load. That follows the
   ticket's names, but falls short of its "an editor's backup or swap file never changes an answer".
   These err on the safe side. Should more names be passed over?

## 2027-01-07, second review, of commit 769bba3
**No bug found.** I looked where the review above didn't. Its six gaps are still open.

### What I tried
- `stet release --scripts` on a clone, which passed, and a program that imports the package.
- Handles from `grants.readable_files`. A file over the handle's size limit fails the load.
- 3,000 loads at once, 100,000 in a row, and 400 under deadlines of up to 40 ms. Each gave the right
  refusal, or failed because its time ran out.
- Renaming a hidden file over `web` about once a millisecond, in folders of up to 3,002 files, on
  ext4 and tmpfs. None of some 83,000 loads missed the busy copy.
- Links laid out as in a Kubernetes ConfigMap, absolute and hard links, a link to itself, a socket,
  and many spellings of the folder's path. Every character that a file name can have, and 20 names
  that look alike. None was lost, merged with another or able to forge a line.
- 100,000 ids and groups chosen to collide in a hash table, masters that each have hundreds of slave
  groups, 100,000 mount points of 4 KB, and lines of 50 MB. The slowest took 2.6 s. Loading,
  planning and printing two million children of one mount took 3.4 s in order, and 6.8 s shuffled.
- A real mountinfo with stacked mounts, turned into a snapshot.

### Gaps for the owner to decide
SPEC.md, README.md or NOTES.md allows each of these, so I don't count them as bugs. In 8 to 10,
`host` has `21 20 /srv 7 - idle` unless I say otherwise, and I asked for the reach of 21.

7. **A mount that's hidden by a sibling counts as free.** `host` has `20 - / - - idle`,
   `25 20 /srv/data - - idle`, `22 20 /srv - - idle` and `23 22 /srv/data - - busy`. So 22 hides 25,
   and the path /srv/data now leads to 23. The plan for 25 is "unmount mount 25 at /srv/data", with
   no warning. Someone who followed it by that path would act on the busy 23. With 23 idle, the plan
   for 20 also begins with 25, while it's still hidden. Only a child covers a mount, as SPEC.md
   says. I didn't try a kernel. Should a hidden mount wait for the one that hides it, or README.md
   warn that a step's path may lead to another mount?
8. **A handle for named files drops a name that the folder doesn't list.** `web` has
   `41 40 /data - 7 busy`. With `grants.readable_files(folder, ["host", "web"], 1000)` I'm refused.
   With `wbe` or `./web` in place of `web`, or with `pods/web` for a file that's there, the load
   succeeds and the reach is just 21. The package only sees what the handle lists, and a caller
   can't ask which namespaces were loaded. Should a load take the names that the caller expects?
9. **Switching the whole folder in one step doesn't make a load safe.** In folder `a` just 41 is
   busy, and in `b` just 21 is, so each gives a refusal. I loaded the link `current` while a script
   switched it between them, by rename, about once a millisecond. 186 of 27,780 loads took `host`
   from `a` and `web` from `b`, and gave a reach of 21 and 41. README.md warns of a file that's
   changed during a load, but here no file changes. Should it say to resolve such a link first?
10. **A refusal that's logged is cut at 1,000 bytes.** With 301 busy copies,
    `Log.line("refused: {refusal}")` names 23 of them on one line, and ends in `...`. A refusal that
    `main` doesn't catch is cut in the same way. That's how Stet logs any text, and the refusal
    itself is whole. Should its text begin with how many copies are in the way?
