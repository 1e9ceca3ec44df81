# Reviews

## 2027-01-07, of commit 08897e0
**No bug found.**

### What I tried
- 6,000 random folders, some with backups and swap files, against a model that I wrote from
  README.md and NOTES.md. Every reach, plan and refusal agreed, and reordering or repeating a plan's
  list changed nothing.
- Odd file names (not UTF-8, 255 bytes, control characters), mount points, escapes and numbers.
  Files that are cut short, doubled, padded with zero bytes or in UTF-16. Links to a snapshot and to
  the folder, a folder inside the folder, and output sent into the folder.
- Saving a snapshot in three ways while loads ran.
- Plans and reaches for 100,000 mounts in 18 arrangements, such as stacks, chains of masters and a
  file for each mount. The slowest took 1.2 s. Two million mounts took 1 to 3 s, and up to 1.5 GB.
- A separate program that imports the package as README.md says, and hands it text and mounts
  directly. 100,000 small reaches among a million mounts took 27 ms.

### Gaps for the owner to decide
README.md or NOTES.md allows each of these, so I don't count them as bugs. In each one, `host` has
`21 20 /srv 7 - idle`, and I asked for the reach of 21. In 1 to 5, I got a reach and no warning,
though a busy mount was in the way.

1. **A snapshot vanishes while an editor saves it.** `web` has `41 40 /data - 7 busy`. Some editors
   save by renaming `web` to `web~`, and then writing a new `web`. A load between the two steps
   gives a reach of just 21. With a script saving that way about once a millisecond, 2,742 of 36,482
   loads did. It would be rare by hand, but it lasts if the editor dies there. Writing in place, or
   renaming a hidden file over `web`, never gave a reach. A capture saved as `.job` is left out in
   the same way. Should a `web~` with no `web` fail the load?
2. **A file is cut short at the end of a line.** If `web` ends before its busy 41, the reach is just
   21. The cuts that I made inside a mount's fields were refused. Should a snapshot need a closing
   line?
3. **Linux may remove a copy that isn't in the reach.** The root of `host` is `20 - / 1 - busy`, and
   `web` has `40 - / - 1 busy` and `41 40 /srv - - busy`. The reach is just 21. By NOTES.md, Linux
   would go on to the private 41 too. I didn't try a kernel. Is SPEC.md's rule still the one to use?
4. **A missing namespace hides the ones beyond it.** `web` has `41 - /data 8 7 idle`, and `job` has
   `61 - /mnt - 8 busy`. That's refused, but without the file `web` the reach is just 21. Should a
   caller be told of a master group that no snapshot shows?
5. **A mistyped parent covers nothing.** `web` has an idle 41, and `42 14 /data/x - - busy`, with 14
   for 41. The reach is 21 and 41. Should a caller be told of a missing parent, other than a root's?
6. **Other editors' files still count.** Beside an idle `web`, a busy `#web#` (Emacs) or `web.save`
   (nano) causes a refusal, and a swap file called `web.swp` fails the load. That follows the
   ticket's names, but falls short of its "an editor's backup or swap file never changes an answer".
   These err on the safe side. Should more names be passed over?
