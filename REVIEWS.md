# Reviews

Each review describes the commit that it names. The bugs in these two have since been fixed, and README.md and NOTES.md say what holds now.

## 2027-01-07, at d37e9a4
One bug was found, and it loses data. None was found in the rules or in `join-hop`.

### Bug: after a journal is cut short, putting the whole file back erases it
```sh
hopreg net init
for site in A B C; do echo "add-site $site high" | hopreg net amend; done
cp net/journal/register.0 whole
truncate -s 200 net/journal/register.0  # An unfinished copy.
hopreg net show                         # Refused with 3, as it should be.
mv whole net/journal/register.0         # The owner restores the file.
hopreg net show
```
**The right answer** from the last `show` is revision 3, with A, B and C. The only file that was cut is back as it was. NOTES.md says that such a register is refused "until the owner restores it", and its rule 6 that the register is the last one accepted. README.md says that a failure with exit 3 doesn't change the register. Without the first `show`, the same steps do give revision 3.

**What it did.** It exited with 3 and "its journal ends at revision 2, but revision 3 was accepted". It also overwrote the restored register.0, leaving 64 bytes of filler in place of its 4,096, and didn't say so. Revision 3 is then in no file, so an owner who moved their only good copy into place has lost it.

- `site` and `amend --dry-run` erase the file too.
- The file couldn't be restored after any of the 254 cuts that gave this message, nor after zeroing it from the same bytes on.
- It happens after a checkpoint too. There it was register.1, and three revisions were lost.
- A copy that's still arriving is spoiled in the same way. One `site` command while register.0 was half written left the register refused after the copy had finished.
- Copying the *whole* folder back does work, if the owner still has it.

### For the owner to decide
These were all seen. They're documented or could be wanted, so they aren't counted as bugs.
- **A `#` inside a word begins a comment.** `remove-hop h1#2` is accepted, and removes h1. No name can have a `#`, but a planner who pastes one from another system isn't told.
- **`--after N` only compares the number.** Sign off `join-hop x A B c` after revision 5, lose revision 5 to damage, go on from 4 and accept a different 5. `--after 5` was then accepted, and flipped A where the signed-off sheet flipped B. README.md says that the work is exactly what was signed off.
- **Some joins are slow.** Putting 3,000 new sites into a chain of 100,000, each by a `remove-hop` and two joins, took 190 s. 100,000 joins between 50,000 random sites took 27 s to be rejected, against 0.3 s as `add-hop`. Just 20 wrong hops among 100,000 good joins took 10 s.
- **History that's in the way stops amendments.** If journal/history is a plain file, a broken link or a link to another disk, `amend` exits with 3 and saves nothing, though its dry run passes. NOTES.md says that damaged or missing history never stops an amendment. A link that leaves FOLDER also prints advice about package.stet, which planners don't have.
- **A new site that's turned over isn't listed.** After `add-site B high` and a join in the same amendment, B may be low without a word. The ticket's cases ask for that, but NOTES.md says that the answer lists them all.
- **The gaps that README.md and NOTES.md name.** A site may transmit on 200 MHz and receive on 200.000001. `A` with a zero-width space is a second site. Text without `begin` and `end` that's cut from `move-channel h2 c12` to `move-channel h2 c1` is accepted. A backup that's cut before its `begin` restores nothing, and exits with 0.

### What else was tried, and held
- 40,000 random amendments with every kind of change, on up to 45 sites, against a model written for this review. It compared verdicts, flips, blamed lines, loops, clashes and work lists, and every past revision.
- Cuts, zeroed ends and changed bits at over 1,000 places in the journal and last-revision, before and after checkpoints, and each file removed. The answer was always the last accepted register or a refusal. Going on from an earlier revision kept the history up to it.
- Four planners at once, with 600 amendments of which 99 were killed. Each confirmed one had a revision of its own, with just its own work.
- A register reached through a link, one inside another, and `show` piped into `amend`.
- Names such as `end`, `-x` and `東京`, odd spellings of frequencies, and the largest frequency.
- Imports of 100,000 joins as trees and grids, in 1 to 2 s, and of a million as a mesh, in 5 s.

A full or read-only disk, a power cut and a register from an earlier build weren't tried here.

## 2027-01-07, a second review, at 541df3c
This looked where the first didn't. It found one bug that loses history, and two small ones. The code hasn't changed since, so the bug above is still open too.

### Bug: an amendment that saves nothing ruins the history of a register that was restored meanwhile
```sh
hopreg net init
for site in A B C; do echo "add-site $site high" | hopreg net amend; done
cp -a net backup                           # No command is running, as README.md asks.
awk 'BEGIN { print "add-channel c 1 2"
  for (i = 0; i <= 300000; i++) print "add-site s" i, "high"
  for (n = 1; n <= 300000; n *= 2) for (i = 0; i + n <= 300000; i += 2 * n)
    print "join-hop h" i + n, "s" i, "s" i + n, "c" }' > import
hopreg net amend import &                  # A planner's import, which takes about 9 s.
sleep 2; mv net old; mv backup net         # The owner restores the backup.
echo 'add-site D high' | hopreg net amend  # Accepted as revision 4.
hopreg net show --at 3                     # A, B and C, as it should be.
wait                                       # The import exits with 3: "nothing was saved".
hopreg net show --at 3
```
**The right answer** from the last `show` is A, B and C again. Rule 11 in NOTES.md says that an accepted revision always reads the same, and README.md that a failure with exit 3 doesn't change the register. Refusing the import is fair.

**What it did.** It exited with 3 and "journal/history/3 is missing or isn't the file that was saved". The import had overwritten that file in the restored register, though it said that nothing was saved. Revisions 1 to 3 can no longer be read there, by `--at` or `work`. The latest revision is unharmed, so nobody notices until they need an old one. This happened in three runs out of three.

- It needs no second planner if the register that's put in place is at a later revision. That was seen with `mv`, with `cp -a fuller/. net`, and when FOLDER was a link that was pointed at an unrelated register. That one lost its first three revisions, which were in no other folder.
- If FOLDER is only moved away, the import makes a new FOLDER/journal/history. Then `init` says that there's already a register there, and `show` that it's damaged.
- With the swap just as the log was synced, the amendment was "accepted as revision 4" into the folder that had been moved away. The sound backup in its place was then refused, as having lost revision 4. That moment is brief, and was only hit by pausing the program.

### Small bug: `init` turns a damaged register in journal.new into an empty one
With `src` a register of A, B and C as above:
```sh
mkdir -m 700 net; cp -a src/journal net/journal.new
truncate -s 100 net/journal.new/register.0  # An unfinished copy.
hopreg net init
```
**The right answer** is a refusal. NOTES.md says that `init` refuses if a register that has been amended is there, and this one's last-revision says 3. The same files are refused as damaged when they're in net/journal.

**What it did.** It printed "created an empty register", put those files into service and changed last-revision to 0, with no warning. That happens if the cut loses revision 1's record but leaves the file's start, or if register.0 and register.1 haven't been copied yet.

### Small bug: a reader who can't write doesn't wait for a planner
Run `show` without the right to write, and have a planner's amendment make a checkpoint while it reads. **The right answer** is the register, since NOTES.md says that a command waits for any other. **What it did** was exit with 3 and "the journal changed while it was being read, so try again: busy". It never gave a wrong answer. This was only seen by pausing the reader, as a slow disk might, and not in 319 reads that raced freely with planners.

### For the owner to decide
- **A sheet with a right-to-left name can show its frequencies under the wrong headings.** Give a hop the far site `חיפה` and the channel `12`. The text is right, but FriBidi, which follows Unicode's rules for display, lays out the row's last four columns backward. The receive frequency then comes before the transmit frequency, under unchanged headings.
- **A dry run needs a disk that can be written.** On a read-only one it exits with 3, though `show`, `site` and `work` answer.
- **A copy made with hard links (`cp -al`) isn't a backup.** It follows the original's next amendment, and its past revisions are then refused.
- **A lower number in last-revision is ignored.** With that file garbled and the journal whole at revision 3, writing 1 there goes on from 3, without a word. NOTES.md says to write "the revision to go on from".
- **Each flip that turns a group walks all of it.** 1,000 flips of random sites in a chain of 100,000 took 36 s to be rejected.

### What else was tried, and held
Disk faults were made by failing the built program's system calls, and power cuts by rebuilding its files from what it had synced. No real disk was filled or cut off.
- About 1,400 kills, I/O errors, and disks that became full or read-only, at each step of an amendment, with and without a checkpoint. The exit code was always honest, crews could still read, and the next amendment and every past revision were right.
- About 5,000 power cuts during `init`, `amend` and `show`, with unsynced sectors and names kept or lost at random. Nothing that was confirmed was lost, and nothing was refused.
- Registers made by five earlier builds, including one with a clash. They open and keep their history as README.md says.
- Each of the journal's files taken away, a command run, and the file put back.
- Twenty odd paths for FOLDER, repeated and empty options, and closed or full standard streams.
- 3.5 million hops in a journal of 630 MB, 3,000 amendments in a row, and amendments that flip, remove or rejoin each of 100,000 sites.
