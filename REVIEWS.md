# Reviews

## 2027-01-07, at d37e9a4
One bug was found, and it loses data. None was found in the rules or in `join-hop`.

### Bug: after a journal is cut short, putting the whole file back erases it
```sh
hopreg net init
for site in A B C; do echo "add-site $site high" | hopreg net amend; done
cp net/journal/register.0 whole
truncate -s 200 net/journal/register.0  # An unfinished copy.
hopreg net show                         # Refused with 3, as it should be.
mv whole net/journal/register.0         # The owner restores the file.
hopreg net show
```
**The right answer** from the last `show` is revision 3, with A, B and C. The only file that was cut is back as it was. NOTES.md says that such a register is refused "until the owner restores it", and its rule 6 that the register is the last one accepted. README.md says that a failure with exit 3 doesn't change the register. Without the first `show`, the same steps do give revision 3.

**What it did.** It exited with 3 and "its journal ends at revision 2, but revision 3 was accepted". It also overwrote the restored register.0, leaving 64 bytes of filler in place of its 4,096, and didn't say so. Revision 3 is then in no file, so an owner who moved their only good copy into place has lost it.

- `site` and `amend --dry-run` erase the file too.
- The file couldn't be restored after any of the 254 cuts that gave this message, nor after zeroing it from the same bytes on.
- It happens after a checkpoint too. There it was register.1, and three revisions were lost.
- A copy that's still arriving is spoiled in the same way. One `site` command while register.0 was half written left the register refused after the copy had finished.
- Copying the *whole* folder back does work, if the owner still has it.

### For the owner to decide
These were all seen. They're documented or could be wanted, so they aren't counted as bugs.
- **A `#` inside a word begins a comment.** `remove-hop h1#2` is accepted, and removes h1. No name can have a `#`, but a planner who pastes one from another system isn't told.
- **`--after N` only compares the number.** Sign off `join-hop x A B c` after revision 5, lose revision 5 to damage, go on from 4 and accept a different 5. `--after 5` was then accepted, and flipped A where the signed-off sheet flipped B. README.md says that the work is exactly what was signed off.
- **Some joins are slow.** Putting 3,000 new sites into a chain of 100,000, each by a `remove-hop` and two joins, took 190 s. 100,000 joins between 50,000 random sites took 27 s to be rejected, against 0.3 s as `add-hop`. Just 20 wrong hops among 100,000 good joins took 10 s.
- **History that's in the way stops amendments.** If journal/history is a plain file, a broken link or a link to another disk, `amend` exits with 3 and saves nothing, though its dry run passes. NOTES.md says that damaged or missing history never stops an amendment. A link that leaves FOLDER also prints advice about package.stet, which planners don't have.
- **A new site that's turned over isn't listed.** After `add-site B high` and a join in the same amendment, B may be low without a word. The ticket's cases ask for that, but NOTES.md says that the answer lists them all.
- **The gaps that README.md and NOTES.md name.** A site may transmit on 200 MHz and receive on 200.000001. `A` with a zero-width space is a second site. Text without `begin` and `end` that's cut from `move-channel h2 c12` to `move-channel h2 c1` is accepted. A backup that's cut before its `begin` restores nothing, and exits with 0.

### What else was tried, and held
- 40,000 random amendments with every kind of change, on up to 45 sites, against a model written for this review. It compared verdicts, flips, blamed lines, loops, clashes and work lists, and every past revision.
- Cuts, zeroed ends and changed bits at over 1,000 places in the journal and last-revision, before and after checkpoints, and each file removed. The answer was always the last accepted register or a refusal. Going on from an earlier revision kept the history up to it.
- Four planners at once, with 600 amendments of which 99 were killed. Each confirmed one had a revision of its own, with just its own work.
- A register reached through a link, one inside another, and `show` piped into `amend`.
- Names such as `end`, `-x` and `東京`, odd spellings of frequencies, and the largest frequency.
- Imports of 100,000 joins as trees and grids, in 1 to 2 s, and of a million as a mesh, in 5 s.

A full or read-only disk, a power cut and a register from an earlier build weren't tried here.
