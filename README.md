# Hop Register Log

`hopreg` keeps a durable register of microwave hops and their duplex channel pairs. Planners propose amendments, and it rejects any that would have a site transmitting both high and low, or on a frequency that it receives. It keeps every revision, and lists the crews' work between any two.

Build it with `stet release -o out/hopreg`, and put out/ on your PATH.

```console
$ hopreg net init
created an empty register
$ hopreg net amend <<END
add-channel c1 17727.5 18737.5
add-channel c2 17755 18765
add-site Hill high
add-site Mill low
add-site Tower high
add-hop h1 Hill Mill c1
add-hop h2 Mill Tower c2
END
accepted as revision 1
$ echo 'add-hop h3 Tower Hill c1' | hopreg net amend
hopreg: rejected: Tower would have to transmit both high and low, because of this loop of 3 hops:
  h2: Tower -> Mill
  h1: Mill -> Hill
  h3: Hill -> Tower
$ echo 'flip Mill high' | hopreg net amend
accepted as revision 2
Hill flips to low
Mill flips to high
Tower flips to low
$ hopreg net site Mill
Mill transmits high in revision 2
hop  far site  channel  transmit MHz  receive MHz
h1   Hill      c1       18737.5       17727.5
h2   Tower     c2       18765         17755
$ hopreg net work 1 --site Hill
from revision 1 to revision 2
0 to remove, 1 to retune, 0 to install
site  job     hop  far site  channel  transmit MHz  receive MHz
Hill  retune  h1   Mill      c1       17727.5       18737.5
```

| Command | What it does |
|-|-|
| `hopreg FOLDER init` | Creates an empty register, which only its owner can open |
| `hopreg FOLDER amend [--dry-run] [--work] [--after N] [FILE]` | Proposes the amendment in FILE, or on standard input. A dry run gives the verdict and saves nothing |
| `hopreg FOLDER show [--at N]` | Prints the register, as an amendment that would build it again, between the lines `begin` and `end`. Keep that as a backup |
| `hopreg FOLDER site NAME [--at N]` | Prints the settings of a site's radios, for a field crew |
| `hopreg FOLDER work FROM [TO] [--site NAME]` | Lists what crews must do between two revisions |

It exits with 0 for success, 1 for a rejected amendment, 2 for bad input and 3 if the register can't be read or written. None of those failures changes the register. After 4, the command may have taken effect without confirming it, so look at `show`.

In the tables of `site`, `work` and `amend --work`, a name that has a character of a right-to-left script, such as Hebrew or Arabic, is printed between the invisible marks U+2068 and U+2069. They keep a display from turning the rest of the row round. To copy a name, take it from `show`, which has no marks.

## Amendments
An amendment has one change on each line, and a `#` at the start of a line or after white space begins a comment. A `#` anywhere else is bad input. The changes are made in order, and then the whole network is checked.

| Change | What it does |
|-|-|
| `add-channel CHANNEL LOW_MHZ HIGH_MHZ`, `remove-channel CHANNEL` | Edits the band plan |
| `add-site SITE high`, `add-site SITE low`, `remove-site SITE` | Adds a site that transmits on that side, or removes one |
| `add-hop HOP SITE SITE CHANNEL`, `remove-hop HOP` | Adds or removes a hop |
| `join-hop HOP SITE SITE CHANNEL` | Adds a hop, first turning over the smaller of its sites' groups if they're on the same side |
| `move-channel HOP CHANNEL` | Moves a hop to another channel pair |
| `flip SITE high`, `flip SITE low` | Puts a site on that side, and turns over every site that hops tie to it |

Names are compared exactly, even if they look alike. Hill with a pasted zero-width space, or a name whose accent is encoded another way, is a different site, so take care not to list one mast twice.

If a hop would join two sites on the same side and no loop forces that, the rejection names the flips that would mend it. `add-hop` never makes one itself.

`join-hop` does, so you needn't look up the sides. A site's *group* is all that a flip of it would turn over at that line, after whatever earlier lines have done. The group with fewer sites is turned over, or the second site's if they're equal, and the answer lists the sites that flip, apart from new ones. Nothing is turned if the two sites are on opposite sides or in one group, or if either doesn't exist at that line. It's then a plain `add-hop`, so put an import's sites before its hops. `show` writes the hop as an `add-hop`.

Each site has to end on the side given by the last flip that names it, even if it had that side already, unless a later line removes the site. An amendment in which another flip or a `join-hop` undoes that is rejected, with both lines.

Pairs in the band plan may overlap, but an amendment is rejected if it would leave a *clash*: a site that transmits a frequency on one hop and receives it on another. **Only equal frequencies clash.** The register has no channel widths, so it accepts two that are a hertz apart. A register that an earlier build saved with a clash can still be read, but `amend` only succeeds there if it leaves none. To restore such a register's backup, add the changes that mend it.

The lines `begin` and `end` change nothing, and may be anywhere. But a `begin` needs an `end` before the next `begin` or the end of the text, and an `end` needs an open `begin`, or else it's bad input. So a backup that's cut short can't change a register. Text with neither line, such as an older backup, has no such protection. To restore a backup, `init` a new folder and give the backup to `amend`.

## Past revisions and the crews' work
With `--at N`, `show` and `site` answer as they would have when N was the latest revision. Revision 0 is the empty register.

`work` compares the radios of FROM with those of TO, which defaults to the latest, and may be before FROM, for backing out. A radio is known by its site, hop and far site. One that's only in FROM is a `remove`, with FROM's settings. One that's only in TO is an `install`, and one whose frequencies differ is a `retune`, both with TO's settings. So a flip that was flipped back is no work, and nor is a move to another name for the same frequencies. Rows go by site, then job (remove, retune, install), then hop. `--site` keeps and counts only that site's rows, and is bad input if neither revision has the site.

To sign work off beforehand, run `amend --dry-run --work`, which follows its answer with the amendment's counts and table. Then run `amend --after N` with the revision that the dry run named. That's rejected unless N is still the latest. It compares only the number, so sign off again if the register has been restored or replaced since, or has gone on from an earlier revision.

A revision that isn't in digits is bad input. For `--at` and `work`, so is one that's in the future or wasn't kept. If history that's needed is damaged or missing, they exit with 3.

- **A backup holds one revision.** A restored register's numbers start again, so older sheets can't be compared with it. To keep the history too, copy the whole FOLDER while no command is running.
- **Don't copy over the files of a register that's in use.** To restore a copy, move FOLDER away and put the copy in its place. A command that's still running leaves that alone.
- **A register from an earlier build** keeps its history from the revision that it has now. Once this build has amended it, earlier builds can't open it, and report it as damaged.

## What's proved, and what isn't
**Proved,** of any run that doesn't panic or hang:
- *The rules.* The check passes a network exactly when every hop uses a pair from the band plan and joins a high site to a low one. No other network can be saved or opened. In one that has passed, a site's radios all transmit on one side, each end of a hop receives what the other transmits, and both use the halves of that hop's pair.
- *Changes.* Each change does what the table above says and nothing else, in order. It's only refused if it adds a name that exists, or changes one that doesn't.
- *Flips.* A flip of a site that's on the other side turns over exactly that site's group: those tied to it by hops whose ends are on opposite sides. It never breaks a network that keeps the rules. A site keeps its side unless the amendment removes it, or old or new hops lead to it from a site that a flip or a `join-hop` names. In a saved amendment, each site that was flipped by name and not then removed is on the side last asked for. If several flips are undone, the check finds the first.
- *Joins.* If a `join-hop`'s sites both exist, on the same side and in different groups, it turns over the smaller group, or the second if they're equal. It turns that group whole, and no other site. Otherwise it turns nothing. Joining two groups on a pair from the band plan never breaks a network that keeps the rules, though it may make a clash. `add-hop` never turns a site over.
- *Loops.* A loop that the check reports is a closed one, made of an odd number of the proposed hops, and no choice of sides can mend it. The check only reports a conflict without a loop if the network has no such loop, and only reports a missing site or channel if a hop lacks it.
- *Clashes.* No amendment is saved that leaves a site transmitting on a frequency that it receives. A clash is found exactly when there is one, and it's the first by site, then frequency, then hops.
- *Saving.* Unless the input is bad or the store fails, `amend` succeeds exactly when three things hold: any `--after` names the latest revision, every change can be made, and the network that they leave passes the check, with no undone flip or clash. It has then saved that network, unless it's the same as before or this is a dry run. It saves no other revision, and none for a rejection, bad input or a dry run. No other command can save an amendment. With `--after N`, it can only save revision N + 1.
- *The journal.* An amendment is one record, and is only reported saved once the log has confirmed that and last-revision has been saved. Replaying the record after the old register gives the new one, and so does the record that's built for a checkpoint, alone. Opening a register starts from nothing, replays records one after another, and returns what the last one left. It fails if that's an earlier revision than the one read from last-revision. No command repairs the journal or saves last-revision, and then refuses the register or its history as damaged.
- *History.* Before an amendment goes into the log, a record is saved that leads from the new register back to the old one, unless that's revision 0. No other revision's record is written. Each step back through the history starts where the last one ended, and only takes a record whose checksum matches. `site --at` and `work` go by the revision numbers that were asked for.
- *Work.* Doing exactly the listed work on one register's radios gives the other's. Each row changes its radio, and no radio has two. The rows have the jobs, settings and order given above, with no digit rounded or lost, and `--site` keeps just that site's. `work` compares what it read for FROM with what it read for TO, and `amend --work` the latest register with the proposed one.
- *Sheets.* The rows of a site's sheet are its radios in the register that was read, each once, in order of hop. Each has its hop's far site and channel, and its frequencies under the right headings, with no digit rounded or lost.

**Only tested.** The proofs stop at the text that goes in and out, and at the log's files:
- Reading the command line and an amendment's text, the exit codes, and the words that are printed. That includes `show`, the list of flips, a rejection's text and its choice among several reasons, a work list's counts, and the first line and layout of a sheet or a work list, with the marks round right-to-left names. The whole program is compared with a slow model, over histories with every kind of change.
- That a backup which is cut short changes nothing. That's tried at every byte.
- That the files give back the last checkpoint and each confirmed record since, after a kill, a power cut or a failing disk, even during a checkpoint. That includes handing a checkpoint's record to the log, replaying all that the log holds, and refusing to open one that has a record out of place.
- Repairing what a crash left. Any command may do that, even `show` or a dry run, once it has found no damage. That it's then given the records that it inspected is checked on every run, by a 64-bit checksum. That a refusal changes nothing else in FOLDER is tested with each kind of damage to each file.
- That a command leaves alone whatever takes FOLDER's name. That's tried before each of its file operations.
- That what `--at` and `work` read for a past revision is the register as it was then, after crashes too, and that revision 0 reads as empty. Each step back is proved, but not the whole way from the history's files to the answer. That abandoned revisions never reappear, and which revisions count as kept. A 64-bit checksum tells a damaged or stale file from the right one, which guards against accidents and not forgery.
- That last-revision is written and read correctly, and that damage to the files is noticed.
- That `init` happens whole or not at all and never replaces a register, and that planners who work at once take turns.
- That a loop passes each site once, that the flips which a rejection suggests mend its hop, and which line is blamed for undoing a flip.
- That commands end without a panic. Indexes and arithmetic that aren't proved safe are checked at run time.

A register won't open if its journal's files are missing, if a record is damaged, or if its journal has lost its end, as in an unfinished copy. Its files are then left as they are, so you can put the damaged one back. It tells a lost end from FOLDER/journal/last-revision, which has the last revision that anyone was told of. So if that file is put back to an older copy along with the journal, it looks like the earlier revision.

Each command loads the whole register. With 100,000 hops that takes up to about 0.3 s and 150 MB, and with a million about 3 to 4 s and 1.3 GB. Listing the work for a million hops takes up to about 7 s.

A `join-hop` takes time by its smaller group. An import of 100,000 takes 0.3 s if each adds a site, and up to about 3 s if they merge equal groups. For a million, that's 3 s and 50 s. One that closes an odd loop searches until its ends meet, which takes up to 0.1 s in a group of 100,000 sites, so an import with many long odd loops is slow to be rejected.

An amendment adds one file to the history, whose size goes by what it changed, so a small one takes one disk block. Only `--at` and `work` read those files, from the latest back to the revision that's asked for. Going back 10,000 small amendments takes about 0.1 s.

## The code
- src/checker has the network's types, the high/low rule, the searches for loops and clashes, and the work between two registers. It can't reach any file.
- src/store has the journal, its checkpoints, the history and the receipt for its last revision, which are kept in FOLDER/journal. Its held.stet keeps those folders open, so that no write goes by a path.
- src/planner has amendments, their text and the commands. Its meaning.stet and ties.stet only say what an amendment means, for the claims.
