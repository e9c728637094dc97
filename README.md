# Hop Register Log

`hopreg` keeps the register of a point-to-point microwave network, for the planners who change it and the field crews who install it.

A *hop* is a radio link between two *sites*, with a radio at each end. It uses a *channel pair* from the *band plan*, which is two frequencies, a low half and a high half. One end transmits on the high half and listens on the low half, and the other end does the opposite. A radio that transmits high would deafen one on the same mast that listens high. So all of a site's radios have to transmit on the same *side*, high or low, and every hop has to join a high site to a low one.

That makes a change hard to judge by eye. Moving one site to the other side moves every site that hops tie to it, and a loop with an odd number of hops can't be given sides at all. So a planner proposes each change as an *amendment*, and `hopreg` checks it against the whole network. It rejects one that would have a site transmitting on both sides, or on a frequency that it receives. Each one that it accepts becomes a numbered *revision*, which survives crashes, and it can list the crews' work between any two.

## Getting started
Build it with `stet release -o out/hopreg`, and put out/ on your PATH. Then create a register in the folder `net`, and enter a survey of what's there today.

```console
$ hopreg net init
created an empty register
$ hopreg net amend <<END
add-channel c1 17727.5 18737.5
add-channel c2 17755 18765
add-site Hill high
add-site Mill low
add-site Tower high
add-site Farm high
add-hop h1 Hill Mill c1
add-hop h2 Mill Tower c2
END
accepted as revision 1
```

Now plan a hop from Tower to Farm. Both transmit high, so one has to change side, and `join-hop` works out which. A dry run saves nothing, and shows the work for you to sign off.

```console
$ echo 'join-hop h3 Tower Farm c1' > plan.txt
$ hopreg net amend --dry-run --work plan.txt
would be accepted after revision 1
Farm flips to low
0 to remove, 0 to retune, 2 to install
site   job      hop  far site  channel  transmit MHz  receive MHz
Farm   install  h3   Tower     c1       17727.5       18737.5
Tower  install  h3   Farm      c1       18737.5       17727.5
```

Save it with `--after` and the revision that the dry run named, so that it's rejected if someone else has amended the register meanwhile. Then print the sheet for the crew at Tower.

```console
$ hopreg net amend --after 1 plan.txt
accepted as revision 2
Farm flips to low
$ hopreg net site Tower
Tower transmits high in revision 2
hop  far site  channel  transmit MHz  receive MHz
h2   Mill      c2       18765         17755
h3   Farm      c1       18737.5       17727.5
```

An amendment that breaks a rule is rejected whole, with the reason.

```console
$ echo 'add-hop h4 Tower Hill c1' | hopreg net amend
hopreg: rejected: Tower would have to transmit both high and low, because of this loop of 3 hops:
  h2: Tower -> Mill
  h1: Mill -> Hill
  h4: Hill -> Tower
```

## Commands
| Command | What it does |
|-|-|
| `hopreg FOLDER init` | Creates an empty register, which only its owner can open |
| `hopreg FOLDER amend [--dry-run] [--work] [--after N] [FILE]` | Proposes the amendment in FILE, or on standard input. A dry run gives the verdict and saves nothing, but it needs a disk that can be written |
| `hopreg FOLDER show [--at N]` | Prints the register, as an amendment that would build it again. Keep that as a backup |
| `hopreg FOLDER site NAME [--at N]` | Prints the settings of a site's radios, for a field crew |
| `hopreg FOLDER work FROM [TO] [--site NAME]` | Lists what crews must do between two revisions |

It exits with 0 for success, 1 for a rejected amendment, 2 for bad input and 3 if the register can't be read or written. None of those failures changes the register. After 4, the command may have taken effect without confirming it, so look at `show`.

Several people can use a register at once, and their commands take turns. On a full or read-only disk, `show`, `site` and `work` still answer, for any revision. They then begin with a warning if they can't make sure that the last amendment is safely saved.

In the tables of `site`, `work` and `amend --work`, a name that has a character of a right-to-left script, such as Hebrew or Arabic, is printed between the invisible marks U+2068 and U+2069. They keep a display from turning the rest of the row round. To copy a name, take it from `show`, which has no marks.

## Amendments
An amendment has one change on each line, and a `#` at the start of a line or after white space begins a comment. A `#` anywhere else is bad input. The changes are made in order, and then the whole network is checked.

| Change | What it does |
|-|-|
| `add-channel CHANNEL LOW_MHZ HIGH_MHZ`, `remove-channel CHANNEL` | Edits the band plan |
| `add-site SITE high`, `add-site SITE low`, `remove-site SITE` | Adds a site that transmits on that side, or removes one |
| `add-hop HOP SITE SITE CHANNEL`, `remove-hop HOP` | Adds or removes a hop |
| `join-hop HOP SITE SITE CHANNEL` | Adds a hop, first turning over the smaller of its sites' groups if they're on the same side |
| `move-channel HOP CHANNEL` | Moves a hop to another channel pair |
| `flip SITE high`, `flip SITE low` | Puts a site on that side, and turns over every site that hops tie to it |

A frequency is a positive number of MHz with up to six decimal places, and a pair's low half has to be below its high half.

A name is one word, with no `#` or control characters. Names are compared exactly, even if they look alike. Hill and hill are different sites, and so is Hill with a pasted zero-width space, or a name whose accent is encoded another way. So take care not to list one mast twice.

An amendment is rejected if it adds a name that exists, changes one that doesn't, or leaves a hop without its site or its channel. To replace something, remove it and add it again in one amendment. That's how to change a pair's frequencies under the hops that use it.

### Sides
If a hop would join two sites on the same side and no loop forces that, the rejection names the flips that would mend it. `add-hop` never makes one itself.

`join-hop` does, so you needn't look up the sides. A site's *group* is all that a flip of it would turn over at that line, after whatever earlier lines have done. The group with fewer sites is turned over, or the second site's if they're equal, and the answer lists the sites that flip, apart from new ones. Nothing is turned if the two sites are on opposite sides or in one group, or if either doesn't exist at that line. It's then a plain `add-hop`, so put an import's sites before its hops. `show` writes the hop as an `add-hop`.

Each site has to end on the side given by the last flip that names it, even if it had that side already, unless a later line removes the site. An amendment in which another flip or a `join-hop` undoes that is rejected, with both lines.

### Clashes
Pairs in the band plan may overlap, but an amendment is rejected if it would leave a *clash*: a site that transmits a frequency on one hop and receives it on another. **Only equal frequencies clash.** The register has no channel widths, so it accepts two that are a hertz apart. A register that an earlier build saved with a clash can still be read, but `amend` only succeeds there if it leaves none.

## Past revisions and the crews' work
With `--at N`, `show` and `site` answer as they would have when N was the latest revision. Revision 0 is the empty register.

`work` compares the radios of FROM with those of TO, which defaults to the latest, and may be before FROM, for backing out. A radio is known by its site, hop and far site. One that's only in FROM is a `remove`, with FROM's settings. One that's only in TO is an `install`, and one whose frequencies differ is a `retune`, both with TO's settings. So a flip that was flipped back is no work, and nor is a move to another name for the same frequencies. Rows go by site, then job (remove, retune, install), then hop. `--site` keeps and counts only that site's rows, and is bad input if neither revision has the site.

To sign work off beforehand, run `amend --dry-run --work`, which follows its answer with the amendment's counts and table. Then run `amend --after N` with the revision that the dry run named. That's rejected unless N is still the latest. It compares only the number, so sign off again if the register has been restored or replaced since, or has gone on from an earlier revision.

A revision that isn't in digits is bad input. For `--at` and `work`, so is one that's in the future or wasn't kept.

A register from an earlier build keeps its history from the revision that it has now. Once this build has amended it, earlier builds can't open it, and report it as damaged.

## Backups
There are two ways to keep a backup.

**Save what `show` prints.** To restore it, `init` a new folder and give the backup to `amend`. It's checked like any other amendment, so if it has a clash, add the changes that mend that. Such a backup holds one revision. The restored register's numbers start again, so older sheets can't be compared with it.

`show` puts its changes between the lines `begin` and `end`, so a backup that's cut short can't change a register. Those lines change nothing, and any amendment may have them, anywhere. But a `begin` needs an `end` before the next `begin` or the end of the text, and an `end` needs an open `begin`, or else it's bad input. Text with neither line, such as an older backup, has no such protection.

**Copy the whole FOLDER while no command is running.** That keeps the history too. A copy made with hard links, as by `cp -al`, isn't a backup: it follows the original's next amendment, and its past revisions are then refused. To restore a copy, move FOLDER away and put the copy in its place. A command that's still running leaves that alone. Don't copy over the files of a register that's in use.

## Damage
A crash or a power cut needs nothing from you, since the next command repairs what it left. Damage is different. The register is kept in FOLDER/journal, and commands refuse it with exit code 3 if that journal's files are missing or empty, if a record in them can't be read, or if it has lost its end, as in an unfinished copy. They leave its files as they are, so you can put back the one that was damaged, or restore a backup.

The file FOLDER/journal/last-revision has the last revision that anyone was told of, which is how a lost end is noticed. If the journal ends before that revision, or that file is missing or garbled, you can also go on from what's left, by writing its revision there. The message gives the command. If that file is put back to an older copy along with the journal, nothing is noticed, and the register looks like the earlier revision.

Past revisions are kept in FOLDER/journal/history, and reading one needs every file from there to the latest. So a damaged or missing file refuses the revisions up to its own, with exit code 3, and no others. The latest revision and revision 0 don't need that folder. Nor does `amend` read it, though it exits with 3 if it can't save its own file there.

## Speed
Each command loads the whole register. With 100,000 hops that takes up to about 0.3 s and 150 MB, and with a million about 3 to 4 s and 1.3 GB. Listing the work for a million hops takes up to about 7 s.

A `join-hop` takes time by its smaller group. An import of 100,000 takes 0.3 s if each adds a site, and up to about 3 s if they merge equal groups. For a million, that's 3 s and 50 s. One that closes an odd loop searches until its ends meet, which takes up to 0.1 s in a group of 100,000 sites, so an import with many long odd loops is slow to be rejected.

Many flips or rejoins within one huge group are slow, since each walks much or all of the group. In a chain of 100,000 sites, 1,000 flips take up to about a minute. So does putting 500 new sites into the chain, each by a `remove-hop` and two joins.

An amendment adds one file to the history, whose size goes by what it changed, so a small one takes one disk block. Only `--at` and `work` read those files, from the latest back to the revision that's asked for. Going back 10,000 small amendments takes about 0.1 s.

## What's proved, and what's only tested
What's *proved* has been checked by Stet's prover for every network and every amendment. What's *tested* has been tried on many examples. The proofs begin once your text has been read as a list of changes, and stop before an answer is laid out. They don't reach the disk, and they say nothing of a run that hangs or stops on an internal error.

### Proved
- **The high/low rule holds.** In every register that's saved or opened, each hop uses a pair from the band plan and joins a high site to a low one. So a site's radios all transmit on one side, and each end of a hop receives what the other transmits.
- **No amendment is saved that leaves a clash.** A clash is only found if there is one, and it's the first by site, then frequency, then hops.
- **Each change does what the table of changes says,** in order, and nothing else.
- **A flip turns over exactly its site's group,** if that site is on the other side, and never breaks the high/low rule in a network that keeps it. In a saved amendment, each site that you flipped by name and didn't then remove is on the side that you last asked for.
- **A `join-hop` turns over just the group that's described above,** or nothing where that says so. Joining two groups on a pair from the band plan never breaks the high/low rule in a network that keeps it, though it may make a clash.
- **No other site changes side.** `add-hop` never turns one over. A site keeps its side unless the amendment removes it, or old or new hops lead to it from a site that a flip or a `join-hop` names.
- **The check's reasons are true.** A loop that it finds is made of an odd number of the proposed hops, and no choice of sides can mend it. It only finds a conflict without a loop if the network has no such loop, and a missing site or channel if a hop lacks it.
- **Every good amendment is accepted, and no other.** Unless its text is bad or the register can't be read or written, `amend` succeeds exactly when any `--after` names the latest revision, every change can be made, and the result keeps the high/low rule, with no clash or undone flip.
- **Only what you proposed is saved.** A successful `amend` saves that network as one revision, unless it changes nothing or is a dry run. With `--after N`, that can only be revision N + 1. A rejection, bad input or a dry run saves no amendment, and nor does any other command.
- **An amendment is only called accepted once it's been written,** and the journal has confirmed that. What's written is enough to rebuild the new revision exactly. Opening a register rebuilds it from nothing, one record after another, and refuses it if they stop short of the number that it read from last-revision.
- **A way back is saved first.** Before each amendment but the first, a file is saved that undoes it exactly, and no other revision's file is written. Going back undoes one amendment at a time, and only with a file whose checksum matches. `site --at` and `work` go by the revision numbers that you asked for.
- **Damage is looked for before any repair.** No command repairs the journal or writes last-revision, and then refuses the register or its history as damaged.
- **A work list is complete, and has nothing needless.** Doing exactly the listed work on one register's radios gives the other's. Each row changes its radio, no radio has two, and the jobs, settings and order are as given above. `--site` keeps just that site's rows. `work` compares what it read for FROM with what it read for TO, and `amend --work` compares the latest register with the proposed one.
- **A sheet has each of its site's radios once,** from the register that was read, in order of hop, with the far site and channel. In sheets and work lists, each frequency is in the right column, with no digit rounded or lost.

### Only tested
- Reading the command line and an amendment's text is only tested. So is the rule that a backup which is cut short changes nothing, which is tried at every byte.
- The exit codes and the printed words are only tested. That includes `show`, the list of flips, a work list's counts, and the first line and layout of a sheet or a work list, with the marks round right-to-left names. The whole program is compared with a slow model, over histories with every kind of change.
- In a rejection, it's only tested which of several reasons is given, that a loop passes each site once, that the suggested flips mend the hop, and which line is blamed for undoing a flip.
- That the files give back every accepted amendment is tested with kills, power cuts and failing disks, also while the journal is being compacted. So is the repair of what a crash left. Any command may make that repair, even `show` or a dry run. Each one also checks, by a checksum, that the journal it repairs is the one in which it found no damage.
- That damage is noticed, and that a refusal changes nothing in FOLDER, is tested with each kind of damage to each file. That covers writing and reading last-revision, and a record that's out of place.
- That a past revision reads just as it did, after crashes too, is only tested, since the proof covers each step back and not the whole way from the files to the answer. The same goes for which revisions count as kept, that revision 0 is empty, and that abandoned revisions never reappear. The 64-bit checksums guard against accidents, and not forgery.
- It's only tested that `init` happens whole or not at all and never replaces a register, that planners who work at once take turns, and that a command leaves alone whatever takes FOLDER's name while it runs.
- That commands end without an internal error is only tested. Indexes and arithmetic that aren't proved safe are checked as the program runs.

## The code
To check a change, run `stet prove --thorough` and then `stet test --thorough --scripts`. NOTES.md has the rules that must always hold.

- src/checker has the network's types, the high/low rule, the searches for loops and clashes, and the work between two registers. It can't reach any file.
- src/planner has amendments, their text and the commands. Its meaning.stet and ties.stet only say what an amendment means, for the claims.
- src/store keeps the register in files. creation.stet makes one. Every other command starts in inspection.stet, which looks for damage and writes nothing. A reader may then go back through past.stet. Only after that does recovery.stet repair what a crash left, and journal.stet save an amendment. Underneath, log_files.stet makes every call to the write-ahead log, and held.stet keeps the folders open, so that no write goes by a path.
- src/end_to_end has the tests of the whole program, in a file for each subject. They share the setups in src/main.tests, and the slow model is src/model.tests. Other tests are beside the module that they test, and the scripts in test/ run the built program.

`stet prove` lists four claims that assume `draft` returns. They're the ones on `amend` and `propose` that call it to say what an amendment leaves, and those functions make the same call themselves.
