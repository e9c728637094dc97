# Hop Register Log

`hopreg` keeps a durable register of microwave hops and their duplex channel pairs. Planners propose amendments, and it rejects any that would have a site transmitting both high and low.

Build it with `stet release -o out/hopreg`, and put out/ on your PATH.

```console
$ hopreg net init
created an empty register
$ hopreg net amend <<END
add-channel c1 17727.5 18737.5
add-channel c2 17755 18765
add-site Hill high
add-site Mill low
add-site Tower high
add-hop h1 Hill Mill c1
add-hop h2 Mill Tower c2
END
accepted as revision 1
$ echo 'add-hop h3 Tower Hill c1' | hopreg net amend
hopreg: rejected: Tower would have to transmit both high and low, because of this loop of 3 hops:
  h2: Tower -> Mill
  h1: Mill -> Hill
  h3: Hill -> Tower
$ echo 'flip Mill high' | hopreg net amend
accepted as revision 2
Hill flips to low
Mill flips to high
Tower flips to low
$ hopreg net site Mill
Mill transmits high in revision 2
hop  far site  channel  transmit MHz  receive MHz
h1   Hill      c1       18737.5       17727.5
h2   Tower     c2       18765         17755
```

| Command | What it does |
|-|-|
| `hopreg FOLDER init` | Creates an empty register, which only its owner can open |
| `hopreg FOLDER amend [--dry-run] [FILE]` | Proposes the amendment in FILE, or on standard input. A dry run gives the verdict and saves nothing |
| `hopreg FOLDER show` | Prints the register, as an amendment that would build it again. Keep that as a backup |
| `hopreg FOLDER site NAME` | Prints the settings of a site's radios, for a field crew |

It exits with 0 for success, 1 for a rejected amendment, 2 for bad input and 3 if the register can't be read or written. None of those failures changes the register. After 4, the command may have taken effect without confirming it, so look at `show`.

## Amendments
An amendment has one change on each line, and `#` begins a comment. The changes are made in order, and then the whole network is checked.

| Change | What it does |
|-|-|
| `add-channel CHANNEL LOW_MHZ HIGH_MHZ`, `remove-channel CHANNEL` | Edits the band plan |
| `add-site SITE high`, `add-site SITE low`, `remove-site SITE` | Adds a site that transmits on that side, or removes one |
| `add-hop HOP SITE SITE CHANNEL`, `remove-hop HOP` | Adds or removes a hop |
| `move-channel HOP CHANNEL` | Moves a hop to another channel pair |
| `flip SITE high`, `flip SITE low` | Puts a site on that side, and turns over every site that hops tie to it |

If a hop would join two sites on the same side and no loop forces that, the rejection names the flips that would mend it.

## What's proved, and what isn't
**Proved:**
- The check passes a network exactly when every hop uses a pair from the band plan and joins a high site to a low one. It runs on every amendment, and whenever the register is opened.
- In a network that has passed, a site's radios all transmit on one side, each end of a hop receives what the other transmits, and both use the halves of that hop's pair.
- `amend` saves at most once, and only the drafted network after it has passed the check. A dry run saves nothing. An amendment is one record in the journal, and the store only reports it saved once the journal has confirmed that.
- Replaying a checkpoint or an amendment's record gives exactly the network that it was written for.
- A site keeps its side unless the amendment has a flip, or removes that site.
- No choice of sides can mend a closed loop with an odd number of hops.

**Checked at run time:** before a loop is shown, it's checked to be such a loop, made of the proposed hops.

**Only tested:**
- That a loop is found whenever there is one, what each change does, and which sites a flip reaches. These are compared with slow models.
- That the files give back the last accepted register after a kill, a power cut or a failing disk, even during a checkpoint, and that planners who work at once take turns.
- Reading amendments, gathering a site's radios for its sheet, and all that's printed.

A damaged record is reported, and the register then won't open. But a journal whose end is cut off or overwritten from outside, as by an unfinished copy, looks like an earlier revision.

Each command loads the whole register. With 100,000 hops that takes up to about 0.3 s and 150 MB, and with a million about 3 s and 1.3 GB.

## The code
- src/checker has the network's types, the high/low rule and the search for loops. It can't reach any file.
- src/store has the journal and its checkpoints, which are kept in FOLDER/journal.
- src/planner has amendments, their text and the commands.
