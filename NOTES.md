# Notes

## Open questions about the spec
None.

## Rules that must always hold
1. No site has radios transmitting on both sides, and the two ends of every hop are on opposite sides, so each receives what the other transmits.
2. Every hop uses a channel pair from the band plan.
3. No accepted amendment leaves a site transmitting on a frequency that it receives.
4. An amendment is accepted whole or not at all, and a rejected one changes nothing.
5. If a loop of hops forces a conflict, the rejection shows such a loop, and it's a real one.
6. A site only changes side when a planner asks for it, by a flip or a `join-hop`, and never by an `add-hop`. A `join-hop` turns over at most one of its two groups, whole, and no other site.
7. After an accepted amendment, each site that it flipped by name, and didn't then remove, is on the side last asked for.
8. An amendment with `--after N` is only ever accepted as revision N + 1.
9. After a crash or a restart, the register is the last one that was accepted.
10. An accepted revision always reads the same, through later amendments, restarts and crashes. If the owner abandons it, by going on from an earlier one after damage, it never reappears.
11. A backup that has lost any of its changes off its end never changes a register.
12. A command only writes to the register that it opened, and if it refuses that as damaged, it leaves its files exactly as they were.
13. Doing exactly the listed work on FROM's radios gives TO's radios, and no row is needless.
14. No name can move a frequency from under its heading.

## Other rules

### An amendment's text
- A line ends with LF or CR LF. A comment that goes on after any other line end (a bare CR, VT, FF, U+0085, U+2028 or U+2029) is bad input, since it could hide changes.
- A missing `end` is reported at the line of its `begin`, also if the last line is unreadable or stops inside a character, as a cut may leave it. A bad line before the last is reported as itself. So is one that no cut could explain: a `begin` or an `end` with a word after it, an `end` with a `#` straight after it, or a comment that goes on after a line end.
- A backup that's cut before its `begin` has no changes, so it's an empty amendment or bad input.

### Changes and their verdicts
- Sites, hops and channels each have their own names.
- Hops may share a channel, even at one site, and two sites may have several hops between them. A hop from a site to itself is rejected as a loop of one.
- A hop ties nothing together at a line where its ends are on the same side, or where it lacks a site. So it adds nothing to a `join-hop`'s groups, and a flip mends a hop between two sites on one side whether it comes before or after it.
- The smaller group gives way to a `join-hop` even if an earlier line flipped one of its sites by name. The amendment is then rejected as an undone flip, unless a later line puts the site back or removes it.
- An answer's list of flips has the sites that were in the previous revision and have changed side. A site that the amendment adds is never listed.
- An amendment that leaves the register as it was succeeds, and gets no revision. So a flip that's run again after a crash doesn't undo itself. It's still rejected for the wrong `--after`, for an undone flip, or for a clash that was already there.
- A rejection gives one reason. The wrong `--after` comes first, then a change that can't be made, then a missing site or channel, then a loop, then a conflict that a flip would mend, then an undone flip, and then a clash. Of several undone flips, it gives the first line, and the last flip or `join-hop` that turned that site over. Of several clashes, it gives the first site by name, its lowest such frequency, and the first hops by name.

### Revisions
- A revision's number is written in the digits 0 to 9, with no sign, and may have leading zeros and any length. `work` checks FROM, then TO, and only then reads any history.
- Revision 0 is readable in every register, even one whose first revisions weren't kept. "The earliest is 7" doesn't count it.

### FOLDER and its files
- `init` builds the register in FOLDER/journal.new, and finishes one that a crash left there. It refuses, and changes nothing, if that has an amendment in its log, a history folder (even an empty one), or a last-revision that's garbled or isn't 0.
- A reader who can't write may be told to try again, instead of waiting for a turn.
- A command keeps to the folder that FOLDER named when it started, even while it waits for its input or its turn. If that's moved, replaced or relinked before an amendment begins to be saved, `amend` exits with 3 and saves nothing. Otherwise the command finishes in the folder that was moved.
- A command needs the right to list FOLDER and the folders in it. journal and journal/history may be links to other places in FOLDER, but their files can't be links.
- The journal's files are register.0 and register.1. If just one of them is missing, it counts as empty.
- Lowering the number in last-revision never discards a revision that the journal has, so the register goes on from the journal's last. A register from before that file existed is given one when it's opened, and needs it from its next checkpoint on.
