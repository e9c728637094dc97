# Notes

## Open questions about the spec
None.

## Rules that must always hold
1. No site has radios transmitting on both sides.
2. The two ends of every hop are on opposite sides, so each receives what the other transmits.
3. Every hop uses a channel pair from the band plan.
4. An amendment is accepted whole or not at all, and a rejected one changes nothing.
5. If a loop of hops forces a conflict, the rejection shows such a loop, and it's a real one.
6. After a crash or a restart, the register is the last one that was accepted.
7. A site only changes side when a planner asks for it, as a flip or a `join-hop` does.
8. No accepted amendment leaves a site transmitting on a frequency that it receives.
9. After an accepted amendment, each site that it flipped by name, and didn't then remove, is on the side last asked for.
10. A backup that has lost any of its changes off its end never changes a register.
11. An accepted revision always reads the same, through later amendments, restarts and crashes.
12. Doing exactly the listed work on FROM's radios gives TO's radios, and no row is needless.
13. An amendment with `--after N` is only ever accepted as revision N + 1.
14. If the owner goes on from an earlier revision after damage, the abandoned revisions never reappear.
15. A `join-hop` turns over at most one of its two groups, whole, and no other site.
16. `add-hop` never turns a site over.
17. A command that refuses a register as damaged leaves its files exactly as they were.
18. A command never writes to a register other than the one that it opened.
19. No name can move a frequency from under its heading.

## Other rules
- A name is one word, with no `#` or control characters, and is compared exactly, so Hill and hill differ, and so do names that only look alike. Sites, hops and channels each have their own names.
- A line ends with LF or CR LF. A comment that goes on after any other line end (a bare CR, VT, FF, U+0085, U+2028 or U+2029) is bad input, since it could hide changes.
- A missing `end` is reported at the line of its `begin`, also if the last line is unreadable or stops inside a character, as a cut may leave it. A bad line before the last is reported as itself, and so is an `end` with a word or a `#` straight after it. A backup that's cut before its `begin` has no changes, so it's an empty amendment or bad input.
- The band plan is part of the register, and amendments add and remove its channel pairs.
- A frequency is positive and exact to the hertz, and a pair's low half is below its high half.
- Hops may share a channel, even at one site, and two sites may have several hops between them. A hop from a site to itself is rejected as a loop of one.
- Adding a name that exists, or changing one that doesn't, rejects the amendment. So does leaving a hop without its site or its channel.
- Removing something and adding it again in one amendment replaces it. That's how to change a pair's frequencies under the hops that use it.
- A hop that would join two sites on the same side, with no loop to force that, is rejected with the flips that would mend it. The register only makes one itself for a `join-hop`, since crews may have installed those radios.
- A flip turns over every site that hops tie to the one named, and the answer lists those that were in the previous revision and have changed side. A site that the amendment adds is never listed.
- A flip doesn't cross a hop whose ends are on the same side at that point in the amendment, so it mends such a hop whether it comes before or after it.
- A hop whose ends are on the same side at that line, or that lacks a site, adds nothing to a `join-hop`'s groups.
- The smaller group gives way to a `join-hop` even if an earlier line flipped one of its sites by name. The amendment is then rejected as an undone flip, unless a later line puts the site back or removes it.
- An amendment that leaves the register as it was succeeds, and gets no revision. So a flip that's run again after a crash doesn't undo itself. It's still rejected for the wrong `--after`, for an undone flip, or for a clash that was already there.
- A backup that has a clash is rejected, like any other amendment, until lines that mend the clash are added to it.
- A rejection gives one reason. The wrong `--after` comes first, then a change that can't be made, then a missing site or channel, then a loop, then a conflict that a flip would mend, then an undone flip, and then a frequency clash. Of several undone flips, it gives the first line, and the last flip or `join-hop` that turned that site over. Of several clashes, it gives the first site by name, its lowest such frequency, and the first hops by name.
- `init` builds the register in FOLDER/journal.new, and finishes one that a crash left there. It refuses, and changes nothing, if that has an amendment in its log, a history folder (even an empty one), or a last-revision that's garbled or isn't 0.
- A command waits for any other that's using the register. But a reader who can't write may be told to try again.
- A command keeps to the folder that FOLDER named when it started, even while it waits for its input or its turn. If that's moved, replaced or relinked before an amendment begins to be saved, `amend` exits with 3 and saves nothing. Otherwise the command finishes in the folder that was moved.
- A command needs the right to list FOLDER and the folders in it. journal and journal/history may be links to other places in FOLDER, but their files can't be links.
- If the journal ends before the revision in journal/last-revision, or that file is missing or garbled, the register is refused until the owner restores it or writes there the revision to go on from. Lowering that number never discards a revision that the journal has, so it goes on from the journal's last. A register from before that file existed is given one when it's opened, and needs it from its next checkpoint on.
- If FOLDER/journal has neither register.0 nor register.1, or they're empty, `show`, `site`, `work` and `amend` exit with 3. One that's missing counts as empty. For a damaged record, they say to keep the files and restore a backup.
- On a full or read-only disk, `show`, `site` and `work` still answer, for any revision. If they couldn't settle the journal, the answer begins with a warning that the last amendment may be unconfirmed.
- A revision is written in the digits 0 to 9, with no sign. It may have leading zeros, and be of any length. `work` checks FROM, then TO, and only then reads any history.
- Revision 0 is the empty register, and is readable in every register, even one whose first revisions weren't kept. "The earliest is 7" doesn't count it.
- Reading a past revision needs the history from that one to the latest. So damaged or missing history refuses the revisions up to the damage, with exit 3, and no others. It never stops a command on the latest revision or revision 0. An amendment doesn't read the history, but fails with 3 if it can't save its own file there.
