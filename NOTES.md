# Notes

## Open questions about the spec
- **What if a new hop joins two sites on the same side, and no loop forces that?** The register could mend it by flipping one of the two networks, but crews may have installed those radios. So it rejects the amendment, and names the flips that would mend it. This is the one high/low rejection that comes with no loop, since there is none.
- **Does flipping a site flip just that site?** Alone, that could never be accepted for a site with a hop. So a flip also turns over every site that hops tie to it, and the answer lists them all.
- **Where does the band plan come from?** The spec gives none, so it's part of the register, and amendments add and remove its channel pairs.

## Rules that must always hold
1. No site has radios transmitting on both sides.
2. The two ends of every hop are on opposite sides, so each receives what the other transmits.
3. Every hop uses a channel pair from the band plan.
4. An amendment is accepted whole or not at all, and a rejected one changes nothing.
5. If a loop of hops forces a conflict, the rejection shows such a loop, and it's a real one.
6. After a crash or a restart, the register is the last one that was accepted.
7. A site only changes side when a planner asks for it.
