#!/bin/sh
# Imports 100,000 joins between sites that all start high, in the shapes that would be slowest if a
# join walked the larger group, or all of a site's hops.
set -eu

# Starts a register, and proposes the joins that the awk statement makes.
import() {
  rm -rf net
  "$PROGRAM" net init > out
  awk 'function join(a, b) { print "join-hop h" hops++, "s" a, "s" b, "c1" }
  BEGIN {
    n = 100000
    print "add-channel c1 17727.5 18737.5"
    for (i = 0; i <= n; i++) print "add-site s" i, "high"
    '"$1"'
  }' > plan
  timeout 60 "$PROGRAM" net amend plan > out 2> err
}

count_low() { "$PROGRAM" net show | grep -c '^add-site .* low$'; }

# A chain, with each new site named first, and then second.
import 'for (i = 0; i < n; i++) join(i + 1, i)'
[ "$(count_low)" -eq 50001 ]
import 'for (i = 0; i < n; i++) join(i, i + 1)'
[ "$(count_low)" -eq 50000 ]

# A star.
import 'for (i = 1; i <= n; i++) join(0, i)'
[ "$(count_low)" -eq 100000 ]

# Equal groups, which are joined in pairs until there's one.
import 'for (step = 1; step <= n; step *= 2) for (i = 0; i + step <= n; i += 2 * step) join(i, i + step)'
"$PROGRAM" net site s0 | grep -qx 's0 transmits high in revision 1'

# Cutting its last hop and joining it another way turns over just the smaller part.
printf 'remove-hop h99999\njoin-hop back s0 s65537 c1\n' | "$PROGRAM" net amend > out
[ "$(grep -c 'flips to' out)" -eq $((100001 - 65536)) ]

# A chain with a loop of three at every other site.
code=0
import 'for (i = 0; i < n; i++) join(i, i + 1); for (i = 0; i < n; i += 2) join(i, i + 2)' || code=$?
[ "$code" = 1 ]
grep -q 'loop of 3 hops' err
