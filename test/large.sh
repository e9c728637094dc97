#!/bin/sh
# Runs each command on a register of 100,000 hops in one chain, which is the deepest shape for a
# flip and gives the longest loop.
set -eu

awk 'BEGIN {
  print "begin"
  print "add-channel c1 17727.5 18737.5"
  for (i = 0; i <= 100000; i++) print "add-site s" i, (i % 2 ? "low" : "high")
  for (i = 0; i < 100000; i++) print "add-hop h" i, "s" i, "s" (i + 1), "c1"
  print "end"
}' > plan

"$PROGRAM" net init > out
"$PROGRAM" net amend plan > out

code=0
echo 'add-hop back s100000 s0 c1' | "$PROGRAM" net amend 2> err || code=$?
[ "$code" = 1 ]
grep -q 'loop of 100,001 hops' err
[ "$(wc -l < err)" -eq 100002 ]

echo 'flip s50000 low' | "$PROGRAM" net amend > out
[ "$(grep -c 'flips to' out)" -eq 100001 ]
echo 'flip s0 high' | "$PROGRAM" net amend > out

"$PROGRAM" net site s777 > out
grep -qx 's777 transmits low in revision 3' out
[ "$(wc -l < out)" -eq 4 ]

"$PROGRAM" net show | sed 1d | sort > shown
sort plan | cmp - shown
