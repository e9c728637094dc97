#!/bin/sh
# Runs each command on a register of 100,000 hops in one chain, which is the deepest shape for a
# flip and gives the longest loop.
set -eu

awk 'BEGIN {
  print "begin"
  print "add-channel c1 17727.5 18737.5"
  for (i = 0; i <= 100000; i++) print "add-site s" i, (i % 2 ? "low" : "high")
  for (i = 0; i < 100000; i++) print "add-hop h" i, "s" i, "s" (i + 1), "c1"
  print "end"
}' > plan

"$PROGRAM" net init > out
"$PROGRAM" net amend plan > out

code=0
echo 'add-hop back s100000 s0 c1' | "$PROGRAM" net amend 2> err || code=$?
[ "$code" = 1 ]
grep -q 'loop of 100,001 hops' err
[ "$(wc -l < err)" -eq 100002 ]

echo 'flip s50000 low' | "$PROGRAM" net amend > out
[ "$(grep -c 'flips to' out)" -eq 100001 ]
echo 'flip s0 high' | "$PROGRAM" net amend > out

"$PROGRAM" net site s777 > out
grep -qx 's777 transmits low in revision 3' out
[ "$(wc -l < out)" -eq 4 ]

code=0
printf 'flip s0 low\nflip s100000 high\n' | "$PROGRAM" net amend 2> err || code=$?
[ "$code" = 1 ]
grep -q 'line 1 puts s0 low, but line 2 would leave it high' err

code=0
printf 'add-channel c2 18737.5 19747.5\nmove-channel h99998 c2\n' | "$PROGRAM" net amend 2> err || code=$?
[ "$code" = 1 ]
grep -q 's99998 would transmit 18737.5 MHz on hop h99997 and receive it on hop h99998' err

code=0
sed '$d' plan | "$PROGRAM" net amend 2> err || code=$?
[ "$code" = 2 ]
grep -q 'line 1: .* cut short' err

"$PROGRAM" net show | sed 1d | sort > shown
sort plan | cmp - shown

"$PROGRAM" net show --at 1 | sed 1d | sort | cmp - shown
"$PROGRAM" net site s777 --at 2 | grep -qx 's777 transmits high in revision 2'
"$PROGRAM" net work 1 | grep -qx '0 to remove, 0 to retune, 0 to install'

"$PROGRAM" net work 3 2 > out
grep -qx '0 to remove, 200000 to retune, 0 to install' out
[ "$(wc -l < out)" -eq 200003 ]

# Small amendments add little to the disk.
before=$(du -sk net | cut -f 1)
for revision in 3 4 5 6 7; do
  echo "add-site new$revision low" | "$PROGRAM" net amend --after "$revision" --work > out
done
[ $(($(du -sk net | cut -f 1) - before)) -lt 200 ]
