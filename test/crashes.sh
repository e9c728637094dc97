#!/bin/sh
# Four planners amend one register at once, and some of their runs are killed. Every amendment that
# was confirmed has to be there afterward, and none may be there in part. Each revision has
# to be in the history, with one hop more than the last.
set -eu

"$PROGRAM" net init > out
printf 'add-channel c1 17727.5 18737.5\nadd-site hub high\n' | "$PROGRAM" net amend > out

planner() {
  for round in $(seq 100); do
    name="p$1-$round"
    printf 'add-site %s low\nadd-hop %s hub %s c1\n' "$name" "$name" "$name" > "plan$1"
    "$PROGRAM" net amend "plan$1" > "out$1" 2> "err$1" &
    run=$!
    if [ $((round % 3)) = 0 ]; then
      sleep "0.00$((round % 10))"
      kill -9 "$run" || true
    fi

    code=0
    wait "$run" || code=$?
    case $code in
      0) echo "$name" >> "confirmed$1" ;;
      137) ;;
      *) echo "$name: exit code $code: $(cat "err$1")"; exit 1 ;;
    esac
  done
}

planners=
for id in 1 2 3 4; do
  planner "$id" 2> "shell$id" &
  planners="$planners $!"
done
for pid in $planners; do wait "$pid"; done

"$PROGRAM" net show > shown
awk '$1 == "add-site" && $2 != "hub" { print $2 }' shown | sort > sites
awk '$1 == "add-hop" { print $2 }' shown | sort > hops
cmp sites hops
[ -z "$(sort confirmed? | comm -23 - hops)" ]
grep -qx "# revision $(($(wc -l < hops) + 1))" shown

for revision in $(seq 2 $(($(wc -l < hops) + 1))); do
  "$PROGRAM" net work $((revision - 1)) "$revision" > work
  grep -qx '0 to remove, 0 to retune, 2 to install' work
done
