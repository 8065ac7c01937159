#!/bin/sh
# The model agrees with the real kernel at every step of many random scenes, in checks that run at
# the same time in one temporary folder.
set -e
mkdir scenes
export TMPDIR="$PWD/scenes"
pids=
for seed in 1 2 3; do
  "$PROGRAM" check --scenes 300 --seed $seed >"report$seed" &
  pids="$pids $!"
done

for pid in $pids; do wait "$pid"; done
for seed in 1 2 3; do grep -q "agreed on 300 of 300 scenes" "report$seed"; done

report=$("$PROGRAM" check --scenes 5 --seed 1)
test "$report" = "The model and the real processes agreed on 5 of 5 scenes (seed 1)."
rmdir scenes
