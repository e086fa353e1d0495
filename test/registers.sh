#!/bin/sh
# Registers that hold nil mustn't slow the built program, $PROGRAM, whatever the workload is doing.
set -eu

# A million lines fill and then empty one register, or as many as there are pairs of lines.
awk 'BEGIN { for (i = 0; i < 500000; i++) print "r = a\nr = nil" }' > few
awk 'BEGIN { for (i = 0; i < 500000; i++) print "r" i " = a\nr" i " = nil" }' > many

# Runs some lines after each of those, in a heap of the same size. The reports are left in few.out and
# many.out. They have to be the same, apart from the register count, the sizes that follow from it
# and warnings about those. The second run may take three times as long and three seconds more. Its
# limit is on processor time, so a busy machine only loosens it.
compare() {
  for names in few many; do
    { echo 'a = new'; cat $names; printf "$2"; } > $names.load
  done

  options="--live 10 --rate 1/4 --heap $1"
  started=$(date +%s%N)
  "$PROGRAM" few.load $options > few.out
  seconds=$((3 * ($(date +%s%N) - started) / 1000000000 + 3))
  (ulimit -t $seconds; "$PROGRAM" many.load $options > many.out) ||
    { echo "failed, or took over $seconds s, with many registers and --heap $1: $2"; exit 1; }

  for names in few many; do
    grep -v -e registers -e '^  safe ' -e '^WARNING' $names.out | sed 's/, of .*//' > $names.run
  done

  diff few.run many.run
}

# Expects a report to end with "OK" and then just the line that's given, if there is one.
expect_ok() {
  report=$1
  shift
  printf '%s\n' 'OK: the workload kept to its limits, and never stalled.' "$@" > expected
  sed -n '/^OK/,$p' "$report" | diff expected -
}

for lines in 'repeat 150000000\nb = a\nend\n' 'wait 100000000\n' \
  'repeat 5000000\nb = new a a\na.left = b\nb = nil\nwait 1\nend\n'; do
  # In a large heap it's the audit that takes the time.
  compare 100000000 "$lines"
  expect_ok few.out
  expect_ok many.out

  # In a small one there are many snapshots. It's below the safe size for many registers.
  compare 100 "$lines"
  safe=$(sed -n 's/^  safe heap  *//p' many.out)
  expect_ok few.out
  expect_ok many.out \
    "WARNING: the heap is below its safe size of $safe, so this OK holds for this run only."
done
