#!/bin/sh
# Registers that hold nil mustn't slow the built program, $PROGRAM, whatever the workload is doing.
set -eu

# A million lines fill and then empty one register, or as many as there are pairs of lines.
awk 'BEGIN { for (i = 0; i < 500000; i++) print "r = a\nr = nil" }' > few
awk 'BEGIN { for (i = 0; i < 500000; i++) print "r" i " = a\nr" i " = nil" }' > many

# Runs some lines after each of those, in a heap of the same size. The runs have to be the same, and
# the second may take three times as long and three seconds more. Its limit is on processor time,
# so a busy machine only loosens it.
compare() {
  for names in few many; do
    { echo 'a = new'; cat $names; printf "$2"; } > $names.load
  done

  options="--live 10 --rate 1/4 --heap $1"
  started=$(date +%s%N)
  "$PROGRAM" few.load $options > few.out
  seconds=$((3 * ($(date +%s%N) - started) / 1000000000 + 3))
  (ulimit -t $seconds; "$PROGRAM" many.load $options > many.out) ||
    { echo "failed, or took over $seconds s, with many registers and --heap $1: $2"; exit 1; }

  for names in few many; do
    grep -v -e registers -e '^  safe ' $names.out | sed 's/, of .*//' > $names.run
  done

  # Many registers have a larger safe heap, and the small one is below it.
  if [ "$1" = 100 ]; then
    safe=$(sed -n 's/^  safe heap  *//p' many.out)
    echo "WARNING: the heap is below its safe size of $safe," \
      'so this OK holds for this run only.' >> few.run
  fi

  diff few.run many.run
}

# In a small heap there are many snapshots, and in a large one it's the audit that takes the time.
for heap in 100000000 100; do
  compare $heap 'repeat 150000000\nb = a\nend\n'
  compare $heap 'wait 100000000\n'
  compare $heap 'repeat 5000000\nb = new a a\na.left = b\nb = nil\nwait 1\nend\n'
done
