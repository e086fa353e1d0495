#!/bin/sh
# Runs large workloads through the built program, $PROGRAM.
set -e
. "$(dirname "$0")/helpers.sh"

# A million live cells with two links each, at both limits. Marking takes all of its allowance.
cat > dense <<'END'
live 1000000
rate 1/4
chain = new
chain.left = chain
chain.right = chain
wait 1
repeat 999998
  chain = new chain chain
  wait 3
end
repeat 6000000
  scratch = new chain chain
  wait 3
end
END
expect_exit 0 "$PROGRAM" dense
expect_line '  safe heap              3,333,336 cells'
expect_line '  most live              1,000,000 cells'
expect_line '  longest marking        2,000,002 ticks, of 2,000,002 allowed for'

# The margin isn't lavish: the same workload stalls in a heap that's a tenth smaller.
expect_exit 3 "$PROGRAM" dense --heap 3000000

# One cell too many, for one tick, after 28 million good ones.
printf 'extra = new\nextra = nil\n' >> dense
expect_exit 1 "$PROGRAM" dense
expect_line 'LIVE LIMIT EXCEEDED at tick 27,999,997, line 15: 1,000,001 cells are live.'

# A recorded workload of a million lines, whose garbage is all cycles.
awk 'BEGIN { for (i = 0; i < 250000; i++) print "b = nil\na = new\nb = new a a\na.left = b" }' |
  expect_exit 0 "$PROGRAM" --live 2 --rate 2/4
expect_line '  ticks                  1,000,000'

# The largest heap only takes the host's memory for the cells that are used.
echo 'a = new' | expect_exit 0 "$PROGRAM" --live 4294967294 --rate 1/1000000000000
expect_line '  smallest free reserve  4,294,967,294 cells, at tick 1'

# Nor do the most registers take any memory or time, with a snapshot every few ticks.
printf 'registers 4294967295\na = new\nwait 10000000\n' |
  expect_exit 0 timeout 60 "$PROGRAM" --live 1 --rate 1/1000 --heap 1
expect_line '  registers              4,294,967,295'
expect_line '  longest marking        1 tick, of 4,294,967,297 allowed for'

# A recorded workload that gives each of its records a name of its own takes seconds.
awk 'BEGIN { for (i = 0; i < 50000; i++) print "r" i " = new\nwait 9998\nr" i " = nil" }' > named
expect_exit 0 timeout 60 "$PROGRAM" named --live 10 --rate 1/10000
expect_line '  ticks                  500,000,000'

# A full binary tree of a million cells, whose leaves all link to one more, has a link in the mark
# queue for each cell. A queue that's just full is fine, and one link fewer overflows.
awk 'BEGIN {
  print "live 1048576\nrate 1/4\nanchor = new\nwait 3"
  for (level = 1; level <= 19; level++) print "repeat 2"
  print "tree = new anchor anchor\nwait 3"
  for (level = 1; level <= 19; level++) {
    print "left" level " = right" level "\nright" level " = tree\nend"
    print "tree = new left" level " right" level "\nleft" level " = nil\nright" level " = nil\nwait 1"
  }
  print "wait 20000000"
}' > tree
expect_exit 0 "$PROGRAM" tree --mark-queue 1048576
expect_line '  safe mark queue        1,398,141 links'
expect_line '  deepest mark queue     1,048,576 links, of 1,048,576'
expect_exit 5 "$PROGRAM" tree --mark-queue 1048575
expect_match '^OVERFLOW .* the mark queue needs 1,048,576 links'

# Room that isn't used takes no memory or time, and the most bits are still counted exactly.
printf 'registers 4294967295\na = new\nwait 10000000\n' |
  expect_exit 0 timeout 60 "$PROGRAM" --live 1 --rate 1/1000 --heap 4294967295 --memory \
    --mark-queue 1000000000000 --barrier-queue 1000000000000
expect_line 'Memory with 32-bit links'
expect_line '  total                  64,558,345,748,350 bits'

# One register swaps its way down a list of a million cells, from the tick of the second snapshot.
# That fills the safe barrier queue, where two links would be enough without swaps.
cat > swaps <<'END'
allow swap
live 1000000
rate 1000000/1000000000
list = new
list.left = list
list.right = list
repeat 999999
  list = new list list
end
wait 999999
repeat 1000000
  swap list.left list
end
wait 10000000
END
expect_exit 0 "$PROGRAM" swaps
expect_line '  safe heap              2,000,000 cells'
expect_line '  deepest barrier queue  1,000,001 links, of 1,000,001'
expect_exit 5 "$PROGRAM" swaps --barrier-queue 1000000
expect_match '^OVERFLOW at tick 3,000,001, line 12: the barrier queue needs 1,000,001 links'
