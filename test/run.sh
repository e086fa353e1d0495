#!/bin/sh
# Tests the output and exit codes of the built program, $PROGRAM. It runs in an empty folder.
set -eu
. "$(dirname "$0")/helpers.sh"

printf 'live 2\nrate 1/2\nrepeat 2\na = new a nil\nwait 1\nend\n' > pair
expect_exit 0 "$PROGRAM" pair
expect_text out 'OK: the workload kept to its limits'

expect_exit 1 "$PROGRAM" pair --live 1
expect_text out 'LIVE LIMIT EXCEEDED at tick 3, line 4'

expect_exit 3 "$PROGRAM" pair --heap 1
expect_text out 'STALL at tick 3, line 4'

printf 'live 1\nrate 1/9\na = new\nb = a\nwait 1\n' > shared
expect_exit 5 "$PROGRAM" shared --heap 1 --mark-queue 1
expect_text out 'OVERFLOW at tick 3, line 5: the mark queue needs 2 links'

expect_exit 2 "$PROGRAM" missing
expect_text err 'no such file or folder'

# A generator that fails before it prints anything doesn't look like a pass.
true | expect_exit 2 "$PROGRAM" --live 10 --rate 1/4
expect_text out 'safe heap              35 cells'
expect_text err 'nothing to run'

expect_exit 0 "$PROGRAM" --help
expect_text out usage
expect_text out '--registers COUNT'
expect_text out '--mark-queue LINKS'
expect_text out '--barrier-queue LINKS'
expect_text out '--memory'
expect_text out '--trace FIRST-LAST'

into_full_disk() { "$@" > /dev/full; }

expect_exit 4 into_full_disk "$PROGRAM" --help
expect_text err 'the output is incomplete'
