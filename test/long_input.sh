#!/bin/sh
# A very long line, and then months of circling at cloudbase, which is the one way never to come down.
set -e
{
  head -c 20000000 /dev/zero | tr '\0' x
  printf '\ngo a\nclimb\n'
  yes circle | head -n 300000
} | timeout 60 "$PROGRAM" --day 3 | tail -n 100 > ending
grep -q 'You give up, 75 km from the finish' ending
grep -q 'You  *gave up 75 km out  *6  *300006 ' ending
