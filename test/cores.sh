#!/bin/sh
# Checks that `tune` gives the same result on any number of cores. It takes a built program, since
# `stet test` runs parallel loops on one thread.
set -eu

stet build tests/cores/main.stet -o tmp/cores
STET_CORES=1 tmp/cores > tmp/cores-1.txt
grep -q '^on sample 1, ' tmp/cores-1.txt

for count in 2 3 4 16; do
  STET_CORES=$count tmp/cores > "tmp/cores-$count.txt"
  diff tmp/cores-1.txt "tmp/cores-$count.txt"
done
