#!/bin/sh
# Runs the programs in bench/, which hold time and memory to their limits. They're built here because
# a .stet script gets a development build, which is several times slower than the one that users run.
set -e
for name in forbidding layered_bans memory; do
  stet build "bench/$name.stet" -o "tmp/$name"
  "tmp/$name"
done
