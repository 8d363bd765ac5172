#!/bin/sh
# Runs each program in time_and_memory/. They're built here because a .stet script gets a development
# build, which is several times slower than the one that users run.
set -e
for file in time_and_memory/*.stet; do
  program="tmp/$(basename "$file" .stet)"
  stet build "$file" -o "$program"
  "$program"
done
