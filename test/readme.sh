#!/bin/sh
# Runs README.md's first program, and checks that it prints what README.md shows.
set -e
first_block() { awk -v fence="\`\`\`$1" 'on && /^```/ { exit } on; $0 == fence { on = 1 }' README.md; }

mkdir -p tmp/readme
first_block stet | sed 's|^import local/clumps|import clumps|' > tmp/readme/main.stet
stet run tmp/readme/main.stet > tmp/readme/printed.txt
first_block text | diff - tmp/readme/printed.txt
