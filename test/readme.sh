#!/bin/sh
# Checks that README.md's first example runs, and prints what README.md says that it does.
set -eu

first_block() {
  awk -v fence="\`\`\`$1" '$0 == fence { inside = 1; next } inside && /^```/ { exit } inside' README.md
}

# Inside the package, it's imported without its scope.
mkdir -p tmp
first_block stet | sed 's|^import hardware/|import |' > tmp/readme.stet
stet run tmp/readme.stet > tmp/readme.txt
first_block text | diff - tmp/readme.txt
