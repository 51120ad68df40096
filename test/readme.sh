#!/bin/sh
# Runs README.md's first example as a new user would, and compares its output with what's shown.
set -eu
package=$(pwd)
scratch=$(mktemp -d)
trap 'rm -rf "$scratch"' EXIT

first_block() {
  awk -v fence="\`\`\`$1" 'inside && /^```$/ { exit } inside { print } $0 == fence { inside = 1 }' \
    "$package/README.md"
}

cd "$scratch"
stet new user tool empty
cd user
stet add "$package" local/anneal
first_block stet > src/main.stet
stet run src/main.stet > "$scratch/printed"
first_block text | diff - "$scratch/printed"
