#!/bin/sh
# Runs README.md's first example as it tells a newcomer to, and expects the output that it shows.
set -eu

package=$PWD
project=$(mktemp -d)
trap 'rm -rf "$project"' EXIT

first_block() {
  awk -v fence="\`\`\`$1" '$0 == fence { inside = 1; next } inside && /^```/ { exit } inside' \
    "$package/README.md"
}

cd "$project"
stet new . tool empty
stet add "$package" local/executive
first_block stet > src/main.stet
first_block text > expected
stet run src/main.stet > printed
diff expected printed
