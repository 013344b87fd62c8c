#!/bin/sh
# Runs the example in README.md, and checks that it prints just what's shown there.
set -eu

mkdir -p tmp
program=tmp/readme_example.stet
trap 'rm -f "$program"' EXIT

block() { sed -n "/^\`\`\`$1\$/,/^\`\`\`\$/p" README.md | grep -v '^```'; }

# Inside the package, it's imported without the name that `stet add` gives it.
block stet | sed 's|^import coast/transects|import transects|' > "$program"
shown=$(block text)
printed=$(stet run "$program")
if [ "$printed" != "$shown" ]; then
  echo "the example should print what README.md shows, but gave: $printed"
  exit 1
fi
