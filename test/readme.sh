#!/bin/sh
# Runs each program in README.md, and compares what it prints with the text block that follows it.
set -e

# Prints the block of language $1 that comes in place $2.
block() {
  awk -v fence="\`\`\`$1" -v wanted="$2" '
    $0 == "```" { is_inside = 0 }
    is_inside { print }
    $0 == fence { is_inside = (++seen == wanted) }
  ' README.md
}

mkdir -p tmp
count=$(grep -c '^```stet$' README.md)
for place in $(seq "$count"); do
  # Inside the package, its name has no scope.
  block stet "$place" | sed 's|^import local/dither|import dither|' > tmp/readme_example.stet
  stet run tmp/readme_example.stet > tmp/readme_example.out
  block text "$place" | diff - tmp/readme_example.out
done
