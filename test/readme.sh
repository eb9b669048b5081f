#!/bin/sh
# Runs each example in README.md as a new user would, and expects the output that's shown below it.
set -eu
package=$PWD
work=$(mktemp -d)
trap 'rm -rf "$work"' EXIT

# Prints README.md's nth block in a language.
block() {
  awk -v fence="\`\`\`$1" -v wanted="$2" '
    $0 == fence { is_inside = (++seen == wanted); next }
    $0 == "```" { is_inside = 0 }
    is_inside
  ' "$package/README.md"
}

cd "$work"
stet new myapp tool empty
cd myapp
stet add "$package" lab/permanova
count=$(grep -c '^```stet$' "$package/README.md")
for example in $(seq "$count"); do
  block stet "$example" > src/main.stet
  stet run > "$work/printed"
  block text "$example" | diff - "$work/printed"
done
