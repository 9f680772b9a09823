#!/bin/sh
# Follows README.md's steps in a new project, and checks that the first example prints what it says.
set -eu
package=$PWD
work=$(mktemp -d)
trap 'rm -rf "$work"' EXIT

# Prints the first block of README.md that's fenced as this language.
first_block() {
  awk -v fence="\`\`\`$1" 'inside && /^```/ { exit } inside { print } $0 == fence { inside = 1 }' \
    "$package/README.md"
}

cd "$work"
stet new divider tool empty
cd divider
stet add "$package" local/affine
echo "  may use Random" >>package.stet
first_block stet >src/main.stet
first_block text >expected
test -s expected
stet run src/main.stet >printed
diff expected printed
