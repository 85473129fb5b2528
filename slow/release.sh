#!/bin/sh
# Releases a program that imports this package, as a user would. It takes some minutes, so the gate
# doesn't run it. Run it from the package's folder after any change to the kernel or its proofs.
#
# A user's release proves the package's claims again, without proofs/found/ or our cache, and can
# lose a proof that passes here.
set -eu

package=$PWD
work=$(mktemp -d)
trap 'rm -rf "$work"' EXIT

# Makes a new project that has the package, with an empty cache, and goes into it.
new_project() {
  export STET_CACHE="$work/$1-cache"
  stet new "$work/$1" tool empty > /dev/null
  cd "$work/$1"
  stet add "$package" farm/evict > /dev/null
}

# Prints README.md's first block of this kind.
first_block() {
  awk -v kind="$1" '$0 == "```" kind { on = 1; next } on && $0 == "```" { exit } on' "$package/README.md"
}

new_project example
first_block stet > src/main.stet
stet release -o out/controller
out/controller > printed.txt
first_block text | diff - printed.txt
echo "README.md's first example was released, and prints what README.md shows."
