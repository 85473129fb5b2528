#!/bin/sh
# Releases programs that import this package, as a user would. It takes some minutes, so the gate
# doesn't run it. Run it from the package's folder after any change to the kernel or its proofs.
#
# A user's release proves the package's claims again, without proofs/found/ or our cache, and can
# lose a proof that passes here.
set -eu

package=$PWD
work=$(mktemp -d)
trap 'rm -rf "$work"' EXIT

# Makes a new project that has the package, with an empty cache, and goes into it.
new_project() {
  export STET_CACHE="$work/$1-cache"
  stet new "$work/$1" tool empty > /dev/null
  cd "$work/$1"
  stet add "$package" farm/evict > /dev/null
}

# Prints README.md's first block of this kind.
first_block() {
  awk -v kind="$1" '$0 == "```" kind { on = 1; next } on && $0 == "```" { exit } on' "$package/README.md"
}

# A release only proves the claims that its program depends on. This proves them all.
new_project claims
stet prove deps
echo "Each of the package's claims was proved in a project that imports it."

new_project example
first_block stet > src/main.stet
stet release -o out/controller
out/controller > printed.txt
first_block text | diff - printed.txt
echo "README.md's first example was released, and prints what README.md shows."

for call in $(sed -n 's/^pub fn Kernel\.\([a-z_]*\).*/\1/p' "$package/evict.stet"); do
  [ "$call" = new ] || grep -q "kernel\.$call(" "$package/slow/every_call.stet" || {
    echo "slow/every_call.stet doesn't call $call."
    exit 1
  }
done

new_project every_call
sed 's|^import evict|import farm/evict|' "$package/slow/every_call.stet" > src/main.stet
stet release -o out/controller
out/controller > printed.txt
diff - printed.txt << 'END'
the name wheel is already in use
line 1: this isn't a statement, or its words have no spaces between them
index 1 is outside a region of 1 word
task 1 holds the wheel: true
disables: true
disabled: stuck
tick 37: task 2 failed in steer, line 3: it divided by zero
idle at tick 37: true, with 15 blocks
words: true true
END
echo "A program that makes every public call was released, and gives the right answers."
